// The top line: what's being juggled, with a mark at the place that it has reached.
import extra/term_ui as ui
import extra/tui { Run, Style }
import ./messages
import ./outline { excerpt, part_of }
import ./palette { muted, strong }
import ./pattern { digits }
import ./performance { Performance }
import ./repertoire
import ./routine { Routine, Section }

// A pattern by itself is shown up to this many digits at a time.
const max_page_size = 50

pub fn show(performance: Performance, routine: Routine?) {
  // There's no mark while she has left the pattern.
  is_marked = performance.is_in_pattern()
  position = performance.beat % performance.pattern.throws.size

  ui.row(gap: 2, () => {
    ui.with_size(height: :fixed(1), (columns, _) => {
      title = if routine is some(current) {
        routine_title(current, position, is_marked, columns)
      } else {
        pattern_title(performance, is_marked, columns)
      }

      ui.styled_text(title, wraps: false)
    })

    ui.label(messages.balls(performance.schedule.ball_count()))
  })
}

fn pattern_title(performance: Performance, is_marked: Bool, columns: Size) -> List<Run> {
  text = digits(performance.pattern.throws)
  at = performance.beat % text.size
  (start, end) = page_around(at, text.size, columns)
  [
    Run { text: if start > 0 { "…" } else { "" }, style: muted },
    Run { text: text[start..at], style: strong },
    Run { text: text[at..at + 1], style: Style { ..strong, reverse: is_marked } },
    Run { text: text[at + 1..end], style: strong },
    Run { text: if end < text.size { "…" } else { " {repertoire.name_of(text)}" }, style: muted },
  ]
}

// Returns the start and the end of the digits to show, out of `size`, when she's on digit `at`.
fn page_around(at: Size, size: Size, columns: Size) -> (Int, Int) {
  require at < size
  claim 0 <= result.0 <= at < result.1 <= size

  // They fit, with an ellipsis on each side where digits are left out.
  claim if columns >= 3 {
    result.1 - result.0 + (if result.0 > 0 { 1 } else { 0 }) + (if result.1 < size { 1 } else { 0 })
      <= columns
  }

  room = if size <= min(columns, max_page_size) { size } else { columns - 2 }
  page_size = room.clamp(1, max_page_size)
  start = at - at % page_size
  (start, min(start + page_size, size))
}

// Shows the current part, then as many later parts as fit, and then earlier ones.
fn routine_title(routine: Routine, position: Int, is_marked: Bool, columns: Size) -> List<Run> {
  sections = routine.sections()
  current = section_at(sections, position)
  var parts = sections.map(section => part_of(section))
  parts[current].style.reverse = is_marked

  var start = current, end = current + 1
  while end < parts.size and width(excerpt(parts, start, end + 1)) <= columns { end += 1 }
  while start > 0 and width(excerpt(parts, start - 1, end)) <= columns { start -= 1 }
  excerpt(parts, start, end)
}

fn section_at(sections: [Section], position: Int) -> Size {
  var end = 0
  for at, section in sections {
    end += section.beats()
    if position < end { return at }
  }

  panic("each of a routine's throws is in a section")
}

fn width(runs: [Run]) -> Int { runs.sum(run => run.text.char_count()) }
