// The top line: what's being juggled, with a mark at the place that it has reached.
import extra/term_ui as ui
import extra/tui { Run, Style }
import ./messages
import ./palette { muted, strong }
import ./pattern { digits }
import ./performance { Performance }
import ./repertoire
import ./routine { Routine, Section }
import ./wrapping

// In a routine, a longer pattern is cut short, to keep the bridges in sight.
const max_section_width = 14

// A pattern by itself is shown up to this many digits at a time.
const max_page_size = 50

const arrow = Run { text: " → ", style: muted }
const ellipsis = Run { text: "…", style: muted }

pub fn show(performance: Performance, routine: Routine?) {
  // There's no mark while she has left the pattern.
  is_marked = performance.is_in_pattern()
  position = performance.beat % performance.pattern.throws.size

  ui.row(gap: 2, () => {
    ui.with_size(height: :fixed(1), (columns, _) => {
      title = if routine is some(current) {
        routine_title(current, position, is_marked, columns)
      } else {
        pattern_title(performance, is_marked, columns)
      }

      ui.styled_text(title, wraps: false)
    })

    ui.label(messages.balls(performance.schedule.ball_count()))
  })
}

fn pattern_title(performance: Performance, is_marked: Bool, columns: Size) -> List<Run> {
  text = digits(performance.pattern.throws)
  at = performance.beat % text.size
  (start, end) = page_around(at, text.size, columns)
  [
    Run { text: if start > 0 { "…" } else { "" }, style: muted },
    Run { text: text[start..at], style: strong },
    Run { text: text[at..at + 1], style: Style { ..strong, reverse: is_marked } },
    Run { text: text[at + 1..end], style: strong },
    Run { text: if end < text.size { "…" } else { " {repertoire.name_of(text)}" }, style: muted },
  ]
}

// Returns the start and the end of the digits to show, out of `size`, when she's on digit `at`.
fn page_around(at: Size, size: Size, columns: Size) -> (Int, Int) {
  require at < size
  claim 0 <= result.0 <= at < result.1 <= size

  // They fit, with an ellipsis on each side where digits are left out.
  claim if columns >= 3 {
    result.1 - result.0 + (if result.0 > 0 { 1 } else { 0 }) + (if result.1 < size { 1 } else { 0 })
      <= columns
  }

  room = if size <= min(columns, max_page_size) { size } else { columns - 2 }
  page_size = room.clamp(1, max_page_size)
  start = at - at % page_size
  (start, min(start + page_size, size))
}

// Shows the current part, then as many later parts as fit, and then earlier ones.
fn routine_title(routine: Routine, position: Int, is_marked: Bool, columns: Size) -> List<Run> {
  sections = routine.sections()
  current = section_at(sections, position)
  var parts = sections.map(section => part_of(section))
  parts[current].style.reverse = is_marked

  var start = current, end = current + 1
  while end < parts.size and width(excerpt(parts, start, end + 1)) <= columns { end += 1 }
  while start > 0 and width(excerpt(parts, start - 1, end)) <= columns { start -= 1 }
  excerpt(parts, start, end)
}

// Writes a whole routine out, on as many lines as it needs. Past `max_lines`, it's cut short.
pub fn write_out(routine: Routine, columns: Size, max_lines: Size) {
  require max_lines >= 1

  var phrases: List<List<Run>> = routine.sections().map(section => [part_of(section)])
  for at in 0..phrases.size - 1 { phrases[at].push(arrow) }

  var lines = wrapping.lines_of(phrases, columns)
  if lines.size > max_lines {
    lines.truncate(max_lines)
    lines[max_lines - 1].push(ellipsis)
  }

  for line in lines { ui.styled_text(line, wraps: false) }
}

fn section_at(sections: [Section], position: Int) -> Size {
  var end = 0
  for at, section in sections {
    end += section.beats()
    if position < end { return at }
  }

  panic("each of a routine's throws is in a section")
}

fn part_of(section: Section) -> Run {
  throws = tui.truncate(digits(section.throws), max_section_width)
  if section.is_bridge {
    Run { text: "bridge {throws}", style: palette.source_style(:bridge) }
  } else {
    Run { text: "{throws} ×{section.rounds}", style: strong }
  }
}

// Joins some of the parts, with an ellipsis on each side where others are left out.
fn excerpt(parts: [Run], start: Int, end: Int) -> List<Run> {
  var runs: List<Run> = if start > 0 { [ellipsis, arrow, parts[start]] } else { [parts[start]] }
  for part in parts[start + 1..end] { runs.extend([arrow, part]) }

  if end < parts.size { runs.extend([arrow, ellipsis]) }
  runs
}

fn width(runs: [Run]) -> Int { runs.sum(run => run.text.char_count()) }
