// The top line: what's being juggled, with a mark at the place that it has reached.
import extra/term_ui as ui
import extra/tui { Run, Style }
import ./palette { muted, strong }
import ./pattern { digits }
import ./performance { Performance }
import ./repertoire
import ./routine { Routine }

// In a routine, a longer pattern is cut short, to keep the bridges in sight.
const max_section_width = 14

// A pattern by itself is shown this many digits at a time.
const page_size = 50

pub fn show(performance: Performance, routine: Routine?) {
  // There's no mark while she has left the pattern.
  position = if performance.is_in_pattern() {
    some(performance.beat % performance.pattern.throws.size)
  } else {
    none
  }

  title = if routine is some(current) {
    routine_title(current, position)
  } else {
    pattern_title(performance, is_marked: position is not none)
  }

  ui.row(gap: 2, () => {
    ui.styled_text(title, wraps: false, width: :fill)
    ui.label(performance.schedule.ball_count().with_noun("ball", "balls"))
  })
}

fn pattern_title(performance: Performance, is_marked: Bool) -> List<Run> {
  text = digits(performance.pattern.throws)
  at = performance.beat % text.size
  start = at - at % page_size
  end = min(start + page_size, text.size)
  [
    Run { text: if start > 0 { "…" } else { "" }, style: muted },
    Run { text: text[start..at], style: strong },
    Run { text: text[at..at + 1], style: Style { ..strong, reverse: is_marked } },
    Run { text: text[at + 1..end], style: strong },
    Run { text: if end < text.size { "…" } else { " {repertoire.name_of(text)}" }, style: muted },
  ]
}

fn routine_title(routine: Routine, position: Int?) -> List<Run> {
  var runs = List<Run>(), start = 0
  for section in routine.sections() {
    throws = tui.truncate(digits(section.throws), max_section_width)
    text = if section.is_bridge { "bridge {throws}" } else { "{throws} ×{section.rounds}" }
    style = if section.is_bridge { palette.source_style(:bridge) } else { strong }
    is_current = position is some(at) and start <= at < start + section.beats()

    if start > 0 { runs.push(Run { text: " → ", style: muted }) }
    runs.push(Run { text, style: Style { ..style, reverse: is_current } })
    start += section.beats()
  }

  runs
}
