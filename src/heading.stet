// The top line: what's being juggled, with a mark at the place that it has reached.
import extra/term_ui as ui
import extra/tui { Run, Style }
import ./palette { muted, strong }
import ./pattern { digits }
import ./performance { Performance }
import ./repertoire
import ./routine { Routine }

// In a routine, a longer pattern is cut short, to keep the bridges in sight.
const max_section_width = 14

pub fn show(performance: Performance, routine: Routine?) {
  // There's no mark while she has left the pattern.
  position = match performance.throw_on(performance.beat).source {
    :pattern | :bridge => some(performance.beat % performance.pattern.throws.size)
    :player | :way_back => none
  }

  title = if routine is some(current) {
    routine_title(current, position)
  } else {
    pattern_title(digits(performance.pattern.throws), position)
  }

  ui.row(gap: 2, () => {
    ui.styled_text(title, wraps: false, width: :fill)
    ui.label(performance.schedule.ball_count().with_noun("ball", "balls"))
  })
}

fn pattern_title(text: Str, position: Int?) -> List<Run> {
  name = Run { text: " {repertoire.name_of(text)}", style: muted }
  at = position else return [Run { text, style: strong }, name]
  [
    Run { text: text[..at], style: strong },
    Run { text: text[at..at + 1], style: Style { ..strong, reverse: true } },
    Run { text: text[at + 1..], style: strong },
    name,
  ]
}

fn routine_title(routine: Routine, position: Int?) -> List<Run> {
  var runs = List<Run>(), start = 0
  for section in routine.sections() {
    throws = tui.truncate(digits(section.throws), max_section_width)
    text = if section.is_bridge { "bridge {throws}" } else { "{throws} ×{section.rounds}" }
    style = if section.is_bridge { palette.source_style(:bridge) } else { strong }
    is_current = position is some(at) and start <= at < start + section.beats()

    if start > 0 { runs.push(Run { text: " → ", style: muted }) }
    runs.push(Run { text, style: Style { ..style, reverse: is_current } })
    start += section.beats()
  }

  runs
}
