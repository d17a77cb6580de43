// Writes a routine's parts in a row, as in "3 ×8 → bridge 4 → 51 ×4", for the heading and for `r`.
import extra/tui { Run }
import ./palette { muted, strong }
import ./pattern { digits }
import ./routine { Section }
import ./wrapping

// A longer pattern is cut short, to keep the bridges in sight.
const max_section_width = 14

const arrow = Run { text: " → ", style: muted }
const ellipsis = Run { text: "…", style: muted }

pub fn part_of(section: Section) -> Run {
  throws = tui.truncate(digits(section.throws), max_section_width)
  if section.is_bridge {
    Run { text: "bridge {throws}", style: palette.source_style(:bridge) }
  } else {
    Run { text: "{throws} ×{section.rounds}", style: strong }
  }
}

// Joins some of the parts, with an ellipsis on each side where others are left out.
pub fn excerpt(parts: [Run], start: Int, end: Int) -> List<Run> {
  var runs: List<Run> = if start > 0 { [ellipsis, arrow, parts[start]] } else { [parts[start]] }
  for part in parts[start + 1..end] { runs.extend([arrow, part]) }

  if end < parts.size { runs.extend([arrow, ellipsis]) }
  runs
}

// Returns all of the parts, on as many lines as they need. Past `max_lines`, they're cut short.
pub fn lines_of(sections: [Section], columns: Size, max_lines: Size) -> List<List<Run>> {
  require max_lines >= 1

  var phrases: List<List<Run>> = sections.map(section => [part_of(section)])
  for at in 0..phrases.size - 1 { phrases[at].push(arrow) }

  var lines = wrapping.lines_of(phrases, columns)
  if lines.size > max_lines {
    lines.truncate(max_lines)
    lines[max_lines - 1].push(ellipsis)
  }

  lines
}
