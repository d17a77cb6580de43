// Breaks styled text into lines between its phrases, so that "bridge 4" or "q quit" stays whole.
import extra/tui { Run }

// Spaces at the end of a line needn't fit. A phrase that's too wide gets a line to itself.
pub fn lines_of(phrases: [List<Run>], columns: Size) -> List<List<Run>> {
  var lines = List<List<Run>>(), used = 0
  for phrase in phrases {
    text = phrase.map(run => run.text).join("")
    if lines.is_empty() or used + text.trim_end().char_count() > columns {
      lines.push([])
      used = 0
    }

    lines[lines.size - 1].extend(phrase)
    used += text.char_count()
  }

  lines
}
