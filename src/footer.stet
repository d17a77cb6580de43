// The foot of every screen: a message, and the keys that work there.
import extra/term_ui as ui
import extra/tui { Run, Style }
import ./palette { muted, strong }
import ./wrapping

pub fn show(message: Str, style: Style, keys: [(Str, Str)]) {
  ui.separator()
  ui.text(message, style: style)

  phrases: List<List<Run>> = keys.map(((key, action)) => {
    [Run { text: key, style: strong }, Run { text: " {action}  ", style: muted }]
  })

  ui.with_size(height: :fit, (columns, _) => {
    for line in wrapping.lines_of(phrases, columns) { ui.styled_text(line) }
  })
}
