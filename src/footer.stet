// The foot of every screen: a message, and the keys that work there.
import extra/term_ui as ui
import extra/tui { Run, Style }
import ./palette { muted, strong }

pub fn show(message: Str, style: Style, keys: [(Str, Str)]) {
  ui.separator()
  ui.text(message, style: style)
  ui.styled_text(keys.flat_map(((key, action)) => {
    [Run { text: key, style: strong }, Run { text: " {action}  ", style: muted }]
  }))
}
