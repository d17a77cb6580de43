// What every screen has around its content, and what gives way when the terminal is short.
import extra/term_ui as ui
import extra/tui { Run, Style }
import ./palette { muted, strong }
import ./wrapping

// The blank columns on each side of the screen.
pub const margin = 1

// The explanation goes under the title, and the keys that work here go under the message.
pub data Help { explanation: Text = "", keys: [(Str, Str)] }

pub data Message { text: Text, style: Style }

// The title takes one row. The content needs `content_rows`, and fills any that are left over.
pub fn show(help: Help, message: Message, content_rows: Size, title: fn(), content: fn()) {
  ui.with_size((columns, rows) => {
    keys = key_lines(help.keys, columns)
    title_and_separator = 2
    spare = rows - title_and_separator - content_rows - line_count(message.text, columns)
    (explanation_rows, key_rows) = share(spare, line_count(help.explanation, columns), keys.size)

    title()
    if explanation_rows > 0 { ui.text(help.explanation, style: muted) }
    content()
    ui.separator()
    ui.text(message.text, style: message.style)
    for line in keys[..key_rows] { ui.styled_text(line) }
  })
}

// Returns how many of the spare rows go to the explanation, and how many to the keys.
fn share(spare: Int, explanation_lines: Size, key_lines: Size) -> (Size, Size) {
  // Help takes no row that something else needs, and loses nothing if there's room for it.
  claim result.0 + result.1 <= max(spare, 0)
  claim if explanation_lines + key_lines <= spare { result == (explanation_lines, key_lines) }

  // The explanation gives way first, and all at once.
  claim result.0 == 0 or result == (explanation_lines, key_lines)

  if explanation_lines + key_lines <= spare { return (explanation_lines, key_lines) }
  (0, spare.clamp(0, key_lines))
}

fn line_count(text: Str, columns: Size) -> Size {
  if text.is_empty() { 0 } else { tui.wrap([Run { text }], columns).size }
}

fn key_lines(keys: [(Str, Str)], columns: Size) -> List<List<Run>> {
  phrases: List<List<Run>> = keys.map(((key, action)) => {
    [Run { text: key, style: strong }, Run { text: " {action}  ", style: muted }]
  })

  // A phrase that's wider than the screen takes several rows.
  wrapping.lines_of(phrases, columns).flat_map(line => tui.wrap(line, columns))
}
