// The names and styles that every part of the screen shares.
import extra/tui { Style }
import ./performance { Source }
import ./schedule { Ball }

pub const plain = Style {}
pub const strong = Style { bold: true }
pub const muted = Style { dim: true }
pub const good = Style { color: :green, bold: true }
pub const alarm = Style { color: :red, bold: true }

// These stay different when a terminal has only 16 colors.
const ball_colors: [u8; 9] = [203, 178, 39, 77, 207, 130, 37, 135, 246]

// Balls have letters, so that they can be told apart without their colors.
pub fn ball_name(ball: Ball) -> Str { "ABCDEFGHI"[ball..ball + 1] }

pub fn ball_style(ball: Ball) -> Style { Style { color: :numbered(ball_colors[ball]) } }

pub table source_style(source: Source) -> Style {
  :pattern  => plain
  :bridge   => Style { color: :magenta, bold: true }
  :player   => Style { color: :yellow, bold: true, underline: true }
  :way_back => Style { color: :cyan, italic: true }
}
