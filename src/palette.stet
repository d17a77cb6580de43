// The names and styles that every part of the screen shares.
import extra/tui { Style }
import ./schedule { Ball }

pub const muted = Style { dim: true }
pub const alarm = Style { color: :red, bold: true }

// Balls have letters, so that they can be told apart without their colors.
pub fn ball_name(ball: Ball) -> Str { "ABCDEFGHI"[ball..ball + 1] }
