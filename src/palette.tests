import colors

test "no two balls share a color or a letter" {
  for ball in 0..9 {
    for other in 0..ball {
      expect ball_style(ball).color != ball_style(other).color
      expect ball_name(ball) != ball_name(other)
    }
  }
}

fn as_sent(ball: Ball, support: colors.ColorSupport) -> Text {
  tui.format_runs([tui.Run { text: "●", style: ball_style(ball) }], support)
}

test "no two balls look the same on any terminal that has colors" {
  support = each(colors.ColorSupport.ansi16, :ansi256, :true_color)
  for ball in 0..9 {
    for other in 0..ball { expect as_sent(ball, support) != as_sent(other, support) }
  }
}

test "her throws are yellow, the way back is cyan, and a bridge is magenta" {
  expect Source.all.map(source => source_style(source).color) == [:usual, :magenta, :yellow, :cyan]
}
