test "no two balls share a color or a letter" {
  for ball in 0..9 {
    for other in 0..ball {
      expect ball_style(ball).color != ball_style(other).color
      expect ball_name(ball) != ball_name(other)
    }
  }
}

test "her throws are yellow, the way back is cyan, and a bridge is magenta" {
  expect Source.all.map(source => source_style(source).color) == [:usual, :magenta, :yellow, :cyan]
}
