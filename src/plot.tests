fn text_of(plot: Plot) -> Text {
  var frame = Frame.new((plot.columns, plot.rows))
  plot.draw(edit frame)
  frame.text().trim_end()
}

test "dots in one cell join up, and those outside are left out" {
  var plot = Plot.new(2, 1)
  for (x, y) in [(0.0, 0.0), (0.9, 0.9), (-0.1, 0.0), (2.0, 0.0), (1.0, 1.0)] {
    plot.add_dot(Point { x, y }, Style {})
  }

  expect text_of(plot) == "⢁"
}

test "balls in the same place are drawn side by side" {
  var plot = Plot.new(5, 1)
  for _ in 0..3 { plot.add_ball(Point { x: 2.5, y: 0.5 }, Style {}) }
  expect text_of(plot) == " ●●●"
}

test "a plot on a terminal that has no room for it stays empty" {
  var plot = Plot.new(each(0, 3), 0)
  plot.add_dot(Point { x: 0.0, y: 0.0 }, Style {})
  plot.add_ball(Point { x: 0.0, y: 0.0 }, Style {})
  expect text_of(plot) == ""
}

test "each of a cell's eight dots is in its place" {
  var dots = ""
  for down in 0..4 {
    for across in 0..2 {
      var plot = Plot.new(1, 1)
      plot.add_dot(Point { x: F64(across) / 2.0, y: F64(down) / 4.0 }, Style {})
      dots.add(text_of(plot))
    }
  }

  expect dots == "⠁⠈⠂⠐⠄⠠⡀⢀"
}
