import extra/tui { Frame }
import ./helpers { Cell, cells_of }

const rows = 16

// Returns the cells of an arc that's thrown on beat 2, from left to right.
fn arc(axis: Axis, height: Height, style: Style = Style {}) -> List<Cell> {
  var plot = Plot.new(100, rows), frame = Frame.new((100, rows))
  add_arc(edit plot, axis, 2, height, style)
  plot.draw(edit frame)
  cells_of(frame).sorted_by(cell => cell.column)
}

fn top_row(cells: [Cell]) -> Int { cells.map(cell => cell.row).min() else panic("it's blank") }

test "an arc rises from the beat of its throw, and comes down on the beat where it lands" {
  axis = Axis { origin: 5, beat_width: each(3..=7) }
  height = each(1..=9)
  cells = arc(axis, height)
  (start, end) = (5 + 2 * axis.beat_width, 5 + (2 + height) * axis.beat_width)

  var columns = cells.map(cell => cell.column)
  columns.dedup()
  expect columns == List.filled_by(end - start + 1, at => start + at)

  lowest = cells.filter(cell => cell.row == rows - 1).map(cell => cell.column)
  expect lowest.has(start) and lowest.has(end)
  expect cells.any(cell => cell.column == (start + end) / 2 and cell.row == top_row(cells))
}

test "a higher throw has a higher arc, and a 9 reaches the top" {
  axis = Axis { origin: 5, beat_width: 4 }
  tops = List.filled_by(9, at => top_row(arc(axis, at + 1)))
  expect tops[8] == 0
  for at in 1..9 { expect tops[at] < tops[at - 1] }
}

test "a dim arc has gaps" {
  axis = Axis { origin: 5, beat_width: 4 }
  expect arc(axis, 9, Style { dim: true }).size < arc(axis, 9).size
}

expect arc(Axis { origin: 5, beat_width: 4 }, 0).is_empty()
