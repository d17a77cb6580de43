import extra/tui { Frame }
import ./helpers { Cell, cells_of, performing }

fn flight(beat: Int, height: schedule.Height) -> Flight {
  Flight { beat, height, source: :pattern, ball: 0 }
}

test "a ball leaves one hand, and an odd throw ends in the other" {
  plot = Plot.new(width, 20)
  thrown = flight(each(-1..2), each(1..=9))
  start = ball_at(plot, thrown, F64(thrown.beat))
  end = ball_at(plot, thrown, F64(thrown.landing()))
  expect start == hand_at(plot, thrown.beat, F64(thrown.beat))
  expect end.y == start.y
  expect (end.x != start.x) == (thrown.height % 2 == 1)
}

test "a ball stays inside the picture" {
  plot = Plot.new(width, 20)
  thrown = flight(each(0, 1), each(1..=9))
  for tick in 0..=thrown.height * 12 {
    point = ball_at(plot, thrown, F64(thrown.beat) + F64(tick) / 12.0)
    expect 0.0 <= point.x < F64(width) and 0.0 <= point.y < 20.0
  }
}

// A ball's positions from its throw until its next, a hundredth of a beat apart.
fn path(plot: Plot, thrown: Flight) -> List<Point> {
  List.filled_by(thrown.height * 100 + 1, step => {
    ball_at(plot, thrown, F64(thrown.beat) + F64(step) / 100.0)
  })
}

test "a ball never jumps, even as it's caught" {
  points = path(Plot.new(width, 20), flight(each(-1..2), each(1..=9)))
  for at in 1..points.size {
    expect (points[at].x - points[at - 1].x).abs() < 0.5
    expect (points[at].y - points[at - 1].y).abs() < 0.5
  }
}

test "an even throw stays on its side, and an odd one crosses once, in the air" {
  plot = Plot.new(width, 20)
  thrown = flight(each(-1..2), each(1..=9))
  points = path(plot, thrown)

  var sides = points.map(point => point.x < F64(width) / 2.0)
  starts_left = thrown.beat % 2 == 0

  // She catches it 0.65 of a beat before she throws it again.
  expect sides[thrown.height * 100 - 70] == sides[thrown.height * 100]

  sides.dedup()
  expect sides
    == if thrown.height % 2 == 0 { [starts_left] } else { [starts_left, not starts_left] }
}

test "a 1 is handed across, a 2 is held, and above that a higher throw goes higher" {
  plot = Plot.new(width, 20)
  hands = hand_at(plot, 0, 0.0).y
  rises = List.filled_by(9, at => {
    hands - (path(plot, flight(0, at + 1)).min_by(point => point.y)?.y else hands)
  })

  expect rises[0] == 0.0 and rises[1] == 0.0
  for at in 2..9 { expect rises[at] > rises[at - 1] + 1.0 }
  for step, point in path(plot, flight(0, 2)) {
    expect point == hand_at(plot, 2, F64(step) / 100.0)
  }
}

fn picture(flights: [Flight], time: F64) -> List<Cell> {
  var plot = Plot.new(width, 20), frame = Frame.new((width, 20))
  add(edit plot, flights, time)
  plot.draw(edit frame)
  cells_of(frame)
}

fn is_in(point: Point, cell: Cell) -> Bool {
  point.x.floor() == F64(cell.column) and point.y.floor() == F64(cell.row)
}

test "each ball is drawn where it is, in its own color" {
  var performance = performing("531")
  for _ in 0..each(1..=6) { performance.step() }

  flights = performance.flights(10, 1)
  time = F64(performance.beat) - 0.25
  drawn = picture(flights, time).filter(cell => cell.char == '●')
  expect drawn.size == 3
  for ball in 0..3 {
    latest = flights.last_where(each => each.ball == ball and each.beat < performance.beat)
    point = ball_at(Plot.new(width, 20), latest else panic("it was never thrown"), time)
    expect drawn.any(cell => cell.style == ball_style(ball) and is_in(point, cell))
  }
}

test "her arms follow her hands" {
  time = F64(each(0..24)) / 12.0
  hand = hand_at(Plot.new(width, 20), each(0, 1), time)
  expect picture([], time).any(cell => is_in(Point { ..hand, y: hand.y + 0.5 }, cell))
}

test "a rising ball's trail is below it" {
  cells = picture([flight(0, 9)], 1.5).filter(cell => cell.style == ball_style(0))
  expect cells.size > 3 and cells[0].char == '●' and cells[cells.size - 1].row > cells[0].row + 3
}
