// These tests read the picture as a player does, by what's above and below each beat's number.
import ./helpers { Cell, Choice, Move, after_moves, cells_of, performing }
import ./schedule { Ball }
import ./toy { Toy, left, right, row }

// The strip's rows are the last four.
const rows = 20
const lands_row = 16
const free_row = 17
const throw_row = 18
const beat_row = 19

// From the narrowest stage on which each beat has room for its number.
type Columns = Int where 35 <= it <= 160

// The cells from column `start` on, which is past the juggler and the strip's titles.
type Timeline { start: Int, cells: List<Cell> }

fn timeline_of(performance: Performance, columns: Int, lag: Int = 0) -> Timeline {
  var frame = Frame.new((columns, rows))
  draw(edit frame, performance, lag)
  start = frame.text().lines()[lands_row].cut_text("lands").0.char_count() + "lands ".size
  Timeline { start, cells: cells_of(frame).filter(cell => cell.column >= start) }
}

fn Timeline.row(self, row: Int) -> List<Cell> { @cells.filter(cell => cell.row == row) }

fn Timeline.at(self, column: Int, row: Int) -> Cell {
  @cells.first_where(cell => cell.column == column and cell.row == row)
    else panic("column {column} of row {row} is blank")
}

// Returns each beat that's numbered, counting from 0, with the column of its number's middle.
fn Timeline.beat_columns(self) -> Map<Int, Int> {
  var columns = Map<Int, Int>(), number = ""
  cells = @row(beat_row)
  for at, cell in cells {
    number.push_char(cell.char)
    if cells.get(at + 1)?.column == cell.column + 1 { continue }

    beat = (number.to_int() else panic("{number} isn't a number")) - 1
    columns[beat] = cell.column - (number.size - 1) / 2
    number.clear()
  }

  columns
}

fn may_throw(performance: Performance, height: schedule.Height) -> Bool {
  var tried = copy performance
  tried.throw(height) catch _ { return false }
  true
}

// The ball that was thrown on an earlier beat, or that has booked a later one.
fn ball_on(performance: Performance, beat: Int) -> Ball? {
  var then = copy performance
  while then.beat > beat { then.rewind() }
  then.schedule.waits.find_where(wait => then.beat + wait == beat)
}

// Few enough that every beat in sight has room for its number.
type Moves = List<Move> where it.size <= 40

test "each free height is under the beat where it would land" (
  choice: Choice,
  moves: Moves,
  columns: Columns,
) {
  performance = after_moves(choice, moves)
  timeline = timeline_of(performance, columns)
  beat_columns = timeline.beat_columns()

  var expected = List<(Int, Text)>()
  for height in 0..=9 {
    column = beat_columns[performance.beat + height]
    if may_throw(performance, height) {
      expected.push((column, "{height}"))
    } else if height > 0 and ball_on(performance, performance.beat) is not none {
      expected.push((column, "×"))
    }
  }

  expect timeline.row(free_row).map(cell => (cell.column, "{cell.char}")) == expected
}

// From the narrowest stage that has a column for each beat.
type AnyColumns = Int where 17 <= it <= 160

test "at any width, every booked beat and every free height is in sight" (
  choice: Choice,
  moves: Moves,
  columns: AnyColumns,
) {
  performance = after_moves(choice, moves)
  timeline = timeline_of(performance, columns)

  // Only the beats from the present on are in reverse.
  booked = timeline.row(lands_row).filter(cell => cell.style.reverse)
  waits = performance.schedule.waits
  expect booked.map(cell => cell.char) == waits.sorted()
    .map(wait => "ABCDEFGHI".char_list()[waits.find(wait) else panic("it's there")])

  shown = timeline.row(free_row).filter_map(cell => cell.char.to_digit(10))
  for height in 0..=9 { expect shown.has(height) == may_throw(performance, height) }
}

type Lag = Int where -ticks_per_beat <= it <= ticks_per_beat

test "each beat has its ball and its throw above it, even as the strip scrolls" (
  choice: Choice,
  moves: Moves,
  columns: Columns,
  lag: Lag,
) {
  performance = after_moves(choice, moves)
  timeline = timeline_of(performance, columns, lag)
  beat_columns = timeline.beat_columns()
  expect beat_columns.has(performance.beat + 1) and beat_columns.all((beat, _) => beat >= 0)

  for beat, column in beat_columns {
    planned = performance.throw_on(beat)
    thrown = timeline.at(column, throw_row)
    expect "{thrown.char}" == "{planned.height}"
    expect thrown.style.color == palette.source_style(planned.source).color
    expect thrown.style.dim == (beat > performance.beat)

    // A ball's letter is wider than a number, so the edge may have cut it.
    if column == timeline.start or column == columns - 1 { continue }

    landing = timeline.at(column, lands_row)
    if ball_on(performance, beat) is some(ball) {
      expect landing.char == "ABCDEFGHI".char_list()[ball]
      expect landing.style.color == palette.ball_style(ball).color
      expect landing.style.reverse == (beat >= performance.beat)
    } else {
      expect landing.char == '·'
    }
  }
}

test "the line of the present is at the next throw, and the beats slide past it" {
  var performance = performing("531")
  for _ in 0..5 { performance.step() }

  for (lag, beat) in [(ticks_per_beat, 4), (0, 5), (-ticks_per_beat, 6)] {
    timeline = timeline_of(performance, 78, lag)
    expect timeline.row(0).map(cell => (cell.column, cell.char))
      == [(timeline.beat_columns()[beat], '┊')]
  }
}

test "numbers that are too wide for every beat are thinned out, and stay in their columns" {
  var performance = performing("531")
  for _ in 0..1000 { performance.step() }

  timeline = timeline_of(performance, 40)
  expect timeline.beat_columns().keys() == [1001, 1003, 1005, 1007, 1009]
  for beat, column in timeline.beat_columns() {
    expect timeline.at(column, throw_row).char == "531".char_list()[beat % 3]
  }
}

test "each ball's arc comes down on its letter, in its color" (
  choice: Choice,
  moves: Moves,
  columns: Columns,
) {
  performance = after_moves(choice, moves)
  timeline = timeline_of(performance, columns)
  beat_columns = timeline.beat_columns()

  for ball, wait in performance.schedule.waits {
    column = beat_columns[performance.beat + wait]
    style = palette.ball_style(ball)
    end = timeline.at(column, lands_row - 1)
    expect end.style == style and if wait == 0 { end.char == '●' } else { end.has_dots() }

    arc = timeline.cells.filter(cell => cell.has_dots() and cell.style == style)
    expect arc.all(cell => cell.column <= column)
  }
}

test "a ball stays on the line of the present, and rises and falls with its arc" {
  var performance = performing("900000000")
  var heights = List<Int>()
  for _ in 0..9 {
    performance.step()
    timeline = timeline_of(performance, 78)
    [ball] = timeline.cells.filter(cell => cell.char == '●') else panic("there isn't one ball")
    expect ball.column == timeline.beat_columns()[performance.beat]
    heights.push(lands_row - ball.row)
  }

  // A parabola that's 16 rows high, seen at each ninth of its width.
  expect heights == [7, 11, 15, 16, 16, 15, 11, 7, 1]
}

test "the arc of a throw that has landed stays behind, faded" {
  var performance = performing("1")
  for _ in 0..2 { performance.step() }

  timeline = timeline_of(performance, 160)
  beat_columns = timeline.beat_columns()
  faded = timeline.cells.filter(cell => cell.has_dots() and cell.style.dim)
  expect faded.all(cell => cell.style.color == palette.ball_style(0).color)
  expect faded.any(cell => beat_columns[0] < cell.column < beat_columns[1])
  expect faded.all(cell => cell.column <= beat_columns[1])
}

test "the juggler is left out below 68 columns" {
  (columns, balls) = each((67, 3), (68, 6))
  var toy = Toy.juggling("3")
  toy.session.resize((columns, 24))
  expect toy.screen().count("●") == balls
}

test "a narrow terminal shows every booked beat, and the only free height" {
  var toy = Toy.juggling("9")
  toy.session.resize((30, 24))
  expect row(toy.screen(), "free") == "× × × × × × × × 9"
  expect row(toy.screen(), "lands").starts_with("A B C D E F G H I")
}

test "beat 999 doesn't run into beat 1000" {
  var toy = Toy.juggling("3")
  for _ in 0..995 { toy.app.step() }

  expect row(toy.press(""), "beat").words().has("1000")
}

test "every ball can be seen in both pictures at every tick, forward and back" {
  (text, balls) = each(("0", 0), ("3", 3), ("504", 3), ("97531", 5), ("900", 3), ("9", 9))
  var toy = Toy.juggling(text)
  for keys in [right, right, "9", right, left, left, " ", "", ""] {
    toy.session.send_keys(keys)
    for _ in 0..12 {
      expect toy.screen().count("●") == 2 * balls
      toy.wait(1)
    }
  }
}

// The parts of the screen that have the juggler, and the arcs.
fn Toy.pictures(edit self) -> (List<Cell>, List<Cell>) {
  cells = cells_of(@frame()).filter(cell => cell.has_dots())
  (cells.filter(cell => cell.column < 24), cells.filter(cell => cell.column >= 24))
}

test "both pictures move on every tick of a throw" {
  var toy = Toy.juggling("531")

  // At some other heights, one tick moves the arcs by less than a cell.
  toy.session.resize((80, 25))
  toy.session.send_keys(right)
  for _ in 0..12 {
    before = toy.pictures()
    toy.wait(1)
    after = toy.pictures()
    expect after.0 != before.0 and after.1 != before.1
  }
}
