import ./helpers { cells_of, first_mishap, problem_in }
import ./messages
import ./toy { Toy }

const digit_set = ascii_set("0123456789")

fn check_first_mishap_is_shown(throws: [Height]) {
  (landing, thrown) = first_mishap(throws) else return
  text = pattern.digits(throws)
  message = messages.for_problem("", problem_in(text))
  parts = message.text.split_text("on beat ").list()
  named = parts[1..].filter_map(part => part[..part.bytes.skip(0, digit_set)].to_int())
  expect named == thrown.filter(beat => beat != landing) + [landing]

  in_sight = picture_of(text).0[2]
  expect named.all(beat => in_sight.words().has("{beat}"))
}

test "the words and the picture are of the first collision to happen, for any three digits" {
  for number in 0..1000 {
    check_first_mishap_is_shown([number / 100, number / 10 % 10, number % 10])
  }
}

type Throws = List<Height> where 1 <= it.size <= 30

// The 3s move the collision away from the start.
type Lead = Int where 0 <= it <= 30

test "the words and the picture are of the first collision to happen" (lead: Lead, throws: Throws) {
  check_first_mishap_is_shown(List.filled(lead, Height(3)) + throws)
}

// Returns the picture's three rows of text, and its highlighted throws.
fn picture_of(text: Str) -> (List<Text>, Text) {
  :collides(throws, collisions) = problem_in(text) else panic("{text} isn't digits")
  var frame = Frame.new((60, 10))
  draw(edit frame, throws, collisions)
  highlighted = frame.runs()[8].filter(run => run.style.reverse).map(run => run.text).join("")
  (frame.text().lines()[7..].map(line => "{line.trim_end()}"), highlighted.words().list().join(" "))
}

test "the picture marks the colliding throws, and the beat where they land" {
  (rows, highlighted) = picture_of("3343")
  expect rows == [
    "lands                           ╳",
    "throw   3   3   4   3   3   3   4   3   3   3   4   3   3",
    " beat   1   2   3   4   5   6   7   8   9  10  11  12  13",
  ]
  expect highlighted == "4 3"
}

test "a collision far into a long pattern is brought into view" {
  (rows, highlighted) = picture_of("{"3".repeat(100)}43")
  expect rows[0].contains("╳") and rows[2].contains("101 102") and highlighted == "4 3"
}

test "the picture starts from the earliest collision, with room for it to land" {
  (rows, highlighted) = picture_of("{"3".repeat(20)}43{"3".repeat(20)}53")
  expect rows[2].starts_with(" beat  20  21") and highlighted == "4 3"

  // The throws would be in sight from the start, but not their landing on beat 15.
  expect picture_of("{"3".repeat(10)}43").0[0].contains("╳")
}

test "each throw has its arc, and those that collide are red and come down on a cross" {
  :collides(throws, collisions) =
    problem_in(each("543", "3343", "10", "513", "9070", "98")) else panic("they aren't digits")
  var frame = Frame.new((100, 20))
  draw(edit frame, throws, collisions)
  cells = cells_of(frame)

  // The strip takes the last three rows, and beat 1 is in column 8.
  colliding = collisions.flat_map(each => [each.first, each.second])
  var landings = colliding.map(beat => 8 + 4 * (beat + throws[beat % throws.size])).sorted()
  landings.dedup()
  expect cells.filter(cell => cell.char == '╳').map(cell => cell.column) == landings

  red = cells.filter(cell => cell.has_dots() and cell.style == alarm)
  expect red.map(cell => cell.column).min() == 8 + 4 * collisions[0].first
  expect red.map(cell => cell.column).max() == landings.last()
  for column in landings {
    expect red.any(cell => cell.column == column and cell.row == 16)
  }

  for beat in 0..23 {
    var plot = Plot.new(100, 17), alone = Frame.new((100, 17))
    arcs.add_arc(
      edit plot,
      Axis { origin: 8, beat_width: 4 },
      beat,
      throws[beat % throws.size],
      muted,
    )
    plot.draw(edit alone)
    for dot in cells_of(alone) {
      expect cells.any(cell => cell.has_dots() and (cell.column, cell.row) == (dot.column, dot.row))
    }
  }
}

// From the narrowest picture that has a column for each beat.
type Columns = Int where 17 <= it <= 100

test "at any width, two throws that collide are in sight, and so is their landing" (
  lead: Lead,
  columns: Columns,
) {
  // The high throw lands where one of the 3s after it does.
  high = each(4..=9)
  :collides(throws, collisions) =
    problem_in("{"3".repeat(lead)}{high}{"3".repeat(9)}") else panic("they aren't digits")
  var frame = Frame.new((columns, 10))
  draw(edit frame, throws, collisions)
  cells = cells_of(frame)

  [first, second] = cells.filter(cell => cell.style.reverse) else panic("two throws aren't marked")
  [cross] = cells.filter(cell => cell.char == '╳') else panic("there isn't one cross")
  expect "{first.char}{second.char}" == "{high}3"
  expect (cross.column - first.column) * 3 == (cross.column - second.column) * high
}

test "a narrow terminal shows where a collision lands" {
  var toy = Toy.new()
  toy.session.resize((44, 24))
  expect toy.press("98").contains("╳")
}
