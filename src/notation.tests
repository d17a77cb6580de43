import ./pattern { digits }

fn entries_in(text: Str) -> Text {
  read_routine(text).entries.map(entry => "{digits(entry.pattern.throws)}x{entry.rounds}").join(" ")
}

test entries_in {
  "3x4, 15x3, 441x2"     => "3x4 51x3 441x2"
  "3,15,441,44135313"    => "3x8 51x4 441x3 44135313x2"
  "3x1, 3x99, 3"         => "3x1 3x99 3x8"
  " 4 4 1 x 12 , 3 x 2 " => "441x12 3x2"
  "3x04, 3x0099"         => "3x4 3x99"
  "531 441, 3"           => "531441x2 3x8"
}

test "a count is a number from 1 to 99, and nothing else" {
  count = each("0", "00", "100", "", " ", "+4", "-4", "4x2", "4 x 2", "x", "1_0", "1.0", "٣", "1 ٣")
  expect read_routine("3x{count}, 51") fails :bad_count(0)
}

test "spaces between two digits anywhere after the x are named ahead of the count's range" {
  count = each("1 2", "1 0 0", "0 4", "0 0", " 2   3 ", "2\u{a0}3", "2x3 4", "b1 2", "2 3x4")
  expect read_routine("3x{count}, 51") fails :space_in_count(0)
}

expect read_routine("3, 51x{"9".repeat(30)}") fails :bad_count(1)

const three_ball_patterns = ["3", "51", "441", "50505"]
const spaces = ["", " ", "  ", "\t", "\u{a0}", "\u{3000}"]

type Space = Int where 0 <= it < spaces.size
type ThreeBalls = Int where 0 <= it < three_ball_patterns.size

// An entry that she means, and how she types it. A space may stand in for the comma after it.
data Meant { pattern: ThreeBalls, rounds: Rounds, space: Space, has_comma: Bool }

type AllMeant = List<Meant> where 2 <= it.size <= 4

fn Meant.typed(self) -> Text {
  space = spaces[@space]
  throws = three_ball_patterns[@pattern].char_list().map(digit => "{digit}").join(space)
  "{space}{throws}{space}x{space}{@rounds}{space}"
}

test "however she spaces it, a routine has the counts that she meant, or is refused" (
  meant: AllMeant,
) {
  last = each("3", "51x2")
  text = meant.map(entry => entry.typed() + if entry.has_comma { "," } else { " " }).join("") + last
  if meant.all(entry => entry.has_comma) {
    rounds = read_routine(text).entries.map(entry => entry.rounds)
    expect rounds[..rounds.size - 1] == meant.map(entry => entry.rounds)
  } else {
    expect read_routine(text) fails :space_in_count(at)
      and at == meant.find_where(entry => not entry.has_comma)
  }
}

test "an entry needs digits, and only an x can follow them" {
  expect read_routine("") fails :bad_pattern(0, :empty)
  expect read_routine("x4, 3") fails :bad_pattern(0, :empty)
  expect read_routine("3, , 51") fails :bad_pattern(1, :empty)
  expect read_routine("3, 51,") fails :bad_pattern(2, :empty)
  expect read_routine("3X4, 51") fails :bad_pattern(0, :not_a_digit('X'))
  expect read_routine("3, 51×4") fails :bad_pattern(1, :not_a_digit('×'))
}

test "the leftmost bad entry comes first, and its digits before its count" {
  expect read_routine("3x0, 543") fails :bad_count(0)
  expect read_routine("4, 3, 543x0") fails :bad_pattern(2, :collides(_, _))
  expect read_routine("3x0") fails :bad_count(0)
  expect read_routine("3x0, 51x2 3") fails :bad_count(0)
  expect read_routine("3x2 3, 543") fails :space_in_count(0)
  expect read_routine("3x2 3") fails :space_in_count(0)
  expect read_routine("4, 3, 3x2 3") fails :space_in_count(2)
}

expect read_routine("3x4") fails :alone
expect read_routine("3, 51, 4, 5") fails :other_balls(2, 4, 3)
expect read_routine("4, 3, 3") fails :other_balls(1, 3, 4)
