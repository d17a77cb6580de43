expect Pattern.parse("531").throws == [5, 3, 1]
expect Pattern.parse(" 4 4 1 ").throws == [4, 4, 1]
expect Pattern.parse("0").throws == [0]
expect Pattern.parse("  ") fails :empty
expect Pattern.parse("5b1") fails :not_a_digit('b')
expect Pattern.parse("5٣1") fails :not_a_digit('٣')

fn collisions_in(text: Str) -> List<(Int, Int)> {
  _ = Pattern.parse(text) catch problem {
    :collides(_, collisions) = problem else panic("{text} isn't digits")
    return collisions.map(found => (found.first, found.second))
  }

  []
}

test "a pattern that collides is refused with its colliding throws" {
  expect collisions_in("543") == [(0, 1), (0, 2), (1, 2)]
  expect collisions_in("513") == [(0, 2), (0, 4), (2, 4)]
  expect collisions_in("34") == [(1, 2)]
}

test "a ball can't land on a 0" { expect collisions_in("10") == [(0, 1)] }

// The test that jugglers use: add each digit to its position, and no remainder comes up twice.
fn passes_permutation_test(throws: [Height]) -> Bool {
  Set.of(List.filled_by(throws.size, at => (at + throws[at]) % throws.size)).size == throws.size
}

test "all digits up to four long are accepted just if they pass the permutation test" {
  for size in 1..=4 {
    for number in 0..10.pow(size) {
      text = number.zero_pad(size)
      throws: List<Height> = text.bytes.map(digit => Height(digit - '0'))
      expect collisions_in(text).is_empty() == passes_permutation_test(throws)
    }
  }
}

expect Pattern.parse("3").schedule_on(0).waits == [0, 1, 2]
expect Pattern.parse("51").schedule_on(0).waits == [0, 1, 3]
expect Pattern.parse("51").schedule_on(-1).waits == [0, 2, 4]
expect Pattern.parse("0").ball_count() == 0
expect Pattern.parse("9").ball_count() == 9

test "a pattern has as many balls as the average of its digits, on every beat" {
  for number in 0..10_000 {
    pattern = Pattern.parse(number.zero_pad(4)) catch _ { continue }
    for beat in 0..4 {
      expect pattern.schedule_on(beat).ball_count() * 4 == pattern.throws.sum()
    }
  }
}

test "only digits and spaces are read" {
  for code in 0..0x3100 {
    char = Char.of(u32(code)) else panic("{code} is a character")
    if char is '0'..='9' {
      expect Pattern.parse("{char}").throws == [code - 48]
    } else if char.is_space() {
      expect Pattern.parse("5{char}1").throws == [5, 1]
    } else {
      expect Pattern.parse("5{char}1") fails problem and problem == :not_a_digit(char)
    }
  }
}

expect Pattern.parse("441").starting_on(0).throws == [4, 4, 1]
expect Pattern.parse("441").starting_on(1).throws == [4, 1, 4]
expect Pattern.parse("441").starting_on(2).throws == [1, 4, 4]
