import ./helpers { short_patterns }
import ./pattern { digits }
import ./performance { Performance }

fn between(first: Str, second: Str) -> Routine? {
  Routine.between(Pattern.parse(first), Pattern.parse(second))
}

test "a routine is each pattern a few times, with a bridge there and one back" {
  routine = between("3", "51") else panic("both have 3 balls")
  expect digits(routine.as_pattern().throws) == "33333333" + "4" + "51515151" + "2"
  expect routine.bridge_positions() == [8, 17]

  marked = Performance.of_routine(routine).flights(0, 36).filter(flight => flight.source is :bridge)
  expect marked.map(flight => flight.beat) == [8, 17, 26, 35]
}

test "patterns that start alike need no bridge" {
  expect between("441", "531")?.sections().size == 2
}

expect between("3", "4") is none

test "any two short patterns have a routine just if their averages agree, and it can be juggled" {
  patterns = short_patterns(3)
  for first in patterns {
    for second in patterns {
      found = Routine.between(first, second)
      is_match = first.throws.sum() * second.throws.size == second.throws.sum() * first.throws.size
      expect (found is not none) == is_match

      routine = found else continue
      var performance = Performance.of_routine(routine)
      for section in routine.sections() {
        if not section.is_bridge {
          expected = Pattern.new(section.throws).schedule_on(0)
          expect performance.schedule.waits.sorted() == expected.waits
        }

        for _ in 0..section.beats() { performance.step() }
      }
    }
  }
}

fn rounds_in_routine(pattern: Str) -> List<Int> {
  routine = between(pattern, pattern) else panic("a pattern leads into itself")
  routine.sections().map(section => section.rounds)
}

test rounds_in_routine {
  "3"         => [8, 8]
  "51"        => [4, 4]
  "531"       => [3, 3]
  "4413"      => [2, 2]
  "4413531"   => [2, 2]
  "44135313"  => [2, 2]
  "123456789" => [2, 2]
}

test "a long pattern is performed twice, and the bridges are marked where they fall" {
  routine = between("44135313", "51") else panic("both have 3 balls")
  expect digits(routine.as_pattern().throws) == "44135313" + "44135313" + "4" + "51515151" + "2"
  expect routine.bridge_positions() == [16, 25]
}

test "every throw of a longer bridge is marked" {
  routine = between("5", "91") else panic("both have 5 balls")
  throws = routine.as_pattern().throws
  expect digits(routine.bridge_positions().map(at => throws[at])) == "678" + "450"
  expect routine.bridge_positions() == [8, 9, 10, 19, 20, 21]
}

fn through(typed: [(Str, Rounds)]) -> Routine? {
  Routine.through(typed.map(((text, rounds)) => Entry { pattern: Pattern.parse(text), rounds }))
}

test "a routine has each of several patterns for its own number of rounds" {
  routine = through([("3", 4), ("51", 3), ("441", 2)]) else panic("all have 3 balls")
  expect digits(routine.as_pattern().throws) == "3333" + "4" + "515151" + "2" + "441441"
  expect routine.bridge_positions() == [4, 11]
}

test "a routine may be over before its balls come down" {
  routine = through([("9", 1), ("9", 1)]) else panic("both have 9 balls")
  expect digits(routine.as_pattern().throws) == "99"
}

expect through([("3", 1), ("51", 1), ("4", 1)]) is none
