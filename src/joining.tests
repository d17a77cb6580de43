import ./helpers { short_patterns }
import ./pattern { digits }

fn once_each(patterns: [Pattern]) -> List<Entry> {
  patterns.map(pattern => Entry { pattern, rounds: 1 })
}

// Returns each pattern as it's started, with its bridge in brackets.
fn joined(patterns: Str) -> Text? {
  routine = try best_routine(once_each(patterns.words().map(text => Pattern.parse(text))))
  List
    .filled_by(routine.entries.size, at => {
      "{digits(routine.entries[at].pattern.throws)}({digits(routine.bridges[at])})"
    })
    .join(" ")
}

test joined {
  "3 15"                   => "3(4) 51(2)"
  "531 50505"              => "153() 50550()"
  "3 612 711"              => "3(5) 261() 711(22)"
  "3 441 51 531 50505 801" => "3() 441(4) 51(2) 531(4) 55050(6) 801(302)"
  "144 441 414"            => "144() 144() 144()"
  "0 00"                   => "0() 00()"
  "3 51 4"                 => none
}

// Turns the digits by hand in every way, and keeps the first routine with the fewest bridge throws.
fn by_trying_all(patterns: [Pattern]) -> Routine? {
  var choices: List<List<Pattern>> = [[]]
  for pattern in patterns {
    text = digits(pattern.throws)
    turns = List.filled_by(text.size, at => Pattern.parse(text[at..] + text[..at]))
    choices = choices.flat_map(choice => turns.map(turn => choice + [turn]))
  }

  routines = choices.filter_map(choice => Routine.through(once_each(choice)))
  fewest = try routines.map(routine => routine.bridge_positions().size).min()
  routines.first_where(routine => routine.bridge_positions().size == fewest)
}

test "any two short patterns are joined as trying every start would join them" {
  patterns = short_patterns(3)
  for first in patterns {
    for second in patterns {
      expect best_routine(once_each([first, second])) == by_trying_all([first, second])
    }
  }
}

type BallCount = Int where 0 <= it <= 9
type Picks = List<u16> where 2 <= it.size <= 5

test "several patterns are joined as trying every start would join them" (
  balls: BallCount,
  picks: Picks,
) {
  pool = short_patterns(4).filter(pattern => pattern.ball_count() == balls)
  patterns = picks.map(pick => pool[pick % pool.size])
  expect best_routine(once_each(patterns)) == by_trying_all(patterns)
}

// The message that counts them has no singular.
test "a routine never has just one bridge throw" (balls: BallCount, picks: Picks) {
  pool = short_patterns(3).filter(pattern => pattern.ball_count() == balls)
  routine = best_routine(once_each(picks.map(pick => pool[pick % pool.size])))
  expect routine is some(joined) and joined.bridge_positions().size != 1
}
