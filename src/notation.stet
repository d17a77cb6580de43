// Reads a routine as she types it, such as "3x4, 15x3, 441".
import ./joining { best_routine, first_odd_one }
import ./pattern { Pattern, Problem }
import ./routine { Entry, Rounds, Routine, have_same_balls, usual_rounds }

// `at` is the position of an entry, counting from 0.
pub type Mistake =
  | bad_pattern(at: Size, problem: Problem)
  | bad_count(at: Size)
  | alone
  | other_balls(at: Size, balls: Size, first_balls: Size)

pub fn read_routine(text: Str) -> Routine {
  var entries = List<Entry>()
  for part in text.split(',') { entries.push(read_entry(part, entries.size)) }

  routine_of(entries)
}

fn read_entry(text: Str, at: Size) -> Entry {
  (throws, count) = text.cut('x')
  pattern = Pattern.parse(throws) catch problem { fail Mistake.bad_pattern(at, problem) }
  rounds = if count is some(written) {
    read_rounds(written) else fail Mistake.bad_count(at)
  } else {
    usual_rounds(pattern)
  }

  Entry { pattern, rounds }
}

// Reads digits, which may have spaces between them as a pattern's may.
fn read_rounds(text: Str) -> Rounds? {
  var digits = ""
  for char in text.chars {
    if not char.is_space() { digits.push_char(char) }
  }

  Rounds.of(try digits.parse_digits(10))
}

fn routine_of(entries: [Entry]) -> Routine {
  claim succeeds == (entries.size >= 2 and have_same_balls(entries))
  claim if succeeds { best_routine(entries) == result }

  if entries.size < 2 { fail Mistake.alone }
  if first_odd_one(entries) is some(at) {
    fail Mistake.other_balls(at, entries[at].pattern.ball_count(), entries[0].pattern.ball_count())
  }

  best_routine(entries) else panic("patterns with as many balls can be joined")
}
