// Reads a routine as she types it, such as "3x4, 15x3, 441".
import ./joining { best_routine, first_odd_one }
import ./pattern { Pattern, Problem }
import ./routine { Entry, Rounds, Routine, have_same_balls, usual_rounds }

// `at` is the position of an entry, counting from 0.
pub type Mistake =
  | bad_pattern(at: Size, problem: Problem)
  | space_in_count(at: Size)
  | bad_count(at: Size)
  | alone
  | other_balls(at: Size, balls: Size, first_balls: Size)

pub fn read_routine(text: Str) -> Routine {
  var entries = List<Entry>()
  for part in text.split(',') { entries.push(read_entry(part, entries.size)) }

  routine_of(entries)
}

fn read_entry(text: Str, at: Size) -> Entry {
  (throws, count) = text.cut('x')
  pattern = Pattern.parse(throws) catch problem { fail Mistake.bad_pattern(at, problem) }
  rounds = if count is some(written) { read_rounds(written, at) } else { usual_rounds(pattern) }
  Entry { pattern, rounds }
}

// Spaces are ignored, unless they're between two digits. There she has probably left out a comma.
fn read_rounds(text: Str, at: Size) -> Rounds {
  var count = "", follows_digit = false, follows_space = false
  for char in text.chars {
    if char.is_digit() and follows_digit and follows_space { fail Mistake.space_in_count(at) }

    follows_space = char.is_space()
    if not follows_space {
      count.push_char(char)
      follows_digit = char.is_digit()
    }
  }

  number = count.parse_digits(10) else fail Mistake.bad_count(at)
  Rounds.of(number) else fail Mistake.bad_count(at)
}

fn routine_of(entries: [Entry]) -> Routine {
  claim succeeds == (entries.size >= 2 and have_same_balls(entries))
  claim if succeeds { best_routine(entries) == result }

  if entries.size < 2 { fail Mistake.alone }
  if first_odd_one(entries) is some(at) {
    fail Mistake.other_balls(at, entries[at].pattern.ball_count(), entries[0].pattern.ball_count())
  }

  best_routine(entries) else panic("patterns with as many balls can be joined")
}
