// Patterns: throws that repeat forever, and the collisions that stop digits from being one.
part pattern_lemmas

import ./schedule { Height, Schedule, Wait, after_throw, is_possible, max_height, same_beats }

pub type Pattern { pub readonly throws: List<Height> }
  claim @throws.size > 0
  claim never_collides(@throws)

// The throws on two beats that land together. Beats count from 0 at the first digit, and `second`
// may be in a later round of the digits. If it's a 0, a ball lands where the hand should be empty.
pub data Collision { first: Int, second: Int }

pub type Problem =
  | empty
  | not_a_digit(Char)
  | collides(throws: List<Height>, collisions: List<Collision>)

// The beat on which a beat's throw lands, if the throws have always been repeating.
pub spec fn landing(throws: [Int], beat: Int) -> Int {
  if throws.size == 0 { beat } else { beat + throws[beat.floor_mod(throws.size)] }
}

// One round is enough to look at, as `no_two_land_together` shows.
pub spec fn never_collides(throws: [Int]) -> Bool {
  every first in 0..throws.size, second in first + 1..first + 10 {
    landing(throws, first) != landing(throws, second)
  }
}

// Whether each of these is a collision, and none that starts in the first round is left out.
spec fn are_collisions_of(throws: [Int], collisions: [Collision]) -> Bool {
  (every found in collisions {
    found.first < found.second and landing(throws, found.first) == landing(throws, found.second)
  })
    and every first in 0..throws.size, second in first + 1..first + 10 {
      if landing(throws, first) == landing(throws, second) {
        collisions.any(found => found.first == first and found.second == second)
      }
    }
}

pub fn height_on(throws: [Height], beat: Int) -> Height {
  require throws.size > 0
  claim beat + result == landing(throws, beat)

  throws[beat.floor_mod(throws.size)]
}

// Returns each collision whose earlier throw is in the first round. All others are repeats of
// these.
fn find_collisions(throws: [Height]) -> List<Collision> {
  require throws.size > 0
  claim are_collisions_of(throws, result)

  var collisions = List<Collision>()
  for first in 0..throws.size {
    for second in first + 1..first + max_height + 1 {
      if first + height_on(throws, first) == second + height_on(throws, second) {
        collisions.push(Collision { first, second })
      }
    }
  }

  collisions
}

// Returns the beat of the first throw into the collision that happens soonest.
pub fn start_of_earliest(throws: [Height], collisions: [Collision]) -> Int {
  earliest = collisions.min_by(each => (each.first + height_on(throws, each.first), each.first))
    else panic("digits that collide come with a collision")
  earliest.first
}

pub fn Pattern.new(take throws: List<Height>) -> Pattern {
  claim succeeds == ((old throws).size > 0 and never_collides(old throws))
  claim if succeeds { result.throws == old throws }

  // Digits that collide are refused with their collisions: all of them, and no others.
  claim if (old throws).size > 0 and fails problem {
    problem is :collides(shown, collisions)
      and shown == old throws
      and are_collisions_of(shown, collisions)
  }

  if throws.is_empty() { fail Problem.empty }
  collisions = find_collisions(throws)
  if not collisions.is_empty() { fail Problem.collides(throws, collisions) }

  Pattern { throws }
}

// Reads digits, which may have spaces between them.
pub fn Pattern.parse(text: Str) -> Pattern {
  var throws = List<Height>()
  for char in text.chars {
    if not char.is_space() {
      throws.push(char.to_digit(10) else fail Problem.not_a_digit(char))
    }
  }

  Pattern.new(throws)
}

// Returns the same pattern, written from another of its digits. The first is digit 0.
pub fn Pattern.starting_on(self, digit: Size) -> Pattern {
  require digit < @throws.size
  claim result.throws == @throws[digit..] + @throws[..digit]
  claim same_beats(result.schedule_on(0).waits, @schedule_on(digit).waits)
  claim result.ball_count() == @ball_count()

  proof turned_never_collides(self, digit)
  turned = Pattern { throws: @throws[digit..] + @throws[..digit] }
  proof turning_moves_the_start(self, turned, digit)
  proof ball_count_is_constant(self, turned.schedule_on(0), digit)
  turned
}

pub fn digits(throws: [Height]) -> Text { throws.map(height => "{height}").join("") }

pub fn Pattern.height_on(self, beat: Int) -> Height { height_on(@throws, beat) }

// Whether a throw from before `beat` lands on `target`.
pub spec fn is_booked(throws: [Int], beat: Int, target: Int) -> Bool {
  any earlier in beat - 9..beat { landing(throws, earlier) == target }
}

fn Pattern.has_booked(self, beat: Int, target: Int) -> Bool {
  claim result == is_booked(@throws, beat, target)

  for earlier in beat - max_height..beat {
    if earlier + @height_on(earlier) == target { return true }
  }

  false
}

// Whether these are the waits of the balls just before this beat's throw.
pub spec fn are_waits_on(waits: [Int], throws: [Int], beat: Int) -> Bool {
  (every wait in waits { 0 <= wait < 9 })
    and every wait in 0..9 { waits.has(wait) == is_booked(throws, beat, beat + wait) }
}

// Returns where the balls are just before this beat's throw, the first to land first.
pub fn Pattern.schedule_on(self, beat: Int) -> Schedule {
  // Beyond these beats, the landings that it looks at would overflow.
  require Int.min_value() + 9 <= beat <= Int.max_value() - 8
  claim are_waits_on(result.waits, @throws, beat)
  claim never panics
  claim terminates

  var waits = List<Wait>()
  for wait in 0..max_height {
    invariant every each in waits { each < wait }

    if @has_booked(beat, beat + wait) { waits.push(wait) }
  }

  Schedule.new(waits)
}

pub fn Pattern.ball_count(self) -> Size { @schedule_on(0).ball_count() }

// On every beat, the pattern's throw is free, and leaves the balls ready for its next one.
pub proof fn can_be_juggled_forever(pattern: Pattern, beat: Int) {
  require Int.min_value() + 9 <= beat < Int.max_value() - 8
  claim is_possible(pattern.schedule_on(beat).waits, pattern.height_on(beat))
  claim same_beats(
    after_throw(pattern.schedule_on(beat).waits, pattern.height_on(beat)),
    pattern.schedule_on(beat + 1).waits,
  )

  waits_move_on(pattern, pattern.schedule_on(beat).waits, beat)
}

// A pattern has the same number of balls on every beat.
pub proof fn ball_count_is_constant(pattern: Pattern, schedule: Schedule, beat: Int) {
  require beat >= 0, are_waits_on(schedule.waits, pattern.throws, beat)
  claim schedule.ball_count() == pattern.ball_count()

  balls_are_as_many(pattern, pattern.schedule_on(0).waits, 0, schedule.waits, beat)
}
