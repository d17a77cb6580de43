// Patterns: throws that repeat forever, and the collisions that stop digits from being one.
import ./schedule { Height, Schedule, after_throw, is_possible, max_height }

pub type Pattern { pub readonly throws: List<Height> }
  claim @throws.size > 0
  claim never_collides(@throws)

// The throws on two beats that land together. Beats count from 0 at the first digit, and `second`
// may be in a later round of the digits. If it's a 0, a ball lands where the hand should be empty.
pub data Collision { first: Int, second: Int }

pub type Problem =
  | empty
  | not_a_digit(Char)
  | collides(throws: List<Height>, collisions: List<Collision>)

// The beat on which a beat's throw lands, if the throws have always been repeating.
pub spec fn landing(throws: [Int], beat: Int) -> Int {
  if throws.size == 0 { beat } else { beat + throws[beat.floor_mod(throws.size)] }
}

pub spec fn never_collides(throws: [Int]) -> Bool {
  every a: Int, b: Int {
    if a != b { landing(throws, a) != landing(throws, b) }
  }
}

pub fn height_on(throws: [Height], beat: Int) -> Height {
  require throws.size > 0
  claim beat + result == landing(throws, beat)

  throws[beat.floor_mod(throws.size)]
}

// Returns each collision whose earlier throw is in the first round. All others are repeats of
// these.
fn find_collisions(throws: [Height]) -> List<Collision> {
  require throws.size > 0
  claim every found in result {
    found.first < found.second and landing(throws, found.first) == landing(throws, found.second)
  }

  claim every first in 0..throws.size, second in first + 1..first + 10 {
    if landing(throws, first) == landing(throws, second) { result.has(Collision { first, second }) }
  }

  var collisions = List<Collision>()
  for first in 0..throws.size {
    for second in first + 1..first + max_height + 1 {
      if first + height_on(throws, first) == second + height_on(throws, second) {
        collisions.push(Collision { first, second })
      }
    }
  }

  collisions
}

pub fn Pattern.new(take throws: List<Height>) -> Pattern {
  claim succeeds == ((old throws).size > 0 and never_collides(old throws))
  claim if succeeds { result.throws == old throws }

  if throws.is_empty() { fail Problem.empty }
  collisions = find_collisions(throws)
  if not collisions.is_empty() { fail Problem.collides(throws, collisions) }

  proof first_round_is_enough(throws)
  Pattern { throws }
}

// Reads digits, which may have spaces between them.
pub fn Pattern.parse(text: Str) -> Pattern {
  var throws = List<Height>()
  for char in text.chars {
    if not char.is_space() {
      throws.push(char.to_digit(10) else fail Problem.not_a_digit(char))
    }
  }

  Pattern.new(throws)
}

pub fn digits(throws: [Height]) -> Text { throws.map(height => "{height}").join("") }

pub fn Pattern.height_on(self, beat: Int) -> Height { height_on(@throws, beat) }

proof fn first_round_is_enough(throws: [Int]) {
  require throws.size > 0, every height in throws { 0 <= height <= 9 }
  require every first in 0..throws.size, second in first + 1..first + 10 {
    landing(throws, first) != landing(throws, second)
  }

  claim never_collides(throws)

  prove every a: Int, b: Int {
    if a < b { landing(throws, a) != landing(throws, b) }
  } by {
    rounds_repeat(throws, a, -a.floor_div(throws.size))
    rounds_repeat(throws, b, -a.floor_div(throws.size))
  }
}

proof fn rounds_repeat(throws: [Int], beat: Int, rounds: Int) {
  require throws.size > 0
  claim landing(throws, beat + rounds * throws.size) == landing(throws, beat) + rounds * throws.size
}
