// When each ball lands next, and what a throw does to that.

pub const max_height = 9

// How many beats pass before a ball is thrown again. A 0 is a beat with an empty hand.
pub type Height = Int where 0 <= it <= max_height

// How many beats are left until a ball is thrown. At 0 it's in the hand.
pub type Wait = Int where 0 <= it < max_height

// A ball is known by its position in `waits`.
pub type Ball = Size

pub type Schedule { pub readonly waits: List<Wait> }
  // Two balls never land on the same beat.
  claim @waits.all_distinct(wait => wait)

pub type Refusal = empty_hand | must_throw | taken(Ball)

// Whether a juggler could make this throw: an empty hand can only rest, and a ball has to go to a
// later beat on which no other lands.
pub spec fn is_possible(waits: [Int], height: Int) -> Bool {
  if waits.has(0) { 1 <= height <= 9 and not waits.has(height) } else { height == 0 }
}

// The waits one beat later. Only the ball in the hand gets a new landing beat.
pub spec fn after_throw(waits: [Int], height: Int) -> [Int] {
  waits.map(wait => if wait == 0 { height - 1 } else { wait - 1 })
}

// Whether the same beats are booked, whichever balls have booked them.
pub spec fn same_beats(a: [Int], b: [Int]) -> Bool {
  a.all(wait => b.has(wait)) and b.all(wait => a.has(wait))
}

pub fn Schedule.new(take waits: List<Wait>) -> Schedule {
  proved require waits.all_distinct(wait => wait)

  Schedule { waits }
}

pub fn Schedule.ball_count(self) -> Size { @waits.size }

// Returns the ball that lands this many beats from now.
pub fn Schedule.ball_at(self, wait: Int) -> Ball? { @waits.find_where(each => each == wait) }

// Returns why this height can't be thrown now, or none if it's free.
pub fn Schedule.refusal(self, height: Height) -> Refusal? {
  claim (result is none) == is_possible(@waits, height)
  claim if result is some(:taken(ball)) { ball < @waits.size and @waits[ball] == height }

  if @ball_at(0) is none {
    return if height == 0 { none } else { :empty_hand }
  }

  if height == 0 { return :must_throw }
  :taken(try @ball_at(height))
}

pub fn Schedule.is_free(self, height: Height) -> Bool { @refusal(height) is none }

// Makes a throw and moves on to the next beat.
// allow(slow-guard): there are nine balls at most
pub fn Schedule.throw(edit self, height: Height) {
  require @is_free(height)

  // Each caller has to prove that its throw is free.
  proved require is_possible(@waits, height)
  claim @waits == after_throw(old @waits, height)
  claim @ball_count() == (old self).ball_count()

  @waits = @waits.map(wait => if wait == 0 { height - 1 } else { wait - 1 })
}

// Whether the throw on the beat before could have had this height. Only a 9 leaves a wait of 8.
fn Schedule.could_follow(self, height: Height) -> Bool {
  (height == 0 or @ball_at(height - 1) is not none)
    and (height == max_height or @ball_at(max_height - 1) is none)
}

// Goes back a beat, given the height that was thrown on it.
// allow(slow-guard): there are nine balls at most
pub fn Schedule.take_back(edit self, height: Height) {
  require @could_follow(height)

  // Each caller has to prove that too.
  proved require @could_follow(height)
  claim is_possible(@waits, height) and after_throw(@waits, height) == old @waits

  @waits = @waits.map(wait => if wait == height - 1 { 0 } else { wait + 1 })
}

// Taking back a throw puts every ball where it was.
pub fn taking_back_undoes(schedule: Schedule, height: Height) -> Bool {
  require schedule.is_free(height)
  claim result
  claim never panics

  var later = schedule
  later.throw(height)
  later.take_back(height)
  later.waits == schedule.waits
}

// The juggler is never stuck: a 9 is free if she holds a ball, and a 0 if she doesn't.
claim every schedule: Schedule { schedule.is_free(0) or schedule.is_free(max_height) }
