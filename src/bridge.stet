// Finds the throws that lead from one schedule into another.
//
// No search is needed. A bridge of n throws can't move a ball that lands after it ends, so the goal
// has to want each of those where it is. That's also enough: the other balls can always be placed.
part bridge_lemmas

import ./schedule { Height, Schedule, after_throw, is_possible, max_height, same_beats }

// Whether each throw is possible in turn, and the last leaves the goal's beats booked.
pub spec fn leads(waits: [Int], throws: [Int], goal: [Int]) -> Bool {
  first = throws.first() else return same_beats(waits, goal)
  is_possible(waits, first) and leads(after_throw(waits, first), throws[1..], goal)
}

pub spec fn late_balls_fit(waits: [Int], goal: [Int], beats: Int) -> Bool {
  every wait in waits { wait < beats or goal.has(wait - beats) }
}

// Whether a bridge of exactly this many throws exists, if the numbers of balls are the same.
pub fn can_reach(from: Schedule, goal: Schedule, beats: Size) -> Bool {
  claim result == late_balls_fit(from.waits, goal.waits, beats)

  from.waits.all(wait => wait < beats or goal.ball_at(wait - beats) is not none)
}

// Returns a bridge of exactly this many throws.
pub fn of_length(from: Schedule, goal: Schedule, beats: Size) -> List<Height> {
  require from.ball_count() == goal.ball_count(), beats <= max_height
  proved require late_balls_fit(from.waits, goal.waits, beats)
  claim result.size == beats and leads(from.waits, result, goal.waits)

  if beats == 0 {
    proof has_arrived(from.waits, goal.waits)
    return []
  }

  height = first_throw(from, goal, beats)
  var next = from
  next.throw(height)
  [height] + of_length(next, goal, beats - 1)
}

// Picks the lowest throw to a beat that the goal wants. If those are all out of reach, it picks the
// lowest that comes down in time to be thrown again.
fn first_throw(from: Schedule, goal: Schedule, beats: Size) -> Height {
  require from.ball_count() == goal.ball_count(), 1 <= beats <= max_height
  claim is_possible(from.waits, result)
  claim result < beats or goal.waits.has(result - beats)

  // It's the lowest that goes straight to a beat of the goal, or else the lowest that's free.
  claim every height in 0..10 {
    if is_possible(from.waits, height) {
      if goal.waits.any(wait => wait + beats == height) {
        beats <= result <= height
      } else {
        result >= beats or result <= height
      }
    }
  }

  claim never panics

  for height in beats..max_height + 1 {
    if from.is_free(height) and goal.ball_at(height - beats) is not none { return height }
  }

  for height in 0..beats {
    if from.is_free(height) { return height }
  }

  proof some_throw_helps(from.waits, goal.waits, beats)
  panic("some throw always helps")
}

// How many throws the shortest bridge has, if the numbers of balls are the same.
pub fn least_length(from: Schedule, goal: Schedule) -> Size {
  claim result <= 9 and late_balls_fit(from.waits, goal.waits, result)
  claim every beats in 0..result { not late_balls_fit(from.waits, goal.waits, beats) }
  claim never panics
  claim terminates

  var beats = 0
  while not can_reach(from, goal, beats) { beats += 1 }
  beats
}

// Returns the shortest bridge, or none if the numbers of balls differ.
pub fn shortest(from: Schedule, goal: Schedule) -> List<Height>? {
  claim (result is not none) == (from.ball_count() == goal.ball_count())
  claim if result is some(throws) { leads(from.waits, throws, goal.waits) and throws.size <= 9 }

  // No shorter length fits, by what `least_length` claims.
  claim if result is some(throws) { throws.size == least_length(from, goal) }

  if from.ball_count() != goal.ball_count() { return none }
  of_length(from, goal, least_length(from, goal))
}

pub proof fn no_bridge_is_shorter(from: Schedule, goal: Schedule, other: [Height]) {
  require leads(from.waits, other, goal.waits)
  claim if shortest(from, goal) is some(throws) { throws.size <= other.size }

  late_balls_stay(from.waits, other, goal.waits)
}
