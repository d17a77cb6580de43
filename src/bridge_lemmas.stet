// Why a bridge exists exactly when the balls that land after it already fit the goal, and what
// else follows when throws lead from one schedule to another.
part of bridge

pub proof fn late_balls_stay(waits: [Int], throws: [Int], goal: [Int]) {
  require leads(waits, throws, goal)
  claim late_balls_fit(waits, goal, throws.size)

  if throws.first() is some(first) {
    late_balls_stay(after_throw(waits, first), throws[1..], goal)
  }
}

proof fn has_arrived(waits: [Int], goal: [Int]) {
  require waits.all_distinct(wait => wait), waits.size == goal.size
  require every wait in waits { goal.has(wait) }
  claim same_beats(waits, goal)

  pigeonhole(waits, wait => wait, goal)
}

// Suppose that no throw helps. Then each beat of the goal that's in reach is taken by a ball, and
// each that's out of reach can be paired with the ball that lands 9 beats before it. That leaves
// out the ball in the hand, so there would be more balls than the goal has.
proof fn some_throw_helps(waits: [Int], goal: [Int], beats: Int) {
  require goal.all_distinct(wait => wait), waits.size == goal.size, 1 <= beats <= 9
  require every wait in goal { 0 <= wait < 9 }
  claim any height in 0..10 {
    is_possible(waits, height) and (height < beats or goal.has(height - beats))
  }

  spec none_helps = every height in 1..10 {
    waits.has(height) or not (height < beats or goal.has(height - beats))
  }

  if waits.has(0) and none_helps {
    pigeonhole(goal, wait => if wait + beats <= 9 { wait + beats } else { wait + beats - 9 }, waits)
  }
}

// One run of throws can follow another.
pub proof fn leads_on(waits: [Int], throws: [Int], middle: [Int], more: [Int], goal: [Int]) {
  require leads(waits, throws, middle), leads(middle, more, goal)
  claim leads(waits, throws + more, goal)

  if throws.first() is some(first) {
    leads_on(after_throw(waits, first), throws[1..], middle, more, goal)
  } else {
    only_beats_matter(middle, waits, more, goal)
  }
}

proof fn only_beats_matter(waits: [Int], other: [Int], throws: [Int], goal: [Int]) {
  require leads(waits, throws, goal), same_beats(waits, other)
  claim leads(other, throws, goal)

  if throws.first() is some(first) {
    only_beats_matter(after_throw(waits, first), after_throw(other, first), throws[1..], goal)
  }
}

// A throw lands clear of the balls that were in the air at the start. If it lands after the end,
// the goal has that beat booked.
pub proof fn lands_clear(waits: [Int], throws: [Int], goal: [Int], at: Int) {
  require leads(waits, throws, goal), 0 <= at < throws.size
  claim throws[at] >= 0 and not waits.has(at + throws[at])
  claim at + throws[at] < throws.size or goal.has(at + throws[at] - throws.size)

  spec next = after_throw(waits, throws[0])
  if at > 0 {
    lands_clear(next, throws[1..], goal, at - 1)
  } else {
    late_balls_stay(next, throws[1..], goal)
  }
}

pub proof fn land_apart(waits: [Int], throws: [Int], goal: [Int], a: Int, b: Int) {
  require leads(waits, throws, goal), 0 <= a < b < throws.size
  claim a + throws[a] != b + throws[b]

  spec next = after_throw(waits, throws[0])
  if a > 0 {
    land_apart(next, throws[1..], goal, a - 1, b - 1)
  } else {
    lands_clear(next, throws[1..], goal, b - 1)
  }
}

// The least length depends only on which beats are booked, and a shortest bridge has that length.
pub proof fn least_length_is_least(
  from: Schedule,
  goal: Schedule,
  same_from: Schedule,
  same_goal: Schedule,
  throws: [Height],
) {
  require same_beats(same_from.waits, from.waits), same_beats(same_goal.waits, goal.waits)
  require leads(same_from.waits, throws, same_goal.waits)
  claim least_length(from, goal) <= throws.size
  claim least_length(from, goal) == least_length(same_from, same_goal)

  late_balls_stay(same_from.waits, throws, same_goal.waits)
  prove every beats in 0..10 {
    late_balls_fit(from.waits, goal.waits, beats)
      == late_balls_fit(same_from.waits, same_goal.waits, beats)
  }
}
