// Why a bridge exists exactly when the balls that land after it already fit the goal.
part of bridge

proof fn late_balls_stay(waits: [Int], throws: [Int], goal: [Int]) {
  require leads(waits, throws, goal)
  claim late_balls_fit(waits, goal, throws.size)

  if throws.first() is some(first) {
    late_balls_stay(after_throw(waits, first), throws[1..], goal)
  }
}

proof fn has_arrived(waits: [Int], goal: [Int]) {
  require waits.all_distinct(wait => wait), waits.size == goal.size
  require every wait in waits { goal.has(wait) }
  claim same_beats(waits, goal)

  pigeonhole(waits, wait => wait, goal)
}

// Suppose that no throw helps. Then each beat of the goal that's in reach is taken by a ball, and
// each that's out of reach can be paired with the ball that lands 9 beats before it. That leaves
// out the ball in the hand, so there would be more balls than the goal has.
proof fn some_throw_helps(waits: [Int], goal: [Int], beats: Int) {
  require goal.all_distinct(wait => wait), waits.size == goal.size, 1 <= beats <= 9
  require every wait in goal { 0 <= wait < 9 }
  claim any height in 0..10 {
    is_possible(waits, height) and (height < beats or goal.has(height - beats))
  }

  spec none_helps = every height in 1..10 {
    waits.has(height) or not (height < beats or goal.has(height - beats))
  }

  if waits.has(0) and none_helps {
    pigeonhole(goal, wait => if wait + beats <= 9 { wait + beats } else { wait + beats - 9 }, waits)
  }
}
