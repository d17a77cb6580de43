// Why every throw of a performance is free, however it has been changed.
part of performance

proof fn pattern_is_a_plan(pattern: Pattern, waits: [Int], now: Int) {
  require are_waits_on(waits, pattern.throws, now)
  claim are_planned_waits(waits, pattern, Map(), now) and is_all_free(pattern, Map())

  prove every beat: Int { is_free_on(pattern, Map(), beat) } by { throw_is_free(pattern, beat) }
}

// A throw is possible in the schedule exactly when it's free in the plan, and the two then stay in
// step.
proof fn waits_follow(waits: [Int], pattern: Pattern, departures: Departures, beat: Int) {
  require are_planned_waits(waits, pattern, departures, beat)

  spec height = planned_landing(pattern, departures, beat) - beat
  claim is_possible(waits, height) == is_free_on(pattern, departures, beat)
  claim if is_possible(waits, height) {
    are_planned_waits(after_throw(waits, height), pattern, departures, beat + 1)
  }

  if is_possible(waits, height) {
    prove every wait in 0..9 {
      after_throw(waits, height).has(wait) == (height == wait + 1 or waits.has(wait + 1))
    }
  }
}

proof fn plan_can_go_back(later: [Int], pattern: Pattern, departures: Departures, beat: Int) {
  require are_planned_waits(later, pattern, departures, beat + 1)

  spec height = planned_landing(pattern, departures, beat) - beat
  claim height == 0 or later.has(height - 1)
  claim height == 9 or not later.has(8)
}

proof fn plan_moves_back(waits: [Int], pattern: Pattern, departures: Departures, beat: Int) {
  spec height = planned_landing(pattern, departures, beat) - beat

  require every wait in waits { 0 <= wait < 9 }
  require is_possible(waits, height), is_free_on(pattern, departures, beat)
  require are_planned_waits(after_throw(waits, height), pattern, departures, beat + 1)

  claim are_planned_waits(waits, pattern, departures, beat)

  prove every wait in 1..10 {
    after_throw(waits, height).has(wait - 1) == (height == wait or waits.has(wait))
  }
}

proof fn same_throws_are_free(
  waits: [Int],
  pattern: Pattern,
  before: Departures,
  after: Departures,
  now: Size,
) {
  require is_all_free(pattern, before), are_planned_waits(waits, pattern, before, now)
  require have_same_throws(pattern, before, after)
  claim is_all_free(pattern, after)
  claim are_planned_waits(
    after_throw(waits, planned_landing(pattern, before, now) - now),
    pattern,
    after,
    now + 1,
  )

  prove every beat: Int { is_free_on(pattern, after, beat) }

  waits_follow(waits, pattern, after, now)
}

// Whether a throw is free depends only on it and the nine before it.
proof fn past_is_kept(pattern: Pattern, before: Departures, after: Departures, beat: Int) {
  require every earlier in beat - 9..=beat {
    planned_landing(pattern, after, earlier) == planned_landing(pattern, before, earlier)
  }

  claim is_free_on(pattern, after, beat) == is_free_on(pattern, before, beat)
}

// Throws that lead somewhere are free, once they're in the plan.
proof fn leading_throws_are_free(
  waits: [Int],
  throws: [Int],
  goal: [Int],
  pattern: Pattern,
  departures: Departures,
  now: Int,
) {
  require leads(waits, throws, goal), are_planned_waits(waits, pattern, departures, now)
  require every beat in now..now + throws.size {
    planned_landing(pattern, departures, beat) == beat + throws[beat - now]
  }

  claim every beat in now..now + throws.size { is_free_on(pattern, departures, beat) }
  claim are_planned_waits(goal, pattern, departures, now + throws.size)

  if throws.first() is some(first) {
    waits_follow(waits, pattern, departures, now)
    leading_throws_are_free(
      after_throw(waits, first),
      throws[1..],
      goal,
      pattern,
      departures,
      now + 1,
    )
  }
}

// From the beat where the pattern's own beats are booked again, its throws are free.
proof fn rejoined_throw_is_free(
  waits: [Int],
  pattern: Pattern,
  departures: Departures,
  end: Int,
  beat: Int,
) {
  require are_planned_waits(waits, pattern, departures, end),
    are_waits_on(waits, pattern.throws, end)
  require end <= beat, every departed, _ in departures { departed < end }
  claim is_free_on(pattern, departures, beat)

  throw_is_free(pattern, beat)
}

// A changed plan is the old one until her throw, then the way back, and then the pattern.
proof fn changed_plan_is_free(
  waits: [Int],
  pattern: Pattern,
  before: Departures,
  after: Departures,
  now: Size,
  height: Height,
  throws: [Height],
  goal: [Int],
) {
  require is_all_free(pattern, before), are_planned_waits(waits, pattern, before, now)
  require is_possible(waits, height), leads(after_throw(waits, height), throws, goal)

  spec end = now + 1 + throws.size

  require are_waits_on(goal, pattern.throws, end)
  require every beat: Int {
    if beat < now { after.get(beat) == before.get(beat) }
  }

  require planned_landing(pattern, after, now) == now + height
  require every beat in now + 1..end {
    planned_landing(pattern, after, beat) == beat + throws[beat - (now + 1)]
  }

  require every departed, _ in after { departed < end }

  claim is_all_free(pattern, after)
  claim are_planned_waits(after_throw(waits, height), pattern, after, now + 1)

  waits_follow(waits, pattern, after, now)
  leading_throws_are_free(after_throw(waits, height), throws, goal, pattern, after, now + 1)
  prove every beat: Int { is_free_on(pattern, after, beat) } by {
    if beat < now { past_is_kept(pattern, before, after, beat) }
    if beat >= end { rejoined_throw_is_free(goal, pattern, after, end, beat) }
  }
}
