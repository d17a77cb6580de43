// Why a routine never collides: its throws lead from a schedule back to the same one.
part of routine

proof fn rest_of_round_leads(pattern: Pattern, waits: [Int], start: [Int], at: Int) {
  require 0 <= at <= pattern.throws.size
  require are_waits_on(waits, pattern.throws, at), are_waits_on(start, pattern.throws, 0)
  claim leads(waits, pattern.throws[at..], start)
  decreases pattern.throws.size - at

  if at < pattern.throws.size {
    waits_move_on(pattern, waits, at)
    rest_of_round_leads(pattern, after_throw(waits, pattern.throws[at]), start, at + 1)
  } else {
    rounds_start_alike(pattern, start)
  }
}

proof fn rounds_lead_back(pattern: Pattern, start: [Int], rounds: Int) {
  require are_waits_on(start, pattern.throws, 0)
  claim leads(start, in_rounds(pattern.throws, rounds), start)

  if rounds > 0 {
    rounds_lead_back(pattern, start, rounds - 1)
    rest_of_round_leads(pattern, start, start, 0)
    bridge.leads_on(start, in_rounds(pattern.throws, rounds - 1), start, pattern.throws, start)
  }
}

// With nine throws or more, a throw can only meet one of the same round or the next.
proof fn loop_never_collides(waits: [Int], throws: [Int]) {
  require leads(waits, throws, waits), throws.size >= 9
  claim never_collides(throws)

  prove every first in 0..throws.size, second in first + 1..first + 10 {
    landing(throws, first) != landing(throws, second)
  } by {
    if second < throws.size {
      bridge.land_apart(waits, throws, waits, first, second)
    } else {
      bridge.lands_clear(waits, throws, waits, first)
      bridge.lands_clear(waits, throws, waits, second - throws.size)
    }
  }
}

proof fn routine_never_collides(
  routine: Routine,
  first_rounds: Int,
  second_rounds: Int,
  throws: [Int],
) {
  require throws == in_order(routine, first_rounds, second_rounds), throws.size >= 9
  claim never_collides(throws)

  spec from = routine.first.schedule_on(0).waits
  spec to = routine.second.schedule_on(0).waits
  spec first = in_rounds(routine.first.throws, first_rounds)
  spec second = in_rounds(routine.second.throws, second_rounds)

  // The first pattern ends as it began, and the bridge leads on to the second.
  rounds_lead_back(routine.first, from, first_rounds)
  bridge.leads_on(from, first, from, routine.there, to)

  // The second does too, and the bridge back closes the loop.
  rounds_lead_back(routine.second, to, second_rounds)
  bridge.leads_on(from, first + routine.there, to, second, to)
  bridge.leads_on(from, first + routine.there + second, to, routine.back, from)
  loop_never_collides(from, throws)
}

proof fn empty_sections_add_nothing(sections: [Section]) {
  claim played(sections.filter(part => part.throws.size * part.rounds > 0)) == played(sections)

  if sections.size > 0 { empty_sections_add_nothing(sections[..sections.size - 1]) }
}
