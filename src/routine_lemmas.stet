// Why a routine never collides: its throws lead from a schedule back to the same one.
part of routine

proof fn rest_of_round_leads(pattern: Pattern, waits: [Int], start: [Int], at: Int) {
  require 0 <= at <= pattern.throws.size
  require are_waits_on(waits, pattern.throws, at), are_waits_on(start, pattern.throws, 0)
  claim leads(waits, pattern.throws[at..], start)
  decreases pattern.throws.size - at

  if at < pattern.throws.size {
    waits_move_on(pattern, waits, at)
    rest_of_round_leads(pattern, after_throw(waits, pattern.throws[at]), start, at + 1)
  } else {
    rounds_start_alike(pattern, start)
  }
}

proof fn rounds_lead_back(start: [Int], throws: [Int], rounds: Int) {
  require leads(start, throws, start)
  claim leads(start, in_rounds(throws, rounds), start)

  if rounds > 0 {
    rounds_lead_back(start, throws, rounds - 1)
    bridge.leads_on(start, in_rounds(throws, rounds - 1), start, throws, start)
  }
}

proof fn rounds_are_alike(throws: [Int], rounds: Int, beat: Int) {
  require throws.size > 0, 0 <= beat < throws.size * rounds
  claim beat + in_rounds(throws, rounds)[beat] == landing(throws, beat)

  if beat < throws.size * (rounds - 1) { rounds_are_alike(throws, rounds - 1, beat) }
}

// However short the loop is, ten rounds of it have every throw that one of the first could meet.
proof fn loop_never_collides(waits: [Int], throws: [Int]) {
  require leads(waits, throws, waits), throws.size > 0
  claim never_collides(throws)

  rounds_lead_back(waits, throws, 10)
  prove every first in 0..throws.size, second in first + 1..first + 10 {
    landing(throws, first) != landing(throws, second)
  } by {
    bridge.land_apart(waits, in_rounds(throws, 10), waits, first, second)
    rounds_are_alike(throws, 10, first)
    rounds_are_alike(throws, 10, second)
  }
}

proof fn entries_lead_on(routine: Routine, at: Int) {
  require 0 <= at < routine.entries.size

  spec home = routine.entries[0].pattern.schedule_on(0).waits
  spec to = routine.entries[next_in_loop(at, routine.entries.size)].pattern.schedule_on(0).waits
  claim leads(home, in_order(routine, at + 1), to)

  spec entry = routine.entries[at]
  spec from = entry.pattern.schedule_on(0).waits
  spec rounds = in_rounds(entry.pattern.throws, entry.rounds)
  if at > 0 { entries_lead_on(routine, at - 1) }

  // The pattern ends as it began.
  rest_of_round_leads(entry.pattern, from, from, 0)
  rounds_lead_back(from, entry.pattern.throws, entry.rounds)
  bridge.leads_on(home, in_order(routine, at), from, rounds, from)

  // Its bridge leads on to the next.
  bridge.leads_on(home, in_order(routine, at) + rounds, from, routine.bridges[at], to)
}

proof fn routine_never_collides(routine: Routine, throws: [Int]) {
  require throws == in_order(routine, routine.entries.size)
  claim throws.size > 0 and never_collides(throws)

  entries_lead_on(routine, routine.entries.size - 1)
  loop_never_collides(routine.entries[0].pattern.schedule_on(0).waits, throws)
}
