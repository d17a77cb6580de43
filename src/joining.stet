// Chooses the digit that each pattern of a routine starts on, to need the fewest bridge throws.
part joining_lemmas

import ./bridge
import ./pattern { Pattern, turning_moves_the_start }
import ./routine { Entry, Routine, are_joined, has_shortest_bridges, have_same_balls }
import ./schedule { Height, Schedule, same_beats }
import ./tour { AnyTour, Costs, cost_from, is_cheapest, is_loop, is_tour, next_in_loop }

// A digit that a pattern may start on, and where the balls are just before it.
data Start { digit: Size, schedule: Schedule }

// Whether these are the typed patterns, in order and with their rounds, each from any of its
// digits.
spec fn are_turns_of(entries: [Entry], typed: [Entry]) -> Bool {
  entries.size == typed.size and every at in 0..typed.size {
    entries[at].rounds == typed[at].rounds
      and is_turn_of(entries[at].pattern.throws, typed[at].pattern.throws)
  }
}

spec fn is_turn_of(throws: [Int], typed: [Int]) -> Bool {
  any digit in 0..typed.size { throws == typed[digit..] + typed[..digit] }
}

// Returns none if the patterns have different numbers of balls.
pub fn best_routine(typed: [Entry]) -> Routine? {
  require typed.size >= 2
  claim (result is not none) == have_same_balls(typed)
  claim if result is some(routine) {
    are_turns_of(routine.entries, typed) and has_shortest_bridges(routine)
  }

  // No other choice of starts and bridges has fewer bridge throws.
  claim if result is some(routine) {
    every entries: List<Entry>, bridges: List<List<Height>> {
      if are_turns_of(entries, typed) and are_joined(entries, bridges) {
        routine.bridges.sum(throws => throws.size) <= bridges.sum(throws => throws.size)
      }
    }
  }

  if first_odd_one(typed) is not none { return none }

  starts = typed.map(entry => starts_of(entry.pattern))
  stops = stops_of(starts)
  chosen = tour.cheapest(stops)
  routine = try Routine.through(started(typed, starts, chosen))

  proof shortest_bridges_cost_no_more(routine, starts, stops, chosen, 0)
  prove every entries: List<Entry>, bridges: List<List<Height>> {
    if are_turns_of(entries, typed) and are_joined(entries, bridges) {
      cost_from(stops, chosen, 0) <= bridges.sum(throws => throws.size)
    }
  } by {
    no_joining_is_cheaper(typed, starts, stops, chosen, entries, bridges)
  }

  routine
}

// Returns the position of the first entry whose number of balls isn't the first entry's.
pub fn first_odd_one(entries: [Entry]) -> Size? {
  claim (result is none) == have_same_balls(entries)

  entries.find_where(entry => entry.pattern.ball_count() != entries[0].pattern.ball_count())
}

// Digits that have the same beats booked get the same bridges, and the earliest would win the tie.
// So only that one is kept, and there are 126 at most, however long the pattern is.
fn starts_of(pattern: Pattern) -> List<Start> {
  claim are_starts_of(result, pattern)

  var starts = List<Start>()
  for digit in 0..pattern.throws.size {
    schedule = pattern.schedule_on(digit)
    if not starts.any(start => start.schedule == schedule) {
      starts.push(Start { digit, schedule })
    }
  }

  starts
}

// Each pattern is a stop on a tour. Its starts are the options, and a step costs its bridge's
// throws.
fn stops_of(starts: [List<Start>]) -> List<Costs> {
  claim are_stops_of(result, starts)

  List.filled_by(starts.size, at => bridge_lengths(starts[at], starts[(at + 1) % starts.size]))
}

fn bridge_lengths(from: [Start], to: [Start]) -> Costs {
  claim are_lengths(result, from, to)

  from.map(start => to.map(goal => u8(bridge.least_length(start.schedule, goal.schedule))))
}

// Writes each pattern from its chosen start.
fn started(typed: [Entry], starts: [List<Start>], chosen: [Size]) -> List<Entry> {
  proved require typed.size == starts.size == chosen.size and every at in 0..typed.size {
    are_starts_of(starts[at], typed[at].pattern) and chosen[at] < starts[at].size
  }

  claim are_turns_of(result, typed) and begin_at(result, starts, chosen)
  claim every at in 0..typed.size {
    result[at].pattern.ball_count() == typed[at].pattern.ball_count()
  }

  var entries = List<Entry>()
  for at, entry in typed {
    // Each entry so far differs from the typed one only in the digit that it starts on.
    invariant every done in 0..at {
      entries[done].rounds == typed[done].rounds
        and is_turn_of(entries[done].pattern.throws, typed[done].pattern.throws)
    }

    pattern = entry.pattern.starting_on(starts[at][chosen[at]].digit)
    entries.push(Entry { pattern, rounds: entry.rounds })
  }

  entries
}
