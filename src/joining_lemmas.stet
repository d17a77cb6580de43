// Why the cheapest tour of the starts has the fewest bridge throws: any way of joining the patterns
// gives a tour that costs no more than its bridges, and the shortest bridges cost just that.
part of joining

// Whether each of these is a start of the pattern, and every digit has one that's like it.
spec fn are_starts_of(starts: [Start], pattern: Pattern) -> Bool {
  starts.size > 0
    and (every start in starts {
      start.digit < pattern.throws.size and start.schedule == pattern.schedule_on(start.digit)
    })
    and every digit in 0..pattern.throws.size {
      starts.any(start => start.schedule == pattern.schedule_on(digit))
    }
}

spec fn are_lengths(costs: [List<u8>], from: [Start], to: [Start]) -> Bool {
  costs.size == from.size and every row in 0..from.size {
    costs[row].size == to.size and every column in 0..to.size {
      costs[row][column] == bridge.least_length(from[row].schedule, to[column].schedule)
    }
  }
}

spec fn are_stops_of(stops: [Costs], starts: [List<Start>]) -> Bool {
  stops.size == starts.size and every at in 0..starts.size {
    are_lengths(stops[at], starts[at], starts[next_in_loop(at, starts.size)])
  }
}

// Whether each entry begins with the beats booked that the chosen start has.
spec fn begin_at(entries: [Entry], starts: [List<Start>], chosen: [Int]) -> Bool {
  chosen.size <= entries.size == starts.size and every at in 0..chosen.size {
    0 <= chosen[at] < starts[at].size
      and same_beats(
        entries[at].pattern.schedule_on(0).waits,
        starts[at][chosen[at]].schedule.waits,
      )
  }
}

spec fn start_like(turned: Pattern, starts: [Start]) -> Int {
  starts.find_where(start => same_beats(turned.schedule_on(0).waits, start.schedule.waits)) else 0
}

proof fn every_turn_has_a_start(pattern: Pattern, turned: Pattern, starts: [Start]) {
  require is_turn_of(turned.throws, pattern.throws), are_starts_of(starts, pattern)
  claim 0 <= start_like(turned, starts) < starts.size
  claim same_beats(turned.schedule_on(0).waits, starts[start_like(turned, starts)].schedule.waits)

  prove every digit in 0..pattern.throws.size {
    if turned.throws == pattern.throws[digit..] + pattern.throws[..digit] {
      any start in starts {
        same_beats(turned.schedule_on(0).waits, start.schedule.waits)
      }
    }
  } by {
    turning_moves_the_start(pattern, turned, digit)
  }
}

proof fn bridges_cost_no_less(
  entries: [Entry],
  bridges: [List<Height>],
  starts: [List<Start>],
  stops: [Costs],
  chosen: [Int],
  at: Int,
) {
  require are_joined(entries, bridges), begin_at(entries, starts, chosen), 0 <= at <= entries.size
  require are_stops_of(stops, starts), is_loop(stops), is_tour(stops, chosen)
  claim cost_from(stops, chosen, at) <= bridges[at..].sum(throws => throws.size)
  decreases entries.size - at

  if at < entries.size {
    spec next = next_in_loop(at, entries.size)
    bridges_cost_no_less(entries, bridges, starts, stops, chosen, at + 1)
    bridge.least_length_is_least(
      starts[at][chosen[at]].schedule,
      starts[next][chosen[next]].schedule,
      entries[at].pattern.schedule_on(0),
      entries[next].pattern.schedule_on(0),
      bridges[at],
    )
  }
}

proof fn shortest_bridges_cost_no_more(
  routine: Routine,
  starts: [List<Start>],
  stops: [Costs],
  chosen: [Int],
  at: Int,
) {
  require has_shortest_bridges(routine), begin_at(routine.entries, starts, chosen)
  require are_stops_of(stops, starts), is_loop(stops), is_tour(stops, chosen), 0 <= at <= stops.size
  claim routine.bridges[at..].sum(throws => throws.size) <= cost_from(stops, chosen, at)
  decreases stops.size - at

  if at < stops.size {
    spec next = next_in_loop(at, stops.size)
    shortest_bridges_cost_no_more(routine, starts, stops, chosen, at + 1)
    bridge.least_length_is_least(
      starts[at][chosen[at]].schedule,
      starts[next][chosen[next]].schedule,
      routine.entries[at].pattern.schedule_on(0),
      routine.entries[next].pattern.schedule_on(0),
      routine.bridges[at],
    )
  }
}

proof fn no_joining_is_cheaper(
  typed: [Entry],
  starts: [List<Start>],
  stops: [Costs],
  chosen: [Int],
  entries: [Entry],
  bridges: [List<Height>],
) {
  require starts.size == typed.size
  require every at in 0..typed.size { are_starts_of(starts[at], typed[at].pattern) }
  require are_stops_of(stops, starts),
    is_loop(stops),
    is_tour(stops, chosen),
    is_cheapest(stops, chosen)
  require are_turns_of(entries, typed), are_joined(entries, bridges)
  claim cost_from(stops, chosen, 0) <= bridges.sum(throws => throws.size)

  spec other = AnyTour {
    options: range_list(0, typed.size).map(at => start_like(entries[at].pattern, starts[at])),
  }

  prove every at in 0..typed.size {
    0 <= other.options[at] < starts[at].size
      and same_beats(
        entries[at].pattern.schedule_on(0).waits,
        starts[at][other.options[at]].schedule.waits,
      )
  } by {
    every_turn_has_a_start(typed[at].pattern, entries[at].pattern, starts[at])
  }

  bridges_cost_no_less(entries, bridges, starts, stops, other.options, 0)
}
