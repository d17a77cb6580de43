// Why no tour costs less than the one that takes the best step from each stop.
part of tour

// Whether this is the least that a step and the rest of the way from there can cost.
spec fn is_least(total: Int, costs: [u8], rest: [Int]) -> Bool {
  costs.size == rest.size
    and (every option in 0..costs.size { total <= costs[option] + rest[option] })
    and any option in 0..costs.size { total == costs[option] + rest[option] }
}

// Whether these are the least costs of getting to `home`, for the stops from `first` on.
spec fn are_least_from(stops: [Costs], least: [List<Int>], home: Int, first: Int) -> Bool {
  require is_loop(stops), 0 <= home < stops[0].size, 0 <= first < stops.size

  last = stops.size - 1
  least.size == stops.size
    and (every at in first..stops.size { least[at].size == stops[at].size })
    and (every option in 0..stops[last].size { least[last][option] == stops[last][option][home] })
    and every at in first..last, option in 0..stops[at].size {
      is_least(least[at][option], stops[at][option], least[at + 1])
    }
}

proof fn none_is_cheaper(stops: [Costs], least: [List<Int>], home: Int, tour: [Int], at: Int) {
  require is_loop(stops), is_tour(stops, tour), tour[0] == home, 0 <= at < stops.size
  require are_least_from(stops, least, home, 0)
  claim least[at][tour[at]] <= cost_from(stops, tour, at)
  decreases stops.size - at

  if at + 1 < stops.size { none_is_cheaper(stops, least, home, tour, at + 1) }
}

proof fn best_steps_add_up(stops: [Costs], least: [List<Int>], home: Int, tour: [Int], at: Int) {
  require is_loop(stops), is_tour(stops, tour), tour[0] == home, 0 <= at < stops.size
  require are_least_from(stops, least, home, 0)
  require every stop in 0..stops.size - 1 {
    least[stop][tour[stop]]
      == stops[stop][tour[stop]][tour[stop + 1]] + least[stop + 1][tour[stop + 1]]
  }

  claim least[at][tour[at]] == cost_from(stops, tour, at)
  decreases stops.size - at

  if at + 1 < stops.size { best_steps_add_up(stops, least, home, tour, at + 1) }
}
