// Finds the cheapest way round a loop of stops, each of which has several options.
//
// Once the first stop's option is fixed, the cheapest way on from any other option doesn't depend
// on how that was reached. So for each first option, this works backward from the last stop.
part tour_lemmas

// What it costs to go from each option of a stop, by row, to each option of the next, by column.
pub type Costs = List<List<u8>>

// The position that follows this one, in a loop of this size.
pub spec fn next_in_loop(at: Int, size: Int) -> Int {
  if at + 1 == size { 0 } else { at + 1 }
}

// Whether every stop has an option, and a cost from each of its options to each of the next stop's.
pub spec fn is_loop(stops: [Costs]) -> Bool {
  stops.size > 0 and every at in 0..stops.size {
    stops[at].size > 0 and every option in 0..stops[at].size {
      stops[at][option].size == stops[next_in_loop(at, stops.size)].size
    }
  }
}

// Whether this has one option for each stop.
pub spec fn is_tour(stops: [Costs], tour: [Int]) -> Bool {
  tour.size == stops.size and every at in 0..stops.size { 0 <= tour[at] < stops[at].size }
}

// What a tour costs from this stop until it's back at the first.
pub spec fn cost_from(stops: [Costs], tour: [Int], at: Int) -> Int {
  require is_loop(stops), is_tour(stops, tour), 0 <= at <= stops.size
  decreases stops.size - at

  if at == stops.size { return 0 }
  stops[at][tour[at]][tour[next_in_loop(at, stops.size)]] + cost_from(stops, tour, at + 1)
}

pub spec data AnyTour { options: List<Int> }

pub spec fn is_cheapest(stops: [Costs], tour: [Int]) -> Bool {
  require is_loop(stops), is_tour(stops, tour)

  every other: AnyTour {
    if is_tour(stops, other.options) {
      cost_from(stops, tour, 0) <= cost_from(stops, other.options, 0)
    }
  }
}

data Tour { options: List<Size>, cost: Int }

// Returns the option to take at each stop. On a tie, the first stop gets the earliest that it can,
// then the second, and so on.
pub fn cheapest(stops: [Costs]) -> List<Size> {
  proved require is_loop(stops)
  claim is_tour(stops, result) and is_cheapest(stops, result)

  var best = cheapest_from(stops, 0)
  for home in 1..stops[0].size {
    invariant is_tour(stops, best.options) and best.cost == cost_from(stops, best.options, 0)
    invariant every other: AnyTour {
      if is_tour(stops, other.options) and other.options[0] < home {
        best.cost <= cost_from(stops, other.options, 0)
      }
    }

    tour = cheapest_from(stops, home)
    if tour.cost < best.cost { best = tour }
  }

  best.options
}

// Returns the cheapest tour that takes this option at the first stop.
fn cheapest_from(stops: [Costs], home: Size) -> Tour {
  proved require is_loop(stops) and home < stops[0].size
  claim is_tour(stops, result.options) and result.cost == cost_from(stops, result.options, 0)
  claim every other: AnyTour {
    if is_tour(stops, other.options) and other.options[0] == home {
      result.cost <= cost_from(stops, other.options, 0)
    }
  }

  least = least_costs(stops, home)
  var options: List<Size> = [home]
  for at in 0..stops.size - 1 {
    invariant options.size == at + 1 and options[0] == home
    invariant every stop in 0..at {
      least[stop][options[stop]]
        == stops[stop][options[stop]][options[stop + 1]] + least[stop + 1][options[stop + 1]]
    }

    step = best_step(stops[at][options[at]], least[at + 1])
    options.push(step.option)
  }

  proof best_steps_add_up(stops, least, home, options, 0)
  prove every other: AnyTour {
    if is_tour(stops, other.options) and other.options[0] == home {
      least[0][home] <= cost_from(stops, other.options, 0)
    }
  } by {
    none_is_cheaper(stops, least, home, other.options, 0)
  }

  Tour { options, cost: least[0][home] }
}

// Returns the least that it costs to go on from each option of each stop, and end at `home`.
fn least_costs(stops: [Costs], home: Size) -> List<List<Int>> {
  proved require is_loop(stops) and home < stops[0].size
  claim are_least_from(stops, result, home, 0)

  last = stops.size - 1
  var least = List.filled(stops.size, List<Int>())
  least[last] = stops[last].map(row => Int(row[home]))
  for at in reverse 0..last {
    least[at] = stops[at].map(row => best_step(row, least[at + 1]).total)
  }

  least
}

data Step { option: Size, total: Int }

// Returns the first option for which the step there and the rest of the way cost least together.
fn best_step(costs: [u8], rest: [Int]) -> Step {
  require 0 < costs.size == rest.size
  claim result.option < costs.size and result.total == costs[result.option] + rest[result.option]
  claim is_least(result.total, costs, rest)

  var best = Step { option: 0, total: costs[0] + rest[0] }
  for option in 1..costs.size {
    total = costs[option] + rest[option]
    if total < best.total { best = Step { option, total } }
  }

  best
}
