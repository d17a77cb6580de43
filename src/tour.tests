test "a cheap first step is passed over if it leads to dear ones" {
  expect cheapest([[[0, 1]], [[5], [1]]]) == [0, 1]
}

test "a tour has to end at the option where it began" {
  expect cheapest([[[0], [2]], [[3, 0]]]) == [1, 0]
}

test "on a tie, the first stop chooses before the second" {
  expect cheapest([[[1, 0], [0, 1]], [[0, 0], [0, 0]]]) == [0, 1]
}

// Returns every tour, in the order in which ties are settled.
fn all_tours(stops: [Costs]) -> List<List<Size>> {
  var tours: List<List<Size>> = [[]]
  for costs in stops {
    tours = tours.flat_map(tour => List.filled_by(costs.size, option => tour + [option]))
  }

  tours
}

fn total_of(stops: [Costs], tour: [Size]) -> Int {
  List.filled_by(stops.size, at => Int(stops[at][tour[at]][tour[(at + 1) % stops.size]])).sum()
}

type OptionCount = Int where 1 <= it <= 4
type OptionCounts = List<OptionCount> where 1 <= it.size <= 5

test "the tour is the first of the cheapest, when all are tried" (
  counts: OptionCounts,
  prices: [u8; 80],
) {
  // With only three prices, there are many ties.
  stops: List<Costs> = List.filled_by(counts.size, at => List.filled_by(counts[at], from => {
    List.filled_by(counts[(at + 1) % counts.size], to => prices[at * 16 + from * 4 + to] % 3)
  }))

  tours = all_tours(stops)
  least = tours.map(tour => total_of(stops, tour)).min()
  expect tours.first_where(tour => total_of(stops, tour) == least) == cheapest(stops)
}
