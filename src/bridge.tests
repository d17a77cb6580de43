import ./helpers { next_states }
import ./pattern { Pattern, digits }
import ./schedule { Wait }

fn between(from: Str, to: Str) -> Text? {
  digits(try shortest(Pattern.parse(from).schedule_on(0), Pattern.parse(to).schedule_on(0)))
}

test "the bridges that jugglers know" {
  expect between("3", "51") == "4" and between("51", "3") == "2"
  expect between("4", "71") == "56"
  expect between("5", "91") == "678"
}

expect between("3", "531") == ""
expect between("0", "0") == ""
expect between("3", "4") is none

fn distances_from(start: Int) -> Map<Int, Int> {
  var distances = Map.of_pairs([(start, 0)]), queue = Deque<Int>()
  queue.push_back(start)
  while queue.pop_front() is some(state) {
    for next in next_states(state) {
      if distances.has(next) { continue }
      distances[next] = distances[state] + 1
      queue.push_back(next)
    }
  }

  distances
}

fn schedule_of(state: Int) -> Schedule {
  var waits = List<Wait>()
  for wait in 0..9 {
    if (state & (1 << wait)) != 0 { waits.push(wait) }
  }

  Schedule.new(waits)
}

test "between any two schedules, the bridge is as short as a breadth-first search finds" {
  schedules = List.filled_by(512, state => schedule_of(state))
  for from in 0..512 {
    distances = distances_from(from)
    for goal in 0..512 {
      expect shortest(schedules[from], schedules[goal])?.size == distances.get(goal)
    }
  }
}

// Checks each throw against the rule in NOTES.md for choosing among the shortest bridges.
test "each throw is the lowest that goes straight to the goal, or else the lowest that's free" {
  schedules = List.filled_by(512, state => schedule_of(state))
  for from in schedules {
    for goal in schedules {
      throws = shortest(from, goal) else continue
      var now = copy from
      for at, height in throws {
        free = [0, 1, 2, 3, 4, 5, 6, 7, 8, 9].filter(each => now.is_free(each))
        straight = free.filter(each => goal.waits.any(wait => wait + throws.size == at + each))
        expect height == (straight.first() else free[0])
        now.throw(height)
      }
    }
  }
}
