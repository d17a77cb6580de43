import ./helpers { Choice, Move, performing, samples }
import ./pattern { digits }

fn next_throws(performance: Performance, count: Size) -> Text {
  digits(performance.flights(0, count).map(flight => flight.height))
}

test "the balls of a cascade take turns" {
  expect performing("3").flights(1, 4).map(flight => flight.ball else 9) == [2, 0, 1, 2, 0]
}

test "after a changed throw, the pattern is rejoined in time" {
  var performance = performing("531")
  performance.throw(3)
  expect next_throws(performance, 8) == "33531531"
}

test "rewinding keeps the later throws, until one is changed" {
  var performance = performing("3")
  for height in [4, 4, 1] { performance.throw(height) }
  for _ in 0..3 { performance.rewind() }
  expect next_throws(performance, 5) == "44133"

  performance.throw(4)
  expect next_throws(performance, 4) == "4133"

  performance.throw(2)
  expect next_throws(performance, 3) == "333"
}

// The model keeps the beat on which each ball lands, for every beat so far.
test "any moves agree with a plain history of landings" (choice: Choice, moves: List<Move>) {
  var performance = performing(samples[choice])
  var history: List<List<Int>> = [performance.schedule.waits.map(wait => Int(wait))]
  for move in moves {
    beat = history.size - 1
    landings = copy history[beat]
    height = match move {
      :rewind => {
        if beat > 0 {
          performance.rewind()
          _ = history.pop()
        }

        none
      }
      :step => {
        planned = performance.throw_on(beat).height
        performance.step()
        some(planned)
      }
      :throw(chosen) => {
        _ = performance.throw(chosen) catch _ {}
        is_free = if landings.has(beat) { not landings.has(beat + chosen) } else { chosen == 0 }
        if is_free { some(chosen) } else { none }
      }
    }

    if height is some(thrown) {
      history.push(landings.map(landing => if landing == beat { beat + thrown } else { landing }))
    }

    expect performance.beat == history.size - 1
    expect performance.schedule.waits.map(wait => performance.beat + wait)
      == history[history.size - 1]

    // Whatever is planned can be juggled, and ends in the pattern.
    expect performance.flights(9, moves.size + 20).last()?.source == :pattern
  }
}
