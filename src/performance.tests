import ./helpers { Choice, Move, after_moves, next_states, performing, samples }
import ./pattern { digits }

fn next_throws(performance: Performance, count: Size) -> Text {
  digits(performance.flights(0, count).map(flight => flight.height))
}

test "the balls of a cascade take turns" {
  expect performing("3").flights(1, 4).map(flight => flight.ball else 9) == [2, 0, 1, 2, 0]
}

test "after a changed throw, the pattern is rejoined in time" {
  var performance = performing("531")
  performance.throw(3)
  expect next_throws(performance, 8) == "33531531"
}

test "rewinding keeps the later throws, until one is changed" {
  var performance = performing("3")
  for height in [4, 4, 1] { performance.throw(height) }
  for _ in 0..3 { performance.rewind() }
  expect next_throws(performance, 5) == "44133"

  performance.throw(4)
  expect next_throws(performance, 4) == "4133"

  performance.throw(2)
  expect next_throws(performance, 3) == "333"
}

// The model keeps the beat on which each ball lands, for every beat so far.
test "any moves agree with a plain history of landings" (choice: Choice, moves: List<Move>) {
  var performance = performing(samples[choice])
  var history: List<List<Int>> = [performance.schedule.waits.map(wait => Int(wait))]
  for move in moves {
    beat = history.size - 1
    landings = copy history[beat]
    height = match move {
      :rewind => {
        if beat > 0 {
          performance.rewind()
          _ = history.pop()
        }

        none
      }
      :step => {
        planned = performance.throw_on(beat).height
        performance.step()
        some(planned)
      }
      :throw(chosen) => {
        _ = performance.throw(chosen) catch _ {}
        is_free = if landings.has(beat) { not landings.has(beat + chosen) } else { chosen == 0 }
        if is_free { some(chosen) } else { none }
      }
    }

    if height is some(thrown) {
      history.push(landings.map(landing => if landing == beat { beat + thrown } else { landing }))
    }

    expect performance.beat == history.size - 1
    expect performance.schedule.waits.map(wait => performance.beat + wait)
      == history[history.size - 1]

    // Whatever is planned can be juggled, and ends in the pattern.
    expect performance.flights(9, moves.size + 20).last()?.source == :pattern
  }
}

// The model's state of a pattern that has been juggled without a change.
fn state_on(throws: [Height], beat: Int) -> Int {
  var state = 0
  for earlier in beat - 9..beat {
    wait = earlier + throws[earlier.floor_mod(throws.size)] - beat
    if wait >= 0 { state |= 1 << wait }
  }

  state
}

// Tries every throw on every beat, until some way has rejoined the pattern.
fn fewest_throws_back(performance: Performance) -> Int {
  var states = Set.of([performance.schedule.waits.sum(wait => 1 << wait)]), count = 0
  while not states.has(state_on(performance.pattern.throws, performance.beat + count)) {
    states = Set.of(states.keys().flat_map(state => next_states(state)))
    count += 1
  }

  count
}

// Checks the plan after each throw that she could change now, and returns the ways' lengths.
fn check_ways_back(performance: Performance) -> List<Int> {
  var lengths = List<Int>()
  for height in 0..=9 {
    if height == performance.throw_on(performance.beat).height { continue }

    var changed = copy performance
    changed.throw(height) catch _ { continue }
    fewest = fewest_throws_back(changed)
    for at, flight in changed.flights(0, 30) {
      expect flight.source == if at < fewest { :way_back } else { :pattern }
      if at >= fewest {
        expect flight.height == changed.pattern.height_on(flight.beat)
      }
    }

    lengths.push(fewest)
  }

  lengths
}

test "the way back is as short as a search finds, after any moves" (
  choice: Choice,
  moves: List<Move>,
) {
  _ = check_ways_back(after_moves(choice, moves))
}

test "the way back is as short as a search finds, at every length that it can have" {
  var lengths = Set<Int>()
  for choice in 0..samples.size {
    for first in 0..=9 {
      // Undoing a change is the only way to need no throws at all.
      lengths.extend(check_ways_back(after_moves(choice, [:throw(first), :rewind])))
      for second in 0..=9 {
        lengths.extend(check_ways_back(after_moves(choice, [:throw(first), :throw(second)])))
      }
    }
  }

  expect lengths.keys().sorted() == [0, 1, 2, 3, 4, 5, 6, 7, 8, 9]
}

fn after_throws(pattern: Str, throws: [Height]) -> Performance {
  var performance = performing(pattern)
  for height in throws { performance.throw(height) }
  performance
}

test "a kept run repeats, in place of the throws that were rewound" {
  var performance = after_throws("3", [4, 4, 1, 5, 3, 1])
  for _ in 0..3 { performance.rewind() }
  performance.keep()
  expect performance.beat == 3 and next_throws(performance, 9) == "441441441"
}

test "a run that can't repeat from where the balls are is refused with the reason" {
  expect after_throws("3", []).keep() fails :no_throws
  expect after_throws("3", [5, 3]).keep() fails :other_balls(4, 3)
  expect after_throws("3", [3, 4]).keep() fails :not_a_pattern(:collides(_, _))

  // 3 has three balls too, but it needs one on the next beat, where 15 has left none.
  expect after_throws("15", [3]).keep() fails :other_beats
}

// The model tries it: a run can be kept if she could go on throwing it, over and over. Ten more
// rounds outlast any ball that's in the air.
fn can_repeat(performance: Performance, run: [Height]) -> Bool {
  var tried = copy performance
  for _ in 0..10 {
    for height in run {
      tried.throw(height) catch _ { return false }
    }
  }

  not run.is_empty()
}

// Tries to keep the run, which is the throws that were made, and returns whether it was kept.
fn check_keep(performance: Performance, run: [Height]) -> Bool {
  var kept = copy performance, before = copy performance
  kept.keep() catch _ {
    expect not can_repeat(performance, run)
    expect kept.flights(run.size, 40) == performance.flights(run.size, 40)
    return false
  }

  expect can_repeat(performance, run) and kept.pattern.throws == run
  expect kept.beat == before.beat and kept.schedule == before.schedule
  expect kept.flights(run.size, 2 * run.size + 10).all(flight => flight.source is :pattern)
  expect next_throws(kept, 2 * run.size) == digits(run).repeat(2)

  while kept.beat > 0 {
    kept.rewind()
    before.rewind()
    expect kept.schedule == before.schedule
  }

  // It's booked as on beat 1, as the message for a refusal says that it has to be.
  expect performance.schedule.waits.sorted() == before.schedule.waits.sorted()
  true
}

test "a run of up to three throws is kept exactly when she could go on repeating it" {
  pattern = samples[each(0..samples.size)]
  var runs: List<List<Height>> = [[]], kept_count = 0
  while runs.pop() is some(run) {
    performance = after_throws(pattern, run)
    if check_keep(performance, run) { kept_count += 1 }
    for height in 0..=9 {
      if run.size < 3 and performance.schedule.is_free(height) { runs.push(run + [height]) }
    }
  }

  expect kept_count > 0 or pattern.size > 3
}

type Moves = List<Move> where it.size <= 30

test "she can try to keep her run again and again, after any moves" (
  choice: Choice,
  rounds: [Moves; 3],
) {
  var performance = performing(samples[choice]), run = List<Height>()
  for moves in rounds {
    for move in moves {
      match move {
        :step => {
          run.push(performance.throw_on(performance.beat).height)
          performance.step()
        }
        :rewind => if run.pop() is not none { performance.rewind() }
        :throw(height) => {
          performance.throw(height) catch _ { continue }
          run.push(height)
        }
      }
    }

    _ = check_keep(performance, run)

    // Following the plan to the end of a round gives a run that can be kept.
    while run.is_empty()
        or run.size % performance.pattern.throws.size != 0
        or not performance.is_in_pattern() {
      run.push(performance.throw_on(performance.beat).height)
      performance.step()
    }

    expect check_keep(performance, run)
    performance.keep()
  }
}
