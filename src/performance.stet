// A pattern as it's being juggled: the beat that it has reached, and the throws that were changed.
part performance_lemmas

import ./bridge { late_balls_fit, leads }
import ./pattern {
  Pattern, Problem, are_waits_on, ball_count_is_constant, is_booked, landing, never_collides,
  throw_is_free,
}
import ./routine { Routine }
import ./schedule { Ball, Height, Refusal, Schedule, Wait, after_throw, is_possible, max_height }

// Who chose a throw. After one of the player's, the toy plans a way back into the pattern.
pub type Source = pattern | bridge | player | way_back

pub data Throw { height: Height, source: Source }

// A throw with the ball that makes it. A 0 has no ball.
pub data Flight { beat: Int, height: Height, source: Source, ball: Ball? }

pub fn Flight.landing(self) -> Int { @beat + @height }

// A flight lasts until its ball is thrown again, so at any time each ball is on exactly one.
pub fn Flight.is_under_way(self, time: F64) -> Bool { F64(@beat) < time <= F64(@landing()) }

// Why the throws so far can't repeat as a pattern.
pub type RunProblem =
  | no_throws
  | not_a_pattern(Problem)
  | other_balls(needed: Size, held: Size)
  | other_beats

type Departures = Map<Int, Throw>

pub type Performance {
  pub readonly pattern: Pattern,
  // The beat whose throw is next. It starts at 0, with the pattern already in the air.
  pub readonly beat: Size = 0,
  pub readonly schedule: Schedule,
  // Which of the pattern's throws are bridges, if it's a routine.
  bridge_positions: List<Int> = [],
  // The throws that aren't the pattern's, by beat. With them, rewinding needs nothing else.
  departures: Departures = Map(),
  // Where the balls were just before each throw so far. Only the proofs keep this.
  history: ProofOnly<List<List<Wait>>> = proof_only([]),
}
  // The number of balls never changes.
  claim @schedule.ball_count() == @pattern.ball_count()
  claim every method { @schedule.waits.size == old @schedule.waits.size }
  claim every method except [keep] { @pattern == old @pattern }
  // The schedule has just the beats that the throws so far have booked.
  claim are_planned_waits(@schedule.waits, @pattern, @departures, @beat)
  // Every throw, whether it's made or planned, is free on its beat.
  claim is_all_free(@pattern, @departures)
  // The throws so far lead from each place in the history to the next.
  claim @history.size == @beat
  claim every beat, waits in @history {
    is_thrown(
      waits,
      planned_landing(@pattern, @departures, beat) - beat,
      @history.get(beat + 1) else @schedule.waits,
    )
  }

spec fn is_thrown(waits: [Int], height: Int, next: [Int]) -> Bool {
  is_possible(waits, height) and after_throw(waits, height) == next
}

// The beat on which a beat's throw lands.
spec fn planned_landing(pattern: Pattern, departures: Departures, beat: Int) -> Int {
  claim beat <= result <= beat + 9

  if departures.get(beat) is some(departure) {
    beat + departure.height
  } else {
    landing(pattern.throws, beat)
  }
}

// Whether a throw from before `beat` lands on `target`.
spec fn is_taken(pattern: Pattern, departures: Departures, beat: Int, target: Int) -> Bool {
  any earlier in beat - 9..beat { planned_landing(pattern, departures, earlier) == target }
}

// Whether these are the waits of the balls just before this beat's throw.
spec fn are_planned_waits(
  waits: [Int],
  pattern: Pattern,
  departures: Departures,
  beat: Int,
) -> Bool {
  (every wait in waits { 0 <= wait < 9 }) and every wait in 0..9 {
    waits.has(wait) == is_taken(pattern, departures, beat, beat + wait)
  }
}

// Whether a beat's throw lands where no earlier one does, and has a ball to throw unless it's a 0.
spec fn is_free_on(pattern: Pattern, departures: Departures, beat: Int) -> Bool {
  target = planned_landing(pattern, departures, beat)
  not is_taken(pattern, departures, beat, target)
    and (target == beat or is_taken(pattern, departures, beat, beat))
}

spec fn is_all_free(pattern: Pattern, departures: Departures) -> Bool {
  every beat: Int { is_free_on(pattern, departures, beat) }
}

spec fn have_same_throws(pattern: Pattern, a: Departures, b: Departures) -> Bool {
  every beat: Int {
    planned_landing(pattern, a, beat) == planned_landing(pattern, b, beat)
  }
}

// Whether these throws come next, and only the pattern's after them.
spec fn is_planned_next(performance: Performance, throws: [Int]) -> Bool {
  (every at, height in throws {
    performance.departures.get(performance.beat + at)?.height == height
  }) and every beat, _ in performance.departures { beat < performance.beat + throws.size }
}

pub fn Performance.new(take pattern: Pattern) -> Performance {
  claim result.pattern == old pattern and result.beat == 0 and result.departures.is_empty()

  proof pattern_is_a_plan(pattern, pattern.schedule_on(0).waits, 0)
  Performance { schedule: pattern.schedule_on(0), pattern }
}

pub fn Performance.of_routine(routine: Routine) -> Performance {
  claim result.pattern == routine.as_pattern() and result.beat == 0 and result.departures.is_empty()

  Performance {
    ..Performance.new(routine.as_pattern()),
    bridge_positions: routine.bridge_positions(),
  }
}

// Returns the throw that was made on a beat, or that's planned for it.
pub fn Performance.throw_on(self, beat: Int) -> Throw {
  claim beat + result.height == planned_landing(@pattern, @departures, beat)

  if @departures.get(beat) is some(departure) { return departure }

  is_bridge = @bridge_positions.has(beat.floor_mod(@pattern.throws.size))
  Throw { height: @pattern.height_on(beat), source: if is_bridge { :bridge } else { :pattern } }
}

// Whether the booked beats and the next throw are the pattern's, whoever chose that throw.
pub fn Performance.is_in_pattern(self) -> Bool {
  @schedule.waits.sorted() == @pattern.schedule_on(@beat).waits
    and @throw_on(@beat).height == @pattern.height_on(@beat)
}

pub fn Performance.step(edit self) {
  claim @schedule.waits == after_throw(old @schedule.waits, (old self).throw_on(old @beat).height)
  claim @history == old @history + [old @schedule.waits]
  claim identical(@departures, old @departures)

  proof waits_follow(@schedule.waits, @pattern, @departures, @beat)
  height = @throw_on(@beat).height
  @history = proof_only(@history + [@schedule.waits])
  @schedule.throw(height)
  @beat += 1
}

pub fn Performance.rewind(edit self) {
  require @beat > 0

  // Every ball is back where it was before the latest throw, and the later throws are kept.
  claim @history + [@schedule.waits] == old @history
  claim identical(@departures, old @departures)

  height = @throw_on(@beat - 1).height
  proof plan_can_go_back(@schedule.waits, @pattern, @departures, @beat - 1)
  @schedule.take_back(height)
  @beat -= 1
  @history = proof_only(@history[..@beat])
  proof plan_moves_back(@schedule.waits, @pattern, @departures, @beat)
}

// Throws a height of the player's choice. If it isn't the planned one, the later throws are
// forgotten.
pub fn Performance.throw(edit self, height: Height) {
  claim succeeds == is_possible(old @schedule.waits, height)
  claim if succeeds { @schedule.waits == after_throw(old @schedule.waits, height) }
  claim if succeeds { @history == old @history + [old @schedule.waits] }
  claim if fails { identical(self, old self) }

  // The planned height keeps every throw, and any other is followed by the way back.
  claim if succeeds {
    if height == (old self).throw_on(old @beat).height {
      have_same_throws(@pattern, old @departures, @departures)
    } else {
      is_planned_next(self, way_back(@schedule, @pattern, @beat))
    }
  }

  if @schedule.refusal(height) is some(refusal) { fail refusal }

  is_change = height != @throw_on(@beat).height
  @departures[@beat] = Throw { height, source: :player }
  @history = proof_only(@history + [@schedule.waits])
  @schedule.throw(height)
  @beat += 1
  if is_change {
    throws = way_back(@schedule, @pattern, @beat)
    replan(edit @departures, @beat, throws)
    proof changed_plan_is_free(
      old @schedule.waits,
      @pattern,
      old @departures,
      @departures,
      old @beat,
      height,
      throws,
      @pattern.schedule_on(@beat + throws.size).waits,
    )
  } else {
    proof same_throws_are_free(
      old @schedule.waits,
      @pattern,
      old @departures,
      @departures,
      old @beat,
    )
  }
}

// Forgets the departures from `now` on, and puts the way back in their place.
fn replan(edit departures: Departures, now: Size, throws: [Height]) {
  claim every beat: Int {
    departures.get(beat)
      == if beat < now {
        (old departures).get(beat)
      } else if beat < now + throws.size {
        some(Throw { height: throws[beat - now], source: :way_back })
      } else {
        none
      }
  }

  departures.retain((beat, _) => beat < now)
  for at, height in throws { departures[now + at] = Throw { height, source: :way_back } }
}

// Returns the fewest throws that rejoin the pattern in time, where it would have been anyway.
fn way_back(from: Schedule, pattern: Pattern, now: Size) -> List<Height> {
  proved require from.ball_count() == pattern.ball_count()
  claim result.size <= 9 and leads(from.waits, result, pattern.schedule_on(now + result.size).waits)
  claim every beats in 0..result.size {
    not late_balls_fit(from.waits, pattern.schedule_on(now + beats).waits, beats)
  }

  claim never panics except ["deep recursion"]

  var beats = 0
  while not bridge.can_reach(from, pattern.schedule_on(now + beats), beats) { beats += 1 }

  goal = pattern.schedule_on(now + beats)
  proof ball_count_is_constant(pattern, goal, now + beats)
  bridge.of_length(from, goal, beats)
}

pub proof fn no_way_back_is_shorter(from: Schedule, pattern: Pattern, now: Size, other: [Height]) {
  require from.ball_count() == pattern.ball_count()
  require leads(from.waits, other, pattern.schedule_on(now + other.size).waits)
  claim way_back(from, pattern, now).size <= other.size

  bridge.late_balls_stay(from.waits, other, pattern.schedule_on(now + other.size).waits)
}

// The throws that have been made, from the first beat on.
spec fn run_of(performance: Performance) -> [Int] {
  range_list(0, performance.beat)
    .map(beat => planned_landing(performance.pattern, performance.departures, beat) - beat)
}

// Makes the throws so far the pattern, and forgets the later ones. No ball moves, so she has to be
// in that pattern already, with no need for a bridge into it.
pub fn Performance.keep(edit self) {
  spec run = run_of(old self)
  claim succeeds
    == (run.size > 0 and never_collides(run) and are_waits_on(old @schedule.waits, run, run.size))
  claim if fails { identical(self, old self) }

  // The pattern has the throws that were made, on their beats, and no other throws are planned.
  claim if succeeds { @pattern.throws == run }
  claim if succeeds {
    every beat: Int {
      @throw_on(beat) == Throw { height: @pattern.height_on(beat), source: :pattern }
    }
  }

  // No ball moves, on this beat or on any that she rewinds to.
  claim @beat == old @beat and @schedule.waits == old @schedule.waits and @history == old @history

  if @beat == 0 { fail RunProblem.no_throws }

  throws = List.filled_by(@beat, beat => @throw_on(beat).height)
  kept = Pattern.new(throws) catch problem { fail RunProblem.not_a_pattern(problem) }
  goal = kept.schedule_on(@beat)
  proof ball_count_is_constant(kept, goal, @beat)
  prove kept.throws == run

  // If she has the pattern's beats booked, neither of the failures below can happen.
  prove if are_waits_on(@schedule.waits, kept.throws, @beat) {
    @schedule.ball_count() == kept.ball_count() and late_balls_fit(@schedule.waits, goal.waits, 0)
  }

  way_in = bridge.shortest(@schedule, goal)
    else fail RunProblem.other_balls(goal.ball_count(), @schedule.ball_count())
  if not way_in.is_empty() { fail RunProblem.other_beats }

  proof pattern_is_a_plan(kept, @schedule.waits, @beat)
  @pattern = kept
  @bridge_positions = []
  @departures = Map()
}

// Returns the flights of the last `before` beats, and then those of the next `after`.
pub fn Performance.flights(self, before: Size, after: Size) -> List<Flight> {
  var schedule = @schedule, flights = List<Flight>()
  for beat in reverse @beat - before..@beat {
    proof plan_can_go_back(schedule.waits, @pattern, @departures, beat)
    schedule.take_back(@throw_on(beat).height)
    proof plan_moves_back(schedule.waits, @pattern, @departures, beat)
  }

  for beat in @beat - before..@beat + after {
    proof waits_follow(schedule.waits, @pattern, @departures, beat)
    Throw { height, source } = @throw_on(beat)
    flights.push(Flight { beat, height, source, ball: schedule.ball_at(0) })
    schedule.throw(height)
  }

  flights
}
