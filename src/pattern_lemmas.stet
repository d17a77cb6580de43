// Why a pattern whose first round has no collision can be juggled forever.
part of pattern

proof fn throw_is_possible(waits: [Int], throws: [Int], beat: Int) {
  require throws.size > 0, never_collides(throws), every height in throws { 0 <= height <= 9 }
  require are_waits_on(waits, throws, beat)
  claim is_possible(waits, landing(throws, beat) - beat)

  every_beat_is_landed_on(throws, beat)
  spec height = landing(throws, beat) - beat
  prove every earlier in beat - 9..beat { landing(throws, earlier) != beat + height } by {
    no_two_land_together(throws, earlier, beat)
  }
}

spec fn landing_in_round(throws: [Int], beat: Int) -> Int {
  if throws.size == 0 { 0 } else { landing(throws, beat).floor_mod(throws.size) }
}

// A round's throws land on different beats of the round, and there are as many throws as beats. So
// a ball arrives for each beat that needs one.
proof fn every_beat_is_landed_on(throws: [Int], beat: Int) {
  require throws.size > 0, never_collides(throws), every height in throws { 0 <= height <= 9 }
  claim any earlier in beat - 9..=beat { landing(throws, earlier) == beat }

  spec size = throws.size
  prove every a in 0..size, b in 0..size {
    if a != b { landing_in_round(throws, a) != landing_in_round(throws, b) }
  } by {
    no_two_land_together(
      throws,
      a - landing(throws, a).floor_div(size) * size,
      b - landing(throws, b).floor_div(size) * size,
    )
  }

  pigeonhole_in_range(range_list(0, size), at => landing_in_round(throws, at), 0, size)
  spec source = range_list(0, size)
      .find_where(at => landing_in_round(throws, at) == beat.floor_mod(size))
    else 0
  rounds_repeat(throws, source, beat.floor_div(size) - landing(throws, source).floor_div(size))
}

proof fn no_two_land_together(throws: [Int], a: Int, b: Int) {
  require throws.size > 0, never_collides(throws), every height in throws { 0 <= height <= 9 }
  claim if a != b { landing(throws, a) != landing(throws, b) }

  spec rounds = -min(a, b).floor_div(throws.size)
  rounds_repeat(throws, a, rounds)
  rounds_repeat(throws, b, rounds)
}

proof fn rounds_repeat(throws: [Int], beat: Int, rounds: Int) {
  require throws.size > 0
  claim landing(throws, beat + rounds * throws.size) == landing(throws, beat) + rounds * throws.size
}

pub proof fn waits_move_on(pattern: Pattern, waits: [Int], beat: Int) {
  require are_waits_on(waits, pattern.throws, beat)
  claim is_possible(waits, landing(pattern.throws, beat) - beat)
  claim are_waits_on(
    after_throw(waits, landing(pattern.throws, beat) - beat),
    pattern.throws,
    beat + 1,
  )

  throw_is_possible(waits, pattern.throws, beat)
  spec height = landing(pattern.throws, beat) - beat
  prove every wait in 0..9 {
    after_throw(waits, height).has(wait) == (height == wait + 1 or waits.has(wait + 1))
  }
}

pub proof fn rounds_start_alike(pattern: Pattern, waits: [Int]) {
  require are_waits_on(waits, pattern.throws, 0)
  claim are_waits_on(waits, pattern.throws, pattern.throws.size)

  spec size = pattern.throws.size
  prove every beat in -9..0 {
    landing(pattern.throws, beat + size) == landing(pattern.throws, beat) + size
  }
}

// The balls on any two beats are as many, since each throw between them keeps their number.
proof fn balls_are_as_many(
  pattern: Pattern,
  waits: [Int],
  beat: Int,
  later_waits: [Int],
  later: Int,
) {
  require beat <= later, waits.all_distinct(wait => wait), later_waits.all_distinct(wait => wait)
  require are_waits_on(waits, pattern.throws, beat),
    are_waits_on(later_waits, pattern.throws, later)
  claim waits.size == later_waits.size
  decreases later - beat

  if beat < later {
    waits_move_on(pattern, waits, beat)
    spec next = after_throw(waits, landing(pattern.throws, beat) - beat)
    balls_are_as_many(pattern, next, beat + 1, later_waits, later)
  } else {
    pigeonhole(waits, wait => wait, later_waits)
    pigeonhole(later_waits, wait => wait, waits)
  }
}

pub proof fn throw_is_free(pattern: Pattern, beat: Int) {
  claim not is_booked(pattern.throws, beat, landing(pattern.throws, beat))
  claim landing(pattern.throws, beat) == beat or is_booked(pattern.throws, beat, beat)

  every_beat_is_landed_on(pattern.throws, beat)
  prove every earlier in beat - 9..beat {
    landing(pattern.throws, earlier) != landing(pattern.throws, beat)
  } by {
    no_two_land_together(pattern.throws, earlier, beat)
  }
}

// Starting on another digit only changes how the beats are numbered.
proof fn turned_landing(throws: [Int], digit: Int, beat: Int) {
  require 0 <= digit < throws.size
  claim landing(throws[digit..] + throws[..digit], beat) == landing(throws, beat + digit) - digit
}

proof fn turned_never_collides(pattern: Pattern, digit: Int) {
  require 0 <= digit < pattern.throws.size

  spec turned = pattern.throws[digit..] + pattern.throws[..digit]
  claim never_collides(turned)

  prove every first in 0..turned.size, second in first + 1..first + 10 {
    landing(turned, first) != landing(turned, second)
  } by {
    turned_landing(pattern.throws, digit, first)
    no_two_land_together(pattern.throws, first + digit, second + digit)
  }
}

pub proof fn turning_moves_the_start(pattern: Pattern, turned: Pattern, digit: Size) {
  require digit < pattern.throws.size
  require turned.throws == pattern.throws[digit..] + pattern.throws[..digit]
  claim same_beats(turned.schedule_on(0).waits, pattern.schedule_on(digit).waits)

  prove every beat in -9..0 {
    landing(turned.throws, beat) == landing(pattern.throws, beat + digit) - digit
  } by {
    // The throws that are in the air at its start are those that came just before that digit.
    turned_landing(pattern.throws, digit, beat)
  }

  prove every wait in 0..9 {
    is_booked(turned.throws, 0, wait) == is_booked(pattern.throws, digit, digit + wait)
  }
}
