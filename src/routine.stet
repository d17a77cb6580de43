// A routine goes round two patterns, with a bridge from each into the other.
part routine_lemmas

import ./bridge { leads }
import ./pattern {
  Pattern, are_waits_on, landing, never_collides, rounds_start_alike, waits_move_on,
}
import ./schedule { Height, after_throw }

// A pattern is repeated until it has lasted this long, so that the eye can pick it up.
const min_beats = 8
const min_rounds = 2

pub type Routine {
  pub readonly first: Pattern,
  pub readonly there: List<Height>,
  pub readonly second: Pattern,
  pub readonly back: List<Height>,
}
  // Bridges are only between patterns with the same number of balls, and they do lead there.
  claim @first.ball_count() == @second.ball_count()
  claim leads(@first.schedule_on(0).waits, @there, @second.schedule_on(0).waits)
  claim leads(@second.schedule_on(0).waits, @back, @first.schedule_on(0).waits)

pub data Section { throws: List<Height>, rounds: Size, is_bridge: Bool }

pub fn Section.beats(self) -> Int { @throws.size * @rounds }

// The throws, this many times over.
spec fn in_rounds(throws: [Int], rounds: Int) -> [Int] {
  claim result.size == throws.size * max(rounds, 0)

  if rounds <= 0 { [] } else { in_rounds(throws, rounds - 1) + throws }
}

// The throws of the sections, one after another.
spec fn played(sections: [Section]) -> [Int] {
  last = sections.last() else return []
  played(sections[..sections.size - 1]) + in_rounds(last.throws, last.rounds)
}

// The first pattern, the bridge, the second pattern and the bridge back.
spec fn in_order(routine: Routine, first_rounds: Int, second_rounds: Int) -> [Int] {
  in_rounds(routine.first.throws, first_rounds)
    + routine.there
    + in_rounds(routine.second.throws, second_rounds)
    + routine.back
}

// Returns none if the patterns have different numbers of balls.
pub fn Routine.between(take first: Pattern, take second: Pattern) -> Routine? {
  claim (result is not none) == ((old first).ball_count() == (old second).ball_count())
  claim if result is some(routine) {
    routine.first == old first
      and routine.second == old second
      and bridge.shortest(routine.first.schedule_on(0), routine.second.schedule_on(0))
        == routine.there
      and bridge.shortest(routine.second.schedule_on(0), routine.first.schedule_on(0))
        == routine.back
  }

  there = try bridge.shortest(first.schedule_on(0), second.schedule_on(0))
  back = try bridge.shortest(second.schedule_on(0), first.schedule_on(0))
  Routine { first, there, second, back }
}

// Returns the parts in order, without a bridge that needs no throws.
pub fn Routine.sections(self) -> List<Section> {
  claim played(result) == in_order(self, rounds_of(@first), rounds_of(@second))

  parts = [repeated(@first), once(@there), repeated(@second), once(@back)]
  proof empty_sections_add_nothing(parts)
  prove played(parts) == in_order(self, rounds_of(@first), rounds_of(@second)) by {
    unfold played(parts) 5
  }

  parts.filter(part => part.beats() > 0)
}

fn rounds_of(pattern: Pattern) -> Size {
  // A routine repeats each pattern at least twice, and for at least 8 beats.
  claim result >= 2 and result * pattern.throws.size >= 8

  // It's no more often than that needs.
  claim result == 2 or (result - 1) * pattern.throws.size < 8

  max(min_rounds, min_beats.ceil_div(pattern.throws.size))
}

fn repeated(pattern: Pattern) -> Section {
  Section { throws: pattern.throws, rounds: rounds_of(pattern), is_bridge: false }
}

fn once(throws: [Height]) -> Section { Section { throws, rounds: 1, is_bridge: true } }

// The routine ends as it began, so it's one long pattern.
pub fn Routine.as_pattern(self) -> Pattern {
  claim result.throws == in_order(self, rounds_of(@first), rounds_of(@second))

  // Its throws never collide, so the panic below can't be reached.
  claim never panics

  sections = @sections()
  var throws = List<Height>()
  for at, section in sections {
    for round in 0..section.rounds {
      invariant throws == played(sections[..at]) + in_rounds(section.throws, round)

      throws.extend(section.throws)
    }
  }

  proof routine_never_collides(self, rounds_of(@first), rounds_of(@second), throws)
  Pattern.new(throws) catch _ { panic("a routine's bridges lead where they should") }
}

// Returns the positions of the bridges' throws in `as_pattern`.
pub fn Routine.bridge_positions(self) -> List<Int> {
  var positions = List<Int>(), start = 0
  for section in @sections() {
    if section.is_bridge {
      for at in start..start + section.beats() { positions.push(at) }
    }

    start += section.beats()
  }

  positions
}
