// A routine goes round two patterns, with a bridge from each into the other.
import ./bridge { leads }
import ./pattern { Pattern }
import ./schedule { Height }

// A pattern is repeated until it has lasted this long, so that the eye can pick it up.
const min_beats = 8
const min_rounds = 2

pub type Routine {
  pub readonly first: Pattern,
  pub readonly there: List<Height>,
  pub readonly second: Pattern,
  pub readonly back: List<Height>,
}
  // Bridges are only between patterns with the same number of balls, and they do lead there.
  claim @first.ball_count() == @second.ball_count()
  claim leads(@first.schedule_on(0).waits, @there, @second.schedule_on(0).waits)
  claim leads(@second.schedule_on(0).waits, @back, @first.schedule_on(0).waits)

pub data Section { throws: List<Height>, rounds: Size, is_bridge: Bool }

pub fn Section.beats(self) -> Int { @throws.size * @rounds }

// Returns none if the patterns have different numbers of balls.
pub fn Routine.between(take first: Pattern, take second: Pattern) -> Routine? {
  claim (result is not none) == ((old first).ball_count() == (old second).ball_count())
  claim if result is some(routine) {
    routine.first == old first
      and routine.second == old second
      and bridge.shortest(routine.first.schedule_on(0), routine.second.schedule_on(0))
        == routine.there
      and bridge.shortest(routine.second.schedule_on(0), routine.first.schedule_on(0))
        == routine.back
  }

  there = try bridge.shortest(first.schedule_on(0), second.schedule_on(0))
  back = try bridge.shortest(second.schedule_on(0), first.schedule_on(0))
  Routine { first, there, second, back }
}

// Returns the parts in order, without a bridge that needs no throws.
pub fn Routine.sections(self) -> List<Section> {
  [repeated(@first), once(@there), repeated(@second), once(@back)].filter(part => part.beats() > 0)
}

fn repeated(pattern: Pattern) -> Section {
  rounds = max(min_rounds, min_beats.ceil_div(pattern.throws.size))
  Section { throws: pattern.throws, rounds, is_bridge: false }
}

fn once(throws: [Height]) -> Section { Section { throws, rounds: 1, is_bridge: true } }

// The routine ends as it began, so it's one long pattern.
pub fn Routine.as_pattern(self) -> Pattern {
  var throws = List<Height>()
  for section in @sections() {
    for _ in 0..section.rounds { throws.extend(section.throws) }
  }

  Pattern.new(throws) catch _ { panic("a routine's bridges lead where they should") }
}

// Returns the positions of the bridges' throws in `as_pattern`.
pub fn Routine.bridge_positions(self) -> List<Int> {
  var positions = List<Int>(), start = 0
  for section in @sections() {
    if section.is_bridge {
      for at in start..start + section.beats() { positions.push(at) }
    }

    start += section.beats()
  }

  positions
}
