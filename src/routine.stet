// A routine goes round several patterns, with a bridge from each into the next.
part routine_lemmas

import ./bridge { leads }
import ./pattern {
  Pattern, are_waits_on, landing, never_collides, rounds_start_alike, waits_move_on,
}
import ./schedule { Height, after_throw }
import ./tour { next_in_loop }

// A pattern is repeated until it has lasted this long, so that the eye can pick it up.
const min_beats = 8
const min_rounds = 2

pub type Rounds = Int where 1 <= it <= 99

// A pattern, and how many times in a row it's juggled.
pub data Entry { pattern: Pattern, rounds: Rounds }

pub type Routine {
  pub readonly entries: List<Entry>,
  // The throws that follow each entry. The last bridge leads back to the first entry.
  pub readonly bridges: List<List<Height>>,
}
  claim @entries.size >= 2 and @bridges.size == @entries.size
  // Bridges are only between patterns with the same number of balls, and they do lead there.
  claim have_same_balls(@entries)
  claim are_joined(@entries, @bridges)

pub spec fn have_same_balls(entries: [Entry]) -> Bool {
  every at in 0..entries.size {
    entries[at].pattern.ball_count() == entries[0].pattern.ball_count()
  }
}

// Whether each bridge leads from the end of its entry into the start of the next.
pub spec fn are_joined(entries: [Entry], bridges: [List<Height>]) -> Bool {
  bridges.size == entries.size and every at in 0..entries.size {
    leads(
      entries[at].pattern.schedule_on(0).waits,
      bridges[at],
      entries[next_in_loop(at, entries.size)].pattern.schedule_on(0).waits,
    )
  }
}

// Whether each bridge is the one that's offered for its two patterns alone.
pub spec fn has_shortest_bridges(routine: Routine) -> Bool {
  every at in 0..routine.entries.size {
    bridge.shortest(
      routine.entries[at].pattern.schedule_on(0),
      routine.entries[next_in_loop(at, routine.entries.size)].pattern.schedule_on(0),
    ) == routine.bridges[at]
  }
}

pub data Section { throws: List<Height>, rounds: Size, is_bridge: Bool }

pub fn Section.beats(self) -> Int { @throws.size * @rounds }

// The throws, this many times over.
spec fn in_rounds(throws: [Int], rounds: Int) -> [Int] {
  claim result.size == throws.size * max(rounds, 0)

  if rounds <= 0 { [] } else { in_rounds(throws, rounds - 1) + throws }
}

// The throws of the sections, one after another.
spec fn played(sections: [Section]) -> [Int] {
  last = sections.last() else return []
  played(sections[..sections.size - 1]) + in_rounds(last.throws, last.rounds)
}

// The throws of the first `count` entries: each one's whole rounds, and then its bridge.
spec fn in_order(routine: Routine, count: Int) -> [Int] {
  if count <= 0 or count > routine.entries.size { return [] }

  entry = routine.entries[count - 1]
  in_order(routine, count - 1)
    + in_rounds(entry.pattern.throws, entry.rounds)
    + routine.bridges[count - 1]
}

// Joins the patterns exactly as they're given. Returns none if their numbers of balls differ.
pub fn Routine.through(entries: [Entry]) -> Routine? {
  require entries.size >= 2
  claim (result is not none) == have_same_balls(entries)
  claim if result is some(routine) { routine.entries == entries and has_shortest_bridges(routine) }

  var bridges = List<List<Height>>()
  for at, entry in entries {
    next = entries[(at + 1) % entries.size]
    bridges.push(try bridge.shortest(entry.pattern.schedule_on(0), next.pattern.schedule_on(0)))
  }

  Routine { entries, bridges }
}

// Returns none if the patterns have different numbers of balls.
pub fn Routine.between(first: Pattern, second: Pattern) -> Routine? {
  claim (result is not none) == (first.ball_count() == second.ball_count())
  claim if result is some(routine) {
    routine.entries.map(entry => entry.pattern) == [first, second]
      and routine.entries.all(entry => entry.rounds == usual_rounds(entry.pattern))
      and has_shortest_bridges(routine)
  }

  Routine.through([
    Entry { pattern: first, rounds: usual_rounds(first) },
    Entry { pattern: second, rounds: usual_rounds(second) },
  ])
}

// Returns the parts in order, without a bridge that needs no throws.
pub fn Routine.sections(self) -> List<Section> {
  claim played(result) == in_order(self, @entries.size)

  var sections = List<Section>()
  for at, entry in @entries {
    sections.push(repeated(entry))
    if not @bridges[at].is_empty() { sections.push(once(@bridges[at])) }
  }

  sections
}

// How often a pattern is repeated if she gives no count.
pub fn usual_rounds(pattern: Pattern) -> Rounds {
  // A routine repeats each pattern at least twice, and for at least 8 beats.
  claim result >= 2 and result * pattern.throws.size >= 8

  // It's no more often than that needs.
  claim result == 2 or (result - 1) * pattern.throws.size < 8

  max(min_rounds, min_beats.ceil_div(pattern.throws.size))
}

fn repeated(entry: Entry) -> Section {
  Section { throws: entry.pattern.throws, rounds: entry.rounds, is_bridge: false }
}

fn once(throws: [Height]) -> Section { Section { throws, rounds: 1, is_bridge: true } }

// The routine ends as it began, so it's one long pattern.
pub fn Routine.as_pattern(self) -> Pattern {
  claim result.throws == in_order(self, @entries.size)

  // Its throws never collide, so the panic below can't be reached.
  claim never panics

  sections = @sections()
  var throws = List<Height>()
  for at, section in sections {
    for round in 0..section.rounds {
      invariant throws == played(sections[..at]) + in_rounds(section.throws, round)

      throws.extend(section.throws)
    }
  }

  proof routine_never_collides(self, throws)
  Pattern.new(throws) catch _ { panic("a routine's bridges lead where they should") }
}

// Returns the positions of the bridges' throws in `as_pattern`.
pub fn Routine.bridge_positions(self) -> List<Int> {
  var positions = List<Int>(), start = 0
  for section in @sections() {
    if section.is_bridge {
      for at in start..start + section.beats() { positions.push(at) }
    }

    start += section.beats()
  }

  positions
}
