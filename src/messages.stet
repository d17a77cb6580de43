// All that the message at the foot of the screen can say, and in which color.
import ./app { App }
import ./layout { Message }
import ./notation { Mistake }
import ./palette { alarm, ball_name, good, plain }
import ./pattern { Collision, Pattern, Problem, digits, height_on, start_of_earliest }
import ./performance { Performance, RunProblem }
import ./routine { Routine }
import ./schedule { Height, Refusal }

pub fn balls(count: Size) -> Text { count.with_noun("ball", "balls") }

fn note(take text: Text) -> Message { Message { text, style: plain } }
fn approval(take text: Text) -> Message { Message { text, style: good } }
fn objection(take text: Text) -> Message { Message { text, style: alarm } }

// The message while she juggles.
pub fn status(app: App) -> Message {
  match app.refused {
    some(:throw(height, refusal)) => objection(explain_refusal(height, refusal))
    some(:keep(problem)) => objection(explain_run_problem(problem))
    none if app.is_playing => note("Playing at {app.beats_per_minute()} beats a minute.")
    none => note(describe_next_throw(app.performance))
  }
}

fn describe_next_throw(performance: Performance) -> Text {
  beat = performance.beat
  next = performance.throw_on(beat)
  ball = performance.schedule.ball_at(0)
    else return "Beat {beat + 1}: no ball lands, so the hand rests with a 0."

  why = match next.source {
    :pattern => ""
    :bridge => ", as part of a bridge"
    :player => ", as you chose"
    :way_back => ", to rejoin the pattern"
  }

  "Beat {beat + 1}: {ball_name(ball)} goes to beat {beat + next.height + 1} with "
    + "{a_throw(next.height)}{why}."
}

fn a_throw(height: Height) -> Text {
  if height == 8 { "an 8" } else { "a {height}" }
}

fn explain_refusal(height: Height, refusal: Refusal) -> Text {
  match refusal {
    :empty_hand => "No ball lands on this beat, so the only throw is 0."
    :must_throw => "A 0 is for an empty hand, and this one holds a ball."
    :taken(ball) => "That {height} would land on the same beat as ball {ball_name(ball)}."
  }
}

fn explain_run_problem(problem: RunProblem) -> Text {
  match problem {
    :no_throws => "Make a throw first."
    // The strip doesn't show a run's later rounds, so this only supposes them.
    :not_a_pattern(:collides(throws, collisions)) =>
      "This run can't repeat. If it started again on beat {throws.size + 1}, "
        + "{name_earliest(throws, collisions, :would)}."
    :not_a_pattern(:empty | :not_a_digit(_)) => panic("a run is one or more throws")
    :other_balls(needed, held) =>
      "This run can't repeat: it needs {balls(needed)}, and you have {held}."
    :other_beats => "This run can't repeat: the beats ahead aren't booked as they were on beat 1."
  }
}

pub fn for_pattern(pattern: Pattern) -> Message {
  approval("That works, with {balls(pattern.ball_count())}.")
}

// The prefix says where the digits are, if the form has room for more than one pattern.
pub fn for_problem(prefix: Str, problem: Problem) -> Message {
  match problem {
    :empty => note("{prefix}Type some digits.")
    :not_a_digit(char) => objection("{prefix}“{char}” isn't a digit.")
    :collides(throws, collisions) =>
      objection("{prefix}Collision: {name_earliest(throws, collisions, :does)}.")
  }
}

pub fn for_bridges(there: [Height], back: [Height]) -> Message {
  approval("Bridge there: {name_bridge(there)}. Bridge back: {name_bridge(back)}.")
}

fn name_bridge(throws: [Height]) -> Text {
  if throws.is_empty() { "none needed" } else { digits(throws) }
}

pub fn for_no_bridge(first: Pattern, second: Pattern) -> Message {
  objection(
    "No bridge: the first has {balls(first.ball_count())}, "
      + "and the second has {balls(second.ball_count())}."
  )
}

// None of these counts can be 1, since a loop that needs a bridge needs another to get back.
pub fn for_routine(routine: Routine) -> Message {
  throws = routine.bridges.sum(bridge => bridge.size)
  beats = routine.sections().sum(section => section.beats())
  approval("{routine.entries.size} patterns, {throws} bridge throws, {beats} beats.")
}

pub fn for_mistake(mistake: Mistake) -> Message {
  match mistake {
    :bad_pattern(at, problem) => for_problem("Pattern {at + 1}: ", problem)
    :space_in_count(at) =>
      objection("Pattern {at + 1}: A count can't have a space in it. Is a comma missing?")
    :bad_count(at) => objection("Pattern {at + 1}: The count must be from 1 to 99.")
    :alone => note("Add a comma and another pattern.")
    :other_balls(at, count, first_count) => objection(
      "No bridge: pattern 1 has {balls(first_count)}, and pattern {at + 1} has {balls(count)}."
    )
  }
}

// Whether the words say what does happen, or what would.
type Mood = does | would

// Names every throw that lands in the earliest collision.
fn name_earliest(throws: [Height], collisions: [Collision], mood: Mood) -> Text {
  first = start_of_earliest(throws, collisions)
  landing = first + height_on(throws, first)
  beats = [first] + collisions.filter(each => each.first == first).map(each => each.second)
  names = beats
    .filter(beat => beat != landing)
    .map(beat => "the {height_on(throws, beat)} on beat {beat + 1}")

  on_a_rest = if beats.has(landing) { ", where the 0 needs an empty hand" } else { "" }
  "{join_with_and(names)} {verb(mood, names.size)} on beat {landing + 1}{on_a_rest}"
}

table verb(mood: Mood, throw_count: Size) -> Str {
  :does  | 1 => "lands"
  :does  | 2 => "both land"
  :does  | _ => "all land"
  :would | 1 => "would land"
  :would | 2 => "would both land"
  :would | _ => "would all land"
}

fn join_with_and(items: [Text]) -> Text {
  last = items.size - 1
  if last == 0 { items[0] } else { "{items[..last].join(", ")} and {items[last]}" }
}
