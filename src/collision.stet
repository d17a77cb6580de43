// Shows why digits aren't a pattern, in words and in a picture of the throws that collide.
import extra/tui { Frame, Style }
import ./arcs
import ./axis { Axis }
import ./palette { alarm, muted }
import ./pattern { Collision, Problem, height_on }
import ./plot { Plot }
import ./schedule { Height, max_height }

const max_beat_width = 4

// Enough for the highest throw, its landing and the beat before it.
const min_beat_count = max_height + 2

pub const row_titles = ["lands", "throw", " beat"]
const titles_width = 6

// Whether the words say what does happen, or what would.
type Mood = does | would

pub fn explain(problem: Problem) -> Text {
  match problem {
    :empty => "Type some digits."
    :not_a_digit(char) => "“{char}” isn't a digit."
    :collides(throws, collisions) => "Collision: {name_earliest(throws, collisions, :does)}."
  }
}

// The strip doesn't show a run's later rounds, so this only supposes them.
pub fn explain_run(throws: [Height], collisions: [Collision]) -> Text {
  "If it started again on beat {throws.size + 1}, {name_earliest(throws, collisions, :would)}."
}

// Returns the beat of the first throw into the collision that happens soonest.
fn start_of_earliest(throws: [Height], collisions: [Collision]) -> Int {
  earliest = collisions.min_by(each => (each.first + height_on(throws, each.first), each.first))
    else panic("digits that collide come with a collision")
  earliest.first
}

// Names every throw that lands in the earliest collision.
fn name_earliest(throws: [Height], collisions: [Collision], mood: Mood) -> Text {
  first = start_of_earliest(throws, collisions)
  landing = first + height_on(throws, first)
  beats = [first] + collisions.filter(each => each.first == first).map(each => each.second)
  names = beats
    .filter(beat => beat != landing)
    .map(beat => "the {height_on(throws, beat)} on beat {beat + 1}")

  on_a_rest = if beats.has(landing) { ", where the 0 needs an empty hand" } else { "" }
  "{join_with_and(names)} {verb(mood, names.size)} on beat {landing + 1}{on_a_rest}"
}

table verb(mood: Mood, throw_count: Size) -> Str {
  :does  | 1 => "lands"
  :does  | 2 => "both land"
  :does  | _ => "all land"
  :would | 1 => "would land"
  :would | 2 => "would both land"
  :would | _ => "would all land"
}

fn join_with_and(items: [Text]) -> Text {
  last = items.size - 1
  if last == 0 { items[0] } else { "{items[..last].join(", ")} and {items[last]}" }
}

// Draws as many beats as fit, from the start or else from just before the earliest collision.
pub fn draw(edit frame: Frame, throws: [Height], collisions: [Collision]) {
  top = max(frame.rows - row_titles.size, 0)
  for row, title in row_titles { frame.put(0, top + row, title, muted) }

  var picture = Frame.new((max(frame.columns - titles_width, 0), frame.rows))
  beat_width = (picture.columns / min_beat_count).clamp(1, max_beat_width)
  beat_count = picture.columns / beat_width
  first = start_of_earliest(throws, collisions)
  start = if first + max_height < beat_count { 0 } else { max(first - 1, 0) }
  axis = Axis { origin: beat_width / 2 - start * beat_width, beat_width }
  colliding = Set.of(collisions.flat_map(each => [each.first, each.second]))

  var plot = Plot.new(picture.columns, top)
  for beat in start..start + beat_count {
    height = height_on(throws, beat)
    style = if colliding.has(beat) { Style { ..alarm, reverse: true } } else { palette.plain }
    axis.put_padded(edit picture, beat, top + 1, "{height}", style)
    axis.put_number(edit picture, beat, top + 2, muted)
    arcs.add_arc(edit plot, axis, beat, height, muted)
  }

  // These go last, so that no other arc covers them.
  for beat in max(start - max_height, 0)..start + beat_count {
    if not colliding.has(beat) { continue }

    height = height_on(throws, beat)
    arcs.add_arc(edit plot, axis, beat, height, alarm)
    axis.put(edit picture, beat + height, top, "╳", alarm)
  }

  plot.draw(edit picture)
  frame.put_frame(titles_width, 0, picture)
}
