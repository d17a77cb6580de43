// Draws digits that aren't a pattern, with the throws that collide in red.
import extra/tui { Frame, Style }
import ./arcs
import ./axis { Axis }
import ./palette { alarm, muted }
import ./pattern { Collision, height_on, start_of_earliest }
import ./plot { Plot }
import ./schedule { Height, max_height }

const max_beat_width = 4

// Enough for the highest throw, its landing and the beat before it.
const min_beat_count = max_height + 2

pub const row_titles = ["lands", "throw", " beat"]
const titles_width = 6

// Draws as many beats as fit, from the start or else from just before the earliest collision.
pub fn draw(edit frame: Frame, throws: [Height], collisions: [Collision]) {
  top = max(frame.rows - row_titles.size, 0)
  for row, title in row_titles { frame.put(0, top + row, title, muted) }

  var picture = Frame.new((max(frame.columns - titles_width, 0), frame.rows))
  beat_width = (picture.columns / min_beat_count).clamp(1, max_beat_width)
  beat_count = picture.columns / beat_width
  first = start_of_earliest(throws, collisions)
  start = if first + max_height < beat_count { 0 } else { max(first - 1, 0) }
  axis = Axis { origin: beat_width / 2 - start * beat_width, beat_width }
  colliding = Set.of(collisions.flat_map(each => [each.first, each.second]))

  var plot = Plot.new(picture.columns, top)
  for beat in start..start + beat_count {
    height = height_on(throws, beat)
    style = if colliding.has(beat) { Style { ..alarm, reverse: true } } else { palette.plain }
    axis.put_padded(edit picture, beat, top + 1, "{height}", style)
    axis.put_number(edit picture, beat, top + 2, muted)
    arcs.add_arc(edit plot, axis, beat, height, muted)
  }

  // These go last, so that no other arc covers them.
  for beat in max(start - max_height, 0)..start + beat_count {
    if not colliding.has(beat) { continue }

    height = height_on(throws, beat)
    arcs.add_arc(edit plot, axis, beat, height, alarm)
    axis.put(edit picture, beat + height, top, "╳", alarm)
  }

  plot.draw(edit picture)
  frame.put_frame(titles_width, 0, picture)
}
