// Draws digits that aren't a pattern, with the throws that collide in red.
import extra/tui { Frame, Style }
import ./arcs
import ./axis { Axis }
import ./framing { Row, Rows }
import ./palette { alarm, muted }
import ./pattern { Collision, height_on, start_of_earliest }
import ./plot { Plot }
import ./schedule { Height, max_height }

const max_beat_width = 4

// Enough for the highest throw, its landing and the beat before it.
const min_beat_count = max_height + 2

pub const strip_rows: List<Row> = [:lands, :throw, :beat]

pub fn draw(edit frame: Frame, throws: [Height], collisions: [Collision]) {
  framing.draw(edit frame, strip_rows, min_left: 0, (edit inner, rows) => {
    draw_beats(edit inner, rows, throws, collisions)
  })
}

// Draws as many beats as fit, from the start or else from just before the earliest collision.
fn draw_beats(edit frame: Frame, rows: Rows, throws: [Height], collisions: [Collision]) {
  beat_width = (frame.columns / min_beat_count).clamp(1, max_beat_width)
  beat_count = frame.columns / beat_width
  first = start_of_earliest(throws, collisions)
  start = if first + max_height < beat_count { 0 } else { max(first - 1, 0) }
  axis = Axis { origin: beat_width / 2 - start * beat_width, beat_width }
  colliding = Set.of(collisions.flat_map(each => [each.first, each.second]))

  var plot = Plot.new(frame.columns, rows.top)
  for beat in start..start + beat_count {
    height = height_on(throws, beat)
    style = if colliding.has(beat) { Style { ..alarm, reverse: true } } else { palette.plain }
    axis.put_padded(edit frame, beat, rows.line_of(:throw), "{height}", style)
    axis.put_number(edit frame, beat, rows.line_of(:beat), muted)
    arcs.add_arc(edit plot, axis, beat, height, muted)
  }

  // These go last, so that no other arc covers them.
  for beat in max(start - max_height, 0)..start + beat_count {
    if not colliding.has(beat) { continue }

    height = height_on(throws, beat)
    arcs.add_arc(edit plot, axis, beat, height, alarm)
    axis.put(edit frame, beat + height, rows.line_of(:lands), "╳", alarm)
  }

  plot.draw(edit frame)
}
