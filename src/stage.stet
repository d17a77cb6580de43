// Lays out the picture of a performance.
import extra/tui { Frame }
import ./app { ticks_per_beat }
import ./arcs
import ./axis { Axis }
import ./framing { Row, Rows }
import ./juggler
import ./layout
import ./palette
import ./performance { Performance }
import ./plot { Plot }
import ./schedule { max_height }
import ./strip

pub const strip_rows: List<Row> = [:lands, :free, :throw, :beat]

// A terminal of less than 68 columns leaves out the juggler, to keep room for the strip.
const min_columns_for_juggler = 68 - 2 * layout.margin

// Where there's room, the strip has three past beats, the present and all that a throw can reach.
const usual_beat_count = 3 + 1 + max_height

// A ball's letter has a space on each side, so the present is never in the first column.
const min_now_column = 1

// The columns after the highest throw's landing, for the rest of its letter and its beat's number.
const right_margin = 2

// Draws the moment `lag` ticks before the performance's next throw, which is a beat at most.
pub fn draw(edit frame: Frame, performance: Performance, lag: Int = 0) {
  time = performance.beat * ticks_per_beat - lag
  has_juggler = frame.columns >= min_columns_for_juggler
  if has_juggler {
    var plot = Plot.new(juggler.width, frame.rows)
    juggler.add(edit plot, performance.flights(max_height + 1, 1), in_beats(time))
    plot.draw(edit frame)
  }

  min_left = if has_juggler { juggler.width + 1 } else { 0 }
  framing.draw(edit frame, strip_rows, min_left, (edit timeline, rows) => {
    draw_timeline(edit timeline, rows, performance, time)
  })
}

// The present stays in one column, with room after it for the highest throw, and the beats scroll.
// In a narrow frame, the past and the right margin give way to that room.
fn draw_timeline(edit frame: Frame, rows: Rows, performance: Performance, time: Int) {
  last_column = frame.columns - 1
  widest_that_fits = max((last_column - min_now_column) / max_height, 1)
  beat_width = min((frame.columns / usual_beat_count).clamp(3, 7), widest_that_fits)
  now_column = max(last_column - right_margin - max_height * beat_width, min_now_column)
  axis = Axis { origin: now_column - time * beat_width / ticks_per_beat, beat_width }

  // A ball that's in sight may have been thrown well before the left edge.
  flights = performance.flights(now_column / beat_width + max_height + 2, max_height + 2)
  strip.draw(edit frame, rows, axis, performance, flights)

  for row in 0..rows.top { frame.put(now_column, row, "┊", palette.muted) }

  var plot = Plot.new(frame.columns, rows.top)
  arcs.add_flights(edit plot, axis, flights, in_beats(time))
  plot.draw(edit frame)
}

fn in_beats(time: Int) -> F64 { F64(time) / F64(ticks_per_beat) }
