// Lays out the picture of a performance.
import extra/tui { Frame }
import ./app { ticks_per_beat }
import ./arcs
import ./axis { Axis }
import ./framing { Row, Rows }
import ./juggler
import ./palette
import ./performance { Performance }
import ./plot { Plot }
import ./schedule { max_height }
import ./strip

pub const strip_rows: List<Row> = [:lands, :free, :throw, :beat]

// A narrower stage leaves out the juggler, to keep room for the strip.
const min_columns_for_juggler = 66

// Draws the moment `lag` ticks before the performance's next throw, which is a beat at most.
pub fn draw(edit frame: Frame, performance: Performance, lag: Int = 0) {
  time = performance.beat * ticks_per_beat - lag
  has_juggler = frame.columns >= min_columns_for_juggler
  if has_juggler {
    var plot = Plot.new(juggler.width, frame.rows)
    juggler.add(edit plot, performance.flights(max_height + 1, 1), in_beats(time))
    plot.draw(edit frame)
  }

  min_left = if has_juggler { juggler.width + 1 } else { 0 }
  framing.draw(edit frame, strip_rows, min_left, (edit timeline, rows) => {
    draw_timeline(edit timeline, rows, performance, time)
  })
}

// The present stays in one column, with room after it for the highest throw, and the beats scroll.
fn draw_timeline(edit frame: Frame, rows: Rows, performance: Performance, time: Int) {
  widest_that_fits = max((frame.columns - 2) / max_height, 1)
  beat_width = min((frame.columns / 13).clamp(3, 7), widest_that_fits)
  now_column = max(frame.columns - max_height * beat_width - 3, 1)
  axis = Axis { origin: now_column - time * beat_width / ticks_per_beat, beat_width }

  // A ball that's in sight may have been thrown well before the left edge.
  flights = performance.flights(now_column / beat_width + max_height + 2, max_height + 2)
  strip.draw(edit frame, rows, axis, performance, flights)

  for row in 0..rows.top { frame.put(now_column, row, "┊", palette.muted) }

  var plot = Plot.new(frame.columns, rows.top)
  arcs.add_flights(edit plot, axis, flights, in_beats(time))
  plot.draw(edit frame)
}

fn in_beats(time: Int) -> F64 { F64(time) / F64(ticks_per_beat) }
