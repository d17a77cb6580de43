// The strip of beats: which ball has booked each, what's thrown on it, and which heights are free.
import extra/tui { Frame, Style }
import ./axis { Axis }
import ./framing { Rows }
import ./palette { ball_name, ball_style, muted }
import ./performance { Flight, Performance }
import ./schedule { max_height }

pub fn draw(
  edit frame: Frame,
  rows: Rows,
  axis: Axis,
  performance: Performance,
  flights: [Flight],
) {
  for flight in flights {
    if flight.beat < 0 { continue }

    wait = flight.beat - performance.beat
    ball = if wait < 0 { flight.ball } else { performance.schedule.ball_at(wait) }
    lands_row = rows.line_of(:lands)
    if ball is some(landing) {
      style = Style { ..ball_style(landing), reverse: wait >= 0, bold: wait >= 0 }
      axis.put_padded(edit frame, flight.beat, lands_row, ball_name(landing), style)
    } else {
      axis.put(edit frame, flight.beat, lands_row, "·", muted)
    }

    throw_style = Style { ..palette.source_style(flight.source), dim: wait > 0 }
    axis.put(edit frame, flight.beat, rows.line_of(:throw), "{flight.height}", throw_style)

    number_style = if wait == 0 { palette.strong } else { muted }
    axis.put_number(edit frame, flight.beat, rows.line_of(:beat), number_style)
  }

  // Each height is under the beat where it would land.
  for height in 0..=max_height {
    (mark, style) = match performance.schedule.refusal(height) {
      none => ("{height}", palette.good)
      some(:taken(_)) => ("×", muted)
      some(:empty_hand | :must_throw) => continue
    }

    axis.put(edit frame, performance.beat + height, rows.line_of(:free), mark, style)
  }
}
