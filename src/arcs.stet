// The arcs above the strip. Each runs from the beat of its throw to the beat where it lands.
import extra/tui { Style }
import ./axis { Axis }
import ./palette { ball_style }
import ./performance { Flight }
import ./plot { Plot, Point, parabola }
import ./schedule { Height, max_height }

// How many rows a throw rises. Low throws get more than their share, so that they're legible.
fn peak(plot: Plot, height: Height) -> F64 {
  (F64(plot.rows) - 0.4) * (F64(height) / F64(max_height)).pow(0.8)
}

// `age` is the beats since the throw.
fn point_on_arc(plot: Plot, axis: Axis, beat: Int, height: Height, age: F64) -> Point {
  Point {
    x: F64(axis.column_of(beat)) + 0.6 + age * F64(axis.beat_width),
    y: F64(plot.rows) - 0.2 - peak(plot, height) * parabola(age / F64(height)),
  }
}

// A dim arc is also dotted, for terminals that don't dim.
pub fn add_arc(edit plot: Plot, axis: Axis, beat: Int, height: Height, style: Style) {
  dots_apart = if style.dim { 2.5 } else { 1.0 }
  var age = 0.0
  while age < F64(height) {
    plot.add_dot(point_on_arc(plot, axis, beat, height, age), style)

    // Going a dot at a time in whichever direction the arc moves faster keeps it thin and unbroken.
    rows_per_beat = peak(plot, height) * (4.0 - 8.0 * age / F64(height)).abs() / F64(height)
    age += dots_apart / max(rows_per_beat * 4.0, F64(axis.beat_width) * 2.0)
  }
}

// Adds the arc of each ball that's in flight at `time`, with the ball on it, over the faded arcs
// of earlier throws.
pub fn add_flights(edit plot: Plot, axis: Axis, flights: [Flight], time: F64) {
  for flight in flights {
    if flight.ball is some(ball) and 0 <= flight.landing() and F64(flight.landing()) < time {
      add_arc(edit plot, axis, flight.beat, flight.height, Style { ..ball_style(ball), dim: true })
    }
  }

  in_flight = flights.filter(flight => flight.is_under_way(time))
  for flight in in_flight {
    if flight.ball is some(ball) {
      add_arc(edit plot, axis, flight.beat, flight.height, ball_style(ball))
    }
  }

  for flight in in_flight {
    if flight.ball is some(ball) {
      point = point_on_arc(plot, axis, flight.beat, flight.height, time - F64(flight.beat))
      plot.add_ball(point, ball_style(ball))
    }
  }
}
