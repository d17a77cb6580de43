// The juggler, seen from the front. Her hands take turns, catching outside and throwing inside.
import ./palette { ball_style, muted }
import ./performance { Flight }
import ./plot { Plot, Point, parabola }
import ./schedule { max_height }

pub const width = 23

// How much of a beat a ball spends in the hand before it's thrown.
const dwell = 0.65

// In columns from her middle.
const throw_reach = 4.0
const catch_reach = 9.5

// Her hands are this many rows above her feet, which keeps the balls clear of the strip's titles.
const hand_rise = 5.7

// `across` is in columns from her middle, and `up` in rows from her hands.
fn position(plot: Plot, across: F64, up: F64) -> Point {
  Point { x: F64(width) / 2.0 + across, y: F64(plot.rows) - hand_rise - up }
}

fn side_of(beat: Int) -> F64 {
  if beat.floor_mod(2) == 0 { -1.0 } else { 1.0 }
}

fn between(from: F64, to: F64, progress: F64) -> F64 { from + (to - from) * progress }

// Returns where the hand that throws on `beat` is. It swings out to catch, and scoops back in.
fn hand_at(plot: Plot, beat: Int, time: F64) -> Point {
  rounds = (time - F64(beat)) / 2.0
  since_throw = (rounds - rounds.floor()) * 2.0
  if since_throw < 2.0 - dwell {
    reach = between(throw_reach, catch_reach, since_throw / (2.0 - dwell))
    return position(plot, side_of(beat) * reach, 0.0)
  }

  progress = (since_throw - (2.0 - dwell)) / dwell
  reach = between(catch_reach, throw_reach, progress)
  position(plot, side_of(beat) * reach, -0.8 * parabola(progress))
}

fn ball_at(plot: Plot, flight: Flight, time: F64) -> Point {
  progress = (time - F64(flight.beat)) / (F64(flight.height) - dwell)

  // A 2 comes back to the same hand before that has anything else to do, so jugglers just hold it.
  if progress >= 1.0 or flight.height == 2 { return hand_at(plot, flight.landing(), time) }

  from = side_of(flight.beat) * throw_reach
  to = side_of(flight.landing()) * catch_reach
  headroom = F64(plot.rows) - hand_rise - 0.5
  peak = headroom * (F64(flight.height - 1) / F64(max_height - 1)).pow(0.7)
  position(plot, between(from, to, progress), peak * parabola(progress))
}

pub fn add(edit plot: Plot, flights: [Flight], time: F64) {
  add_body(edit plot, time)

  in_flight = flights.filter(flight => flight.is_under_way(time))
  for flight in in_flight { add_trail(edit plot, flight, time) }

  for flight in in_flight {
    if flight.ball is some(ball) { plot.add_ball(ball_at(plot, flight, time), ball_style(ball)) }
  }
}

// The trail shows which way a ball is going while the picture stands still.
fn add_trail(edit plot: Plot, flight: Flight, time: F64) {
  ball = flight.ball else return
  for step in 1..=9 {
    earlier = time - F64(step) * 0.1
    if F64(flight.beat) < earlier < F64(flight.landing()) - dwell {
      plot.add_dot(ball_at(plot, flight, earlier), ball_style(ball))
    }
  }
}

fn add_body(edit plot: Plot, time: F64) {
  for step in 0..24 {
    angle = (F64(step) * 15.0).to_radians()
    plot.add_dot(position(plot, 1.4 * angle.cos(), 2.4 + 0.7 * angle.sin()), muted)
  }

  neck = position(plot, 0.0, 1.5)
  hips = position(plot, 0.0, -2.4)
  add_line(edit plot, neck, hips)
  for beat in 0..2 {
    elbow = position(plot, side_of(beat) * 3.0, -1.1)
    hand = hand_at(plot, beat, time)
    add_line(edit plot, position(plot, 0.0, 1.0), elbow)
    add_line(edit plot, elbow, Point { ..hand, y: hand.y + 0.5 })
    add_line(edit plot, hips, position(plot, side_of(beat) * 2.5, 0.1 - hand_rise))
  }
}

fn add_line(edit plot: Plot, from: Point, to: Point) {
  dots = max((to.x - from.x).abs() * 2.0, (to.y - from.y).abs() * 4.0).ceil().to_int_clamped(1, 99)
  for dot in 0..=dots {
    progress = F64(dot) / F64(dots)
    plot.add_dot(
      Point { x: between(from.x, to.x, progress), y: between(from.y, to.y, progress) },
      muted,
    )
  }
}
