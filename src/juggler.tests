fn flight(beat: Int, height: schedule.Height) -> Flight {
  Flight { beat, height, source: :pattern, ball: 0 }
}

test "a ball leaves one hand, and an odd throw ends in the other" {
  plot = Plot.new(width, 20)
  thrown = flight(each(-1..2), each(1..=9))
  start = ball_at(plot, thrown, F64(thrown.beat))
  end = ball_at(plot, thrown, F64(thrown.landing()))
  expect start == hand_at(plot, thrown.beat, F64(thrown.beat))
  expect end.y == start.y
  expect (end.x != start.x) == (thrown.height % 2 == 1)
}

test "a ball stays inside the picture" {
  plot = Plot.new(width, 20)
  thrown = flight(each(0, 1), each(1..=9))
  for tick in 0..=thrown.height * 12 {
    point = ball_at(plot, thrown, F64(thrown.beat) + F64(tick) / 12.0)
    expect 0.0 <= point.x < F64(width) and 0.0 <= point.y < 20.0
  }
}
