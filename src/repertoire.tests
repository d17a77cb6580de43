import ./pattern { Pattern }

test "every trick is a pattern, with the balls that it says" {
  for trick in tricks {
    expect Pattern.parse(trick.digits).ball_count() == trick.balls
  }
}
