import ./pattern { Pattern }

test "every trick is a pattern, with the balls that it says" {
  for trick in tricks {
    expect Pattern.parse(trick.digits).ball_count() == trick.balls
  }
}

// The arrows would never get past a suggestion that's there twice.
expect Set.of(tricks.map(trick => trick.digits)).size == tricks.size
