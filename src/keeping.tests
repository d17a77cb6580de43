// What `k` does in the whole toy. performance.tests checks which runs can be kept.
import ./helpers { Choice, cells_of, first_mishap, make_move, samples }
import ./palette
import ./pattern { digits }
import ./toy { Moves, Toy, escape, has_line, left, prose, right, row }

// Whether each digit in the strip's row of throws has the pattern's color.
fn Toy.has_plain_throws(edit self) -> Bool {
  frame = @frame()
  throw_row = frame.text().lines().find_where(line => line.contains("throw "))
  cells_of(frame)
    .filter(cell => cell.row == throw_row and cell.char.is_digit())
    .all(cell => cell.style.color == palette.source_style(:pattern).color)
}

test "k keeps her throws as the pattern, and she carries on from the same beat" {
  var toy = Toy.juggling("3")
  before = toy.press("531441")
  expect before.contains("k keep") and not toy.has_plain_throws()

  screen = toy.press("k")
  expect toy.title() == "[5]31441"
  expect has_line(screen, "Beat 7: A goes to beat 12 with a 5.")
  throws = toy.app.performance.flights(0, 12).map(flight => flight.height)
  expect digits(throws) == "531441531441" and toy.has_plain_throws()
  expect row(screen, "lands") == row(before, "lands")
}

test "a kept run has the way back that she followed, and b offers it" {
  var toy = Toy.juggling("3")
  screen = toy.press("5{right}{right}k")
  expect toy.title() == "[5]22" and has_line(screen, "Beat 4: B goes to beat 9 with a 5.")
  expect toy.has_plain_throws() and row(toy.press("b"), "From") == "522"
}

test "a kept run leaves out the throws that she rewound, and has its name" {
  var toy = Toy.juggling("3")
  screen = toy.press("441531{left.repeat(3)}k")
  expect toy.title() == "[4]41 half box"
  expect has_line(screen, "Beat 4: C goes to beat 8 with a 4.")
}

test "the way back leads into a kept pattern, and she can keep that run too" {
  var toy = Toy.juggling("51")
  _ = toy.press("7122k")
  expect toy.title() == "[7]122"

  _ = toy.press("5")
  flights = toy.app.performance.flights(0, 7)
  expect digits(flights.map(flight => flight.height)) == "3047122"
  expect flights.filter(flight => flight.source is :way_back).map(flight => flight.beat)
    == [5, 6, 7]
  expect toy.press(right.repeat(3)).contains("Beat 9:") and toy.marked() == "7"
  _ = toy.press("k")
  expect toy.title() == "[7]1225304"
}

test "a run that's kept from a routine has no bridges, and r still opens with the routine" {
  var toy = Toy.juggling("3")
  toy.session.send_keys("r3x2, 51x2\r")
  while toy.app.performance.beat < 8 { toy.wait(1) }
  expect toy.press(" ").contains("Beat 9:")

  _ = toy.press("k")
  expect toy.title() == "[3]3451512" and toy.has_plain_throws()
  expect has_line(toy.press(right.repeat(2)), "Beat 11: B goes to beat 15 with a 4.")
  expect row(toy.press("r"), "Routine") == "3x2, 51x2"
  _ = toy.press(escape)
  expect row(toy.press("b"), "From") == "33451512"
}

test "a kept run's repeats aren't shortened, and on beat 1 there's nothing to keep" {
  var toy = Toy.juggling("531")
  _ = toy.press("{right.repeat(6)}k")
  expect toy.title() == "[5]31531"
  expect has_line(toy.press(left.repeat(6)), "Beat 1: A goes to beat 6 with a 5.")

  screen = toy.press("k")
  expect has_line(screen, "Make a throw first.") and toy.title() == "[5]31531"
}

test "a run with no balls is kept too" {
  var toy = Toy.juggling("0")
  screen = toy.press("{right}{right}k")
  expect toy.title() == "[0]0" and screen.lines()[0].ends_with("  0 balls")
  expect has_line(screen, "Beat 3: no ball lands, so the hand rests with a 0.")
  expect row(toy.press("b"), "From") == "00"
}

test "when k can't keep a run, it says why in red, and the picture stays as it was" {
  (pattern, throws, message) = each(
    ("3", "", "Make a throw first."),
    ("3", "5", "This run can't repeat: it needs 5 balls, and you have 3."),
    ("51", "2", "This run can't repeat: it needs 2 balls, and you have 3."),
    ("15", "1", "This run can't repeat: it needs 1 ball, and you have 3."),
    ("15", "3", "This run can't repeat: the beats ahead aren't booked as they were on beat 1."),
    (
      "3",
      "34",
      "This run can't repeat. If it started again on beat 3, "
        + "the 4 on beat 2 and the 3 on beat 3 would both land on beat 6.",
    ),
  )
  var toy = Toy.juggling(pattern)
  toy.session.resize((120, 24))
  before = toy.press(throws).lines().map(line => copy line)
  after = toy.press("k").lines().map(line => copy line)
  at = after.find_where(line => line.trim() == message) else panic("it doesn't say {message}")
  expect after[..at] == before[..at]
  expect toy.frame().runs()[at].any(run => run.style == palette.alarm)
}

test "a run that would collide is refused in words that suppose it started again" {
  (pattern, throws, supposing) = each(
    ("51", "2333", "5, the 3 on beat 4 and the 2 on beat 5 would both land on beat 7."),
    ("3", "52", "3, the 5 on beat 1 and the 2 on beat 4 would both land on beat 6."),
    ("3", "5550", "5, the 5 on beat 3 would land on beat 8, where the 0 needs an empty hand."),
  )
  var toy = Toy.juggling(pattern)
  expect prose(toy.press("{throws}k"))
    .contains("This run can't repeat. If it started again on beat {supposing}")
}

test "k names throws that she hasn't made only as what would follow from starting again" (
  choice: Choice,
  moves: Moves,
) {
  var toy = Toy.juggling(samples[choice])
  for move in moves {
    make_move(edit toy.app, move)
    beat = toy.app.performance.beat
    if beat == 0 { continue }

    run = toy.app.performance.flights(beat, 0).map(flight => flight.height)
    (landing, beats) = first_mishap(run) else continue
    names = beats
      .filter(each => each != landing)
      .map(each => "the {run[(each - 1) % beat]} on beat {each}")
    verb = if names.size == 1 { "would land" } else { "would both land" }

    toy.session.send_keys("k")
    expect prose(toy.screen()).contains(
      "If it started again on beat {beat + 1}, {names.join(" and ")} {verb} on beat {landing}"
    )
  }
}

test "a routine is only paused when its run can't be kept" {
  var toy = Toy.juggling("3")
  toy.session.send_keys("r3x2, 51x2\r")
  while toy.app.performance.beat < 3 { toy.wait(1) }

  screen = toy.press("k")
  expect screen.contains("This run can't repeat.") and not toy.app.is_playing
  expect toy.title() == "3 ×2 → bridge 4 → [51 ×2] → bridge 2"
  expect toy.press(right.repeat(4)).contains("with a 2, as part of a bridge.")
}
