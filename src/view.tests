import ./toy { Toy, all_keys, left, right, row }

test "the strip shows the booked beats, the free heights and the throws to come" {
  var toy = Toy.juggling("51")
  screen = toy.screen()
  expect row(screen, "lands") == "A B · C · · · · · ·"
  expect row(screen, "free") == "× 2 × 4 5 6 7 8 9"
  expect row(screen, "throw") == "5 1 5 1 5 1 5 1 5 1"
  expect screen.contains("3 balls") and screen.contains("Beat 1: A goes to beat 6 with a 5.")
}

test "the example in README.md runs as it's shown" {
  var toy = Toy.new()
  screen = toy.press("531\r{right}{right}")
  shown = [
    "lands        A   B   C   ·   B   A   ·   ·   ·   ·   ·   ·",
    " free                    1   ×   ×   4   5   6   7   8   9",
    "throw        5   3   1   5   3   1   5   3   1   5   3   1",
    " beat        1   2   3   4   5   6   7   8   9  10  11  12",
  ]
  for at, line in shown { expect screen.lines()[16 + at].trim_end().ends_with(line) }

  expect screen.contains("Beat 3: C goes to beat 4 with a 1.")
}

test "a step books a beat, and a rewind brings back the same screen" {
  var toy = Toy.juggling("51")
  start = toy.screen()
  expect row(toy.press(right), "lands") == "A B · C · A · · · · ·"
  expect toy.press(left) == start
  expect toy.press(left) == start
}

test "a changed throw is followed by a way back into the pattern" {
  var toy = Toy.juggling("3")
  screen = toy.press("{right}{right}{left}5")
  expect row(screen, "throw").starts_with("3 5 2 2 3 3")
  expect screen.contains("Beat 3: C goes to beat 5 with a 2, to rejoin the pattern.")
}

test "a throw that isn't free is refused with the reason" {
  var toy = Toy.juggling("3")
  before = toy.press("5")
  after = toy.press("4")
  expect after.contains("That 4 would land on the same beat as ball A.")
  expect row(after, "lands") == row(before, "lands")
  expect toy.press("0").contains("A 0 is for an empty hand")
  expect row(toy.press("55"), "free") == "0"
  expect toy.press("3").contains("the only throw is 0")
}

test "Space plays until it's pressed again, at a speed that she can change" {
  var toy = Toy.juggling("3")
  expect toy.press(" +").contains("Playing at 160 beats a minute.")
  toy.wait(36)
  expect toy.press(" ").contains("Beat 5:")
  expect toy.press("---------- ").contains("Playing at 40 ")
  expect toy.press("++++++++++").contains("Playing at 280 ")
}

test "q quits from any screen" {
  var toy = Toy.new()
  _ = toy.press(each("q", "3\rq"))
  expect toy.session.has_quit()
}

test "each digit key throws its own height" {
  height = each(0..=9)
  var toy = Toy.juggling(if height == 0 { "0" } else { "1" })
  _ = toy.press("{height}")
  expect toy.app.performance.beat == 1 and toy.app.performance.throw_on(0).height == height
}

test "Backspace rewinds too, and = is + without Shift" {
  var toy = Toy.juggling("3")
  expect toy.press("{right}{right}\x7f").contains("Beat 2:")
  expect toy.press("= ").contains("Playing at 160 ")
}

test "a key stays beside its action when the key help wraps" {
  var toy = Toy.juggling("3")
  toy.session.resize((each(19..=80), 24))
  screen = toy.screen()
  for (key, action) in key_help { expect screen.contains("{key} {action}") }
}

type Extent = Int where 0 <= it <= 100

test "no keys break the screen at any size" (columns: Extent, rows: Extent, choices: [u8; 24]) {
  var toy = if each(true, false) { Toy.new() } else { Toy.juggling("531") }
  toy.session.resize((columns, rows / 3))
  for choice in choices {
    toy.session.send_keys(all_keys[choice % all_keys.size])
    toy.wait(1)
    expect toy.app.performance.schedule.ball_count() == toy.app.latest_pattern().ball_count()
  }
}
