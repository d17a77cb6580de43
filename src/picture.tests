import ./toy { Toy, has_line, prose, right, row }

test "a pattern is previewed as she types it" {
  var toy = Toy.new()
  expect row(toy.press("531"), "throw").starts_with("5 3 1 5 3 1")
}

test "a long routine is written over several lines, and its heading follows it" {
  var toy = Toy.juggling("3")
  screen = toy.press("r3, 441, 51, 531, 50505, 801")
  expect has_line(
    screen,
    "3 ×8 → 441 ×3 → bridge 4 → 51 ×4 → bridge 2 → 531 ×3 → bridge 4 → 55050 ×2 →",
  )
  expect has_line(screen, "bridge 6 → 801 ×3 → bridge 302")
  expect has_line(screen, "6 patterns, 7 bridge throws, 60 beats.")

  toy.session.resize((each(80, 40), 24))
  expect toy.press("\r{right.repeat(57)}").starts_with(" …") and toy.marked() == "bridge 302"
  expect toy.press(right.repeat(3)).lines()[0].contains("bridge 4 → … ") and toy.marked() == "3 ×8"
}

test "at any width, the form has all of a routine, with long patterns cut short" {
  var toy = Toy.juggling("3")
  toy.session.resize((each(24..=100), 24))
  toy.app.form = :routine("3, {"441".repeat(5)}, 51, 531, 50505, 801")
  expect prose(toy.screen()).contains(
    "3 ×8 → 4414414414414… ×2 → bridge 4 → 51 ×4 → bridge 2 → 531 ×3 → bridge 4 → 55050 ×2 → "
      + "bridge 6 → 801 ×3 → bridge 302"
  )
}

test "a routine with too many lines leaves room for the strip and the message" {
  var toy = Toy.juggling("3")
  toy.session.resize((each(40..=80), 24))
  toy.app.form = :routine("3, 51, ".repeat(100) + "3")
  screen = toy.screen()
  expect screen.contains("201 patterns, 200 bridge throws, 1808")
  expect screen.cut_text("lands").0.lines().any(line => line.contains("×") and line.contains("…"))
  expect row(screen, "free") == "× × 3 4 5 6 7 8 9"
}
