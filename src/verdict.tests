// What each form says and shows for the text that she types.
import ./palette { alarm, good, plain }
import ./toy { Toy, down, has_line, prose, row }

test "a pattern that collides is shown with its throws, and can't be entered" {
  var toy = Toy.new()
  screen = toy.press("543\r")
  expect screen.contains("Collision: the 5 on beat 1, the 4 on beat 2 and the 3 on beat 3")
  expect screen.contains("╳") and toy.app.form is not none

  expect toy.press("\x7f\x7f34").contains("That works, with 4 balls.")
  expect row(toy.press("\r"), "throw").starts_with("5 3 4 5 3 4")
}

test "only digits make a pattern" {
  var toy = Toy.new()
  expect toy.press("\r").contains("Type some digits.")
  expect toy.press("b1\r").contains("“b” isn't a digit.")
}

test "a pattern's message is green, a mistake's is red, and an empty field's has no color" {
  (typed, message, style) = each(
    ("1", "That works, with 1 ball.", good),
    ("0", "That works, with 0 balls.", good),
    ("", "Type some digits.", plain),
    ("+", "“+” isn't a digit.", alarm),
  )
  var toy = Toy.juggling("3")
  _ = toy.press("p{typed}")
  expect toy.says(message, style)
}

test "b joins two patterns exactly as typed" {
  var toy = Toy.juggling("3")
  expect toy.press("b15").contains("Bridge there: 45. Bridge back: 30.")
}

test "patterns that need no bridge follow each other directly" {
  var toy = Toy.juggling("3")
  _ = toy.press("b531")
  expect toy.says("Bridge there: none needed. Bridge back: none needed.", good)
  _ = toy.press("\r")
  expect toy.title() == "[3 ×8] → 531 ×3"
}

test "no bridge is offered between different numbers of balls" {
  var toy = Toy.juggling("3")
  screen = toy.press("b4\r")
  expect screen.contains("No bridge: the first has 3 balls, and the second has 4 balls.")
  expect screen.contains("51 shower") and not screen.contains("71 shower")
  expect toy.app.routine is none
}

// The numbers of balls whose well-known patterns are listed.
fn listed(screen: Str) -> List<Int> {
  screen.lines().filter_map(line => line.cut_text(" balls  ").0.trim().to_int())
}

test "To has no suggestions if no well-known pattern has as many balls" {
  var toy = Toy.juggling("1")
  screen = toy.press("b{down}")
  expect listed(screen).is_empty() and row(screen, "To") == ""
  expect toy.says("To: Type some digits.", plain)

  _ = toy.press("31")
  expect toy.says("No bridge: the first has 1 ball, and the second has 2 balls.", alarm)
}

test "while From isn't a pattern, all the well-known ones are listed" {
  var toy = Toy.juggling("3")
  expect listed(toy.press("b51\ta")) == [2, 3, 4, 5] and toy.says("From: “a” isn't a digit.", alarm)
  expect listed(toy.press("\x7f\x7f")) == [2, 3, 4, 5]
    and toy.says("From: Type some digits.", plain)
}

test "a routine is written out and counted as she types it" {
  (typed, written, message) = each(
    (
      "3x4, 15x3, 441x2",
      "3 ×4 → bridge 4 → 51 ×3 → bridge 2 → 441 ×2",
      "3 patterns, 2 bridge throws, 18 beats.",
    ),
    ("531, 50505", "153 ×3 → 50550 ×2", "2 patterns, 0 bridge throws, 19 beats."),
    (
      "3, 612, 711",
      "3 ×8 → bridge 5 → 261 ×3 → 711 ×3 → bridge 22",
      "3 patterns, 3 bridge throws, 29 beats.",
    ),
    ("3, 15", "3 ×8 → bridge 4 → 51 ×4 → bridge 2", "2 patterns, 2 bridge throws, 18 beats."),
    (
      "3 x 23 , 5 1",
      "3 ×23 → bridge 4 → 51 ×4 → bridge 2",
      "2 patterns, 2 bridge throws, 33 beats.",
    ),
    ("3x1, 3x1", "3 ×1 → 3 ×1", "2 patterns, 0 bridge throws, 2 beats."),
  )
  var toy = Toy.juggling("3")
  screen = toy.press("r{typed}")
  expect has_line(screen, written) and has_line(screen, message)
}

test "a routine's message has its color, and the well-known patterns are listed until it works" {
  (typed, message, style) = each(
    ("3x4", "Add a comma and another pattern.", plain),
    ("3x0", "Pattern 1: The count must be from 1 to 99.", alarm),
    ("3,51", "2 patterns, 2 bridge throws, 18 beats.", good),
  )
  var toy = Toy.juggling("3")
  screen = toy.press("r{typed}")
  expected: List<Int> = if style == good { [] } else { [2, 3, 4, 5] }
  expect toy.says(message, style) and listed(screen) == expected
}

test "a routine's counts have no commas, however large they are" {
  var toy = Toy.juggling("3")
  toy.session.send_keys("r\x1b[200~{"3, 51,".repeat(499)}3, 51\x1b[201~")
  expect toy.says("1000 patterns, 1000 bridge throws, 9000 beats.", good)
}

test "a routine's first mistake is named, and Enter does nothing" {
  (typed, message) = each(
    ("", "Pattern 1: Type some digits."),
    ("3, 51,", "Pattern 3: Type some digits."),
    ("3, 5b", "Pattern 2: “b” isn't a digit."),
    ("3x0, 51", "Pattern 1: The count must be from 1 to 99."),
    ("3x100, 51", "Pattern 1: The count must be from 1 to 99."),
    ("3x, 51", "Pattern 1: The count must be from 1 to 99."),
    ("3x2 3, 51", "Pattern 1: A count can't have a space in it. Is a comma missing?"),
    ("3x2 441, 51", "Pattern 1: A count can't have a space in it. Is a comma missing?"),
    ("3, 51x2 3x4", "Pattern 2: A count can't have a space in it. Is a comma missing?"),
    ("3x4", "Add a comma and another pattern."),
    ("3, 51, 4", "No bridge: pattern 1 has 3 balls, and pattern 3 has 4 balls."),
    ("1, 0", "No bridge: pattern 1 has 1 ball, and pattern 2 has 0 balls."),
  )
  var toy = Toy.juggling("3")
  screen = toy.press("r{typed}")
  expect has_line(screen, message) and toy.press("\r") == screen
}

test "an entry's collision is named before a space in its count" {
  var toy = Toy.juggling("3")
  expect toy.press("r543x2 3, 51").contains("Pattern 1: Collision: the 5 on beat 1")
}

test "a collision in a routine is explained and drawn" {
  var toy = Toy.juggling("3")
  screen = toy.press("r4, 3, 543x0")
  expect prose(screen).contains(
    "Pattern 3: Collision: the 5 on beat 1, the 4 on beat 2 and the 3 on beat 3 all land on beat 6."
  )
  expect screen.contains("╳") and toy.press("\r") == screen
}
