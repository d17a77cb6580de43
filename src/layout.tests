import ./toy { Toy, all_keys, has_line, left, prose, row }

fn has_rows(screen: Str, titles: [Str]) -> Bool {
  titles.all(title => screen.lines().any(line => line.contains(" {title} ")))
}

test "a short terminal shows a collision and its whole message" {
  var toy = Toy.new()
  toy.session.resize(each((80, 8), (19, 12)))
  screen = toy.press("543")
  expect has_line(screen, "Pattern  543") and has_rows(screen, ["lands", "throw", "beat"])
  expect row(screen, "throw").replace(" ", "").starts_with("543543")
  expect prose(screen)
    .contains("Collision: the 5 on beat 1, the 4 on beat 2 and the 3 on beat 3 all land on beat 6.")
}

test "a short terminal shows a routine written out, with its whole strip" {
  var toy = Toy.juggling("3")
  toy.session.resize((80, 10))
  screen = toy.press("r3,51")
  expect has_line(screen, "Routine  3,51")
    and has_line(screen, "3 ×8 → bridge 4 → 51 ×4 → bridge 2")
  expect has_rows(screen, ["lands", "free", "throw", "beat"])
  expect has_line(screen, "2 patterns, 2 bridge throws, 18 beats.")
}

test "a short terminal shows the juggling, and keys work without their help" {
  var toy = Toy.juggling("3")
  toy.session.resize((19, 12))
  screen = toy.screen()
  expect screen.starts_with(" 3 casca…  3 balls")
  expect has_rows(screen, ["lands", "free", "throw"]) and screen.contains("  beat    3  6  9")
  expect prose(screen).contains("Beat 1: A goes to beat 4 with a 3.")

  expect not screen.contains("r routine") and toy.press("r").contains("Routine")
}

test "a short terminal shows the message below the suggestions" {
  var toy = Toy.new()
  toy.session.resize((80, 6))
  expect has_line(toy.press("x"), "“x” isn't a digit.")
}

test "a long message takes the key help's rows, and only then the strip's" {
  (rows, kept): (Size, List<Str>) =
    each((14, ["lands", "free", "throw", "beat"]), (12, ["lands", "free"]))
  var toy = Toy.juggling("3")
  toy.session.resize((19, rows))
  screen = toy.press("5550k")
  (above, some(below)) = screen.cut_text("─".repeat(17)) else panic("there's no rule")
  expect above.lines()[1..].filter_map(line => line.words().first()) == kept
  expect prose(below)
    == "This run can't repeat. If it started again on beat 5, "
      + "the 5 on beat 3 would land on beat 8, where the 0 needs an empty hand."
}

test "her cursor stays where it is as the explanation goes and comes back" {
  var toy = Toy.new()
  toy.session.resize((80, 9))
  expect toy.press("3x5").contains("Each digit")
  expect not toy.press("{left}\x7f").contains("Each digit")

  screen = toy.press("x1")
  expect screen.contains("Each digit") and row(screen, "Pattern") == "3x15"
}

// The lines of the screen, without the juggler, the arcs and the balls.
fn Toy.lines_at(edit self, columns: Size, rows: Size) -> List<Text> {
  @session.resize((columns, rows))
  @screen().lines().map(line => {
    kept = line.char_list().filter(char => char != '●' and not 0x2800 <= Int(char) <= 0x28ff)
    "{kept.map(char => "{char}").join("").trim()}"
  })
}

// Takes a tall screen apart, and checks what each shorter one keeps of it. Returns the fewest rows
// that have all but the help.
fn Toy.check_every_height(edit self, columns: Size) -> Size {
  tall = @lines_at(columns, 60)
  rule = tall.find_where(line => line.starts_with("──")) else panic("there's no rule")
  first_key = tall.find_last_where(line => line.starts_with("enter ") or line.starts_with("→ step"))
    else panic("there's no key help")
  strip_top = tall[..rule].find_where(line => line.starts_with("lands")) else rule
  first_field =
    tall[..rule].find_where(line => ["Pattern", "From", "Routine"].has(line.cut(' ').0)) else 1
  field_count = match @app.form {
    none => 0
    some(:pattern(_) | :routine(_)) => 1
    some(:bridge(_, _)) => 2
  }

  (explanation, fields) = (tall[1..first_field], tall[first_field..first_field + field_count])
  (foot, keys) = (tall[strip_top..first_key], tall[first_key..])
  is_written_out = @app.form is some(:routine(_)) and rule - strip_top == 4
  needed = 1 + fields.size + (if is_written_out { 1 } else { 0 }) + foot.size

  for rows in 1..=needed + keys.size + explanation.size + 1 {
    lines = @lines_at(columns, rows)
    spare = rows - needed

    // A screen of one row ends in an ellipsis, for the rest.
    expect lines[0] == tall[0] or rows == 1
    if spare < 0 {
      expect (explanation + keys).all(help => not lines.any(line => line.starts_with(help)))
      continue
    }

    top = if spare >= keys.size + explanation.size { explanation + fields } else { copy fields }
    bottom = foot + keys.first_items(spare)
    expect lines[1..1 + top.size] == top and lines.last_items(bottom.size) == bottom
    if is_written_out { expect lines[1 + top.size].contains("×") }
  }

  needed
}

type Width = Int where 19 <= it <= 100

test "on any screen, help has only the rows that nothing else needs" (
  columns: Width,
  choices: [u8; 8],
) {
  var toy = Toy.juggling("531")
  toy.session.send_keys(each("", "p", "b", "r"))
  for choice in choices {
    toy.session.send_keys(all_keys[choice % all_keys.size])
    _ = toy.screen()
  }

  _ = toy.check_every_height(columns)
}

test "each kind of screen gives up its help first, and needs only 10 rows at 80 columns" {
  var toy = Toy.juggling("3")
  _ = toy.press(
    each(
      "",
      "5550k",
      "p",
      "p531",
      "p543",
      "p界",
      "p\u{200b}",
      "p\x1b[200~\x01\x1b[201~",
      "b",
      "b51",
      "b4",
      "b\t\x159876543210",
      "r",
      "r3,51",
      "r3x2 3",
      "r3, 543",
      "r3, 441, 51, 531, 50505, 801",
      "r3,51\r",
    )
  )
  expect toy.check_every_height(80) <= 10
  for columns in [19, 20, 40] { _ = toy.check_every_height(columns) }
}
