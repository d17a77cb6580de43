import ./pattern { digits }
import ./toy { Toy, down, escape, has_line, left, right, row, up }

test "Esc on the first screen leads to the cascade" {
  var toy = Toy.new()
  expect toy.press(escape).starts_with(" 3 cascade") and not toy.app.is_playing
}

test "leaving the form goes back to the performance as it was" {
  var toy = Toy.juggling("441")
  before = toy.press("{right}5")
  _ = toy.press("p53")
  expect toy.press(escape) == before
}

test "k is a letter like any other in the forms" {
  (form, prefix) = each(("p", ""), ("b", "To: "), ("r", "Pattern 1: "))
  var toy = Toy.juggling("3")
  expect has_line(toy.press("441{form}k"), "{prefix}“k” isn't a digit.")
  _ = toy.press(escape)
  expect toy.title() == "[3] cascade"
}

test "the arrows go through the suggestions" {
  var toy = Toy.new()
  expect toy.press("{down}{down}").contains("Pattern  40")
  expect toy.press("{up}{up}\r").starts_with(" 97531")
}

test "her own text is one more stop among the suggestions, and an empty field isn't" {
  var toy = Toy.new()
  _ = toy.press("531 441")
  for (key, text) in [(down, "31"), (up, "531 441"), (up, "97531"), (down, "531 441")] {
    expect has_line(toy.press(key), "Pattern  {text}")
  }

  toy = Toy.new()
  expect row(toy.press(down), "Pattern") == "31" and row(toy.press(up), "Pattern") == "97531"
}

test "each end of a bridge holds its own text, even one that the form opened with" {
  var toy = Toy.juggling("3")
  expect row(toy.press("531441kb7131{down}"), "To") == "3"
  expect row(toy.press("\t{down}"), "From") == "31"
  expect row(toy.press(up), "From") == "531441"
  expect row(toy.press("\t{up}"), "To") == "7131"
}

// Some of these are suggestions, and some have suggestions of their own for To.
const drafts = ["", "3", "4", "51", "71", "7131", "531441", "543", "é"]

type Draft = Int where 0 <= it < drafts.size
type Typing = retype(Draft) | backspace | home | next | previous | switch
type Typings = List<Typing> where it.size <= 12

fn suggestions_for(title: Str, from: Str) -> List<Text> {
  if title != "To" { return tricks.map(trick => trick.digits) }

  first = Pattern.parse(from) catch _ { return [] }
  tricks
    .filter(trick => trick.balls == first.ball_count() and trick.digits != digits(first.throws))
    .map(trick => trick.digits)
}

test "whatever she did before, the arrows go round the suggestions and what she last typed" (
  typings: Typings,
) {
  var toy = Toy.juggling("531441")
  (key, titles): (Str, List<Str>) = each(("p", ["Pattern"]), ("b", ["To", "From"]))
  toy.session.send_keys(key)
  var own = titles.map(title => row(toy.screen(), title)), focus = 0
  for typing in typings {
    match typing {
      :retype(draft) => {
        // Ctrl-E and Ctrl-U clear the field.
        toy.session.send_keys("\x05\x15{drafts[draft]}")
        own[focus] = drafts[draft]
      }
      :backspace => {
        toy.session.send_keys("\x05\x7f")
        own[focus] = row(toy.screen(), titles[focus])
      }
      :home => toy.session.send_keys("\x01")
      :next => toy.session.send_keys(down)
      :previous => toy.session.send_keys(up)
      :switch => {
        toy.session.send_keys("\t")
        focus = (focus + 1) % titles.size
      }
    }
  }

  title = titles[focus]
  var stops = suggestions_for(title, if key == "b" { row(toy.screen(), "From") } else { "" })
  if not own[focus].is_empty() { stops.push_unique(own[focus]) }

  arrow = each(down, up)
  var seen = List<Text>()
  for _ in stops {
    toy.session.send_keys(arrow)
    seen.push(row(toy.screen(), title))
  }

  if arrow == up { seen.reverse() }
  start = stops.find_where(stop => seen[0] == stop) else 0
  expect seen == stops[start..] + stops[..start]
}

test "a bridge is shown as she types, and Enter performs the whole routine" {
  var toy = Toy.juggling("3")
  preview = toy.press("b51")
  expect preview.contains("Bridge there: 4. Bridge back: 2.")
  expect row(preview, "throw") == "3 3 3 4 5 1 5 1 5 1 5 1 2"
  expect toy.press("\r").starts_with(" 3 ×8 → bridge 4 → 51 ×4 → bridge 2")

  var marks = List<Text>()
  for _ in 0..18 {
    marks.push(toy.marked())
    toy.wait(12)
  }

  marks.dedup()
  expect marks == ["3 ×8", "bridge 4", "51 ×4", "bridge 2", "3 ×8"]
}

test "both ends of a bridge can be typed, and a collision says which it's in" {
  var toy = Toy.juggling("3")
  expect toy.press("b43").contains("To: Collision")
  expect toy.press("\x7f\t4").contains("From: Collision")
  expect toy.press("\x7f\x7f71\r").contains("Bridge there: 23. Bridge back: 56.")
  expect toy.press("\r").starts_with(" 71 ×4 → bridge 23 → 4 ×8 → bridge 56")
}

test "b offers a routine's last pattern as it's shown" {
  var toy = Toy.juggling("3")
  expect row(toy.press("r531, 50505\rb"), "From") == "50550"
}

test "a routine is previewed, and Enter plays it from beat 1" {
  var toy = Toy.juggling("3")
  expect toy.screen().contains("r routine")
  expect row(toy.press("r3x4, 15x3, 441x2"), "throw").starts_with("3 3 3 4 5 1 5 1 5 1 2 4")

  toy.session.send_keys("\r")
  expect toy.screen().starts_with(" 3 ×4 → bridge 4 → 51 ×3 → bridge 2 → 441 ×2 ")
  expect toy.app.is_playing and toy.app.performance.beat == 0
  throws = toy.app.performance.flights(0, 36).map(flight => flight.height)
  expect digits(throws) == "333345151512441441".repeat(2)
  expect toy.press(right.repeat(4))
    .contains("Beat 5: B goes to beat 9 with a 4, as part of a bridge.")
}

test "she can change a routine's throw, reopen its form, and bridge from its last pattern" {
  var toy = Toy.juggling("3")
  _ = toy.press("r3x4, 15x3, 441x2\r")
  before = toy.press("{left}5")
  way_back = toy.app.performance.flights(0, 18).filter(flight => flight.source is :way_back)
  expect way_back.map(flight => flight.height) == [2, 2]

  expect row(toy.press("r"), "Routine") == "3x4, 15x3, 441x2"
  expect toy.press(escape) == before
  expect row(toy.press("b"), "From") == "441"
}

test "the form keeps only a routine that she performed from it, whatever she juggles next" {
  var toy = Toy.juggling("3")
  _ = toy.press("r3, 441")
  _ = toy.press(escape)
  expect has_line(toy.press("r"), "Routine")

  _ = toy.press("3,15\rp4\rb71\r")
  expect row(toy.press("r, 4\r"), "Routine") == "3,15, 4"
  _ = toy.press(escape)
  expect row(toy.press("r{up}{down}{down}"), "Routine") == "3,15"
}

test "a new pattern ends the routine" {
  var toy = Toy.juggling("3")
  _ = toy.press("b441\r")
  expect toy.press("p4\r").starts_with(" 4 fountain") and not toy.app.is_playing
}
