import ./helpers { Choice, Move, make_move, performing, samples }
import ./notation { read_routine }
import ./toy { Moves, Toy, left, right, title_of }

const six_patterns = "3, 441, 51, 531, 50505, 801"

// All the patterns here have three balls.
fn title_at(performance: Performance, routine: Routine?, columns: Size) -> Text {
  // The screen has a margin on each side.
  var session = ui.Session.new((columns - 2, 1))
  frame =
    session.render((edit provider) => with ui.View = edit provider { show(performance, routine) })

  title_of(frame, ball_count: 3)
}

fn title_on(text: Str, beat: Size, columns: Size) -> Text {
  routine = read_routine(text)
  var performance = Performance.of_routine(routine)
  for _ in 1..beat { performance.step() }

  title_at(performance, routine, columns)
}

test "a routine that doesn't fit keeps its current part in sight" {
  expect title_on(six_patterns, 58, 80)
    == "… → 531 ×3 → bridge 4 → 55050 ×2 → bridge 6 → 801 ×3 → [bridge 302]"
  expect title_on(six_patterns, 58, 40) == "… → 801 ×3 → [bridge 302]"
  expect title_on(six_patterns, 61, 80)
    == "[3 ×8] → 441 ×3 → bridge 4 → 51 ×4 → bridge 2 → 531 ×3 → bridge 4 → …"
  expect title_on(six_patterns, 61, 40) == "[3 ×8] → 441 ×3 → bridge 4 → …"
  expect title_on(six_patterns, 19, 40) == "… → [51 ×4] → bridge 2 → …"
}

test "while she's off the pattern, it shows where she would have been, with no mark" {
  routine = read_routine(six_patterns)
  var performance = Performance.of_routine(routine)
  for _ in 0..19 { performance.step() }

  performance.throw(9)
  expect title_at(performance, routine, 40) == "… → 51 ×4 → bridge 2 → …"
}

test "from 40 columns up, parts are whole, and an ellipsis stands just where some are left out" {
  routine = read_routine(each("3, 15", six_patterns, "51x1, {"441".repeat(5)}x10, 801x1"))
  parts = routine.sections().map(section => part_of(section).text)
  var performance = Performance.of_routine(routine)
  for current, section in routine.sections() {
    for columns in 40..=130 {
      shown = title_at(performance, routine, columns).split_text(" → ").map(part => "{part}")
      kept = shown.filter(part => part != "…")
      start = current - (kept.find("[{parts[current]}]") else panic("{shown} has no mark"))
      end = start + kept.size

      expect kept.map(part => part.replace("[", "").replace("]", "")) == parts[start..end]
      expect (shown.first() == "…") == (start > 0) and (shown.last() == "…") == (end < parts.size)
      fits = " {parts.join(" → ")}  3 balls ".char_count() <= columns
      expect (kept.size == parts.size) == fits
    }

    for _ in 0..section.beats() { performance.step() }
  }
}

// Three balls in this many digits, which don't repeat every few beats.
fn long_pattern(size: Size) -> Text {
  var text = ""
  for trick in ["531", "42", "4440", "3", "55500", "441"].repeat(10) {
    if text.size + trick.size <= size { text.add(trick) }
  }

  text.pad_end(size, '3')
}

// Long enough to have no name, and to fill the widest heading three times.
type Length = Int where 6 <= it <= 160
type Columns = Int where 40 <= it <= 100

fn check_place_is_in_sight(length: Size, columns: Size) {
  text = long_pattern(length)
  var performance = performing(text)
  for at in 0..length {
    title = title_at(performance, none, columns)
    (before, some(after)) = title.cut_text("[{text[at..at + 1]}]") else panic("{title} has no mark")
    start = at - before.trim_prefix("…").size
    end = at + 1 + after.trim_suffix("…").size
    expect before == if start > 0 { "…{text[start..at]}" } else { text[..at] }
    expect after == if end < length { "{text[at + 1..end]}…" } else { text[at + 1..] }

    // A pattern that fits is whole, and at 80 columns it's shown 50 digits at a time.
    if length <= min(columns - "   3 balls ".size, 50) { expect end - start == length }
    if columns == 80 {
      expect start == at / 50 * 50 and end == min(start + 50, length)
    }

    performance.step()
  }
}

test "from 40 columns up, her place in a pattern is marked among the digits around it" (
  length: Length,
  columns: Columns,
) {
  check_place_is_in_sight(length, columns)
}

test "her place is in sight when a pattern only just fits, or only just doesn't" {
  columns = each(40, 60, 61, 62, 63, 80)
  for length in columns - 13..=columns - 9 { check_place_is_in_sight(length, columns) }

  check_place_is_in_sight(151, columns)
}

test "the heading counts the balls" {
  (text, count) = each(("0", " 0 balls"), ("1", " 1 ball"), ("97531", " 5 balls"))
  var toy = Toy.juggling(text)
  expect toy.screen().lines()[0].trim_end().ends_with(count)
}

test "the heading marks the next throw, unless she has left the pattern" {
  var toy = Toy.juggling("531")
  _ = toy.press(right)
  expect toy.marked() == "3"
  _ = toy.press("9")
  expect toy.marked() == ""
}

test "typing the pattern's own throw isn't leaving the pattern" {
  var toy = Toy.juggling("531")
  _ = toy.press("5{left}")
  expect toy.marked() == "5"

  _ = toy.press("p3\rb51\r")
  _ = toy.press("{right.repeat(7)}4{left}")
  expect toy.marked() == "bridge 4"
}

test "the heading has a mark just when she's juggling as if she had changed nothing" (
  choice: Choice,
  moves: Moves,
) {
  var toy = Toy.juggling(samples[choice])

  // Rewinding to the start at the end passes each throw again.
  for move in moves + List.filled(moves.size, Move.rewind) {
    make_move(edit toy.app, move)
    actual = copy toy.app.performance
    var unchanged = performing(samples[choice])
    while unchanged.beat < actual.beat { unchanged.step() }

    height = unchanged.throw_on(actual.beat).height
    is_same = actual.schedule.waits.sorted() == unchanged.schedule.waits.sorted()
      and actual.throw_on(actual.beat).height == height
    expect toy.marked() == if is_same { "{height}" } else { "" }
  }
}

test "the heading follows a pattern that's too long for it" {
  var toy = Toy.juggling("{"3".repeat(100)}531")
  expect toy.press(right.repeat(100)).starts_with(" …531 ") and toy.marked() == "5"
}

test "on a narrow terminal, the heading of a long kept run marks each beat's throw" {
  var toy = Toy.juggling("531")
  toy.session.resize((each(40, 60), 24))
  toy.session.send_keys("{right.repeat(120)}k")
  for beat in reverse 0..120 {
    toy.session.send_keys(left)
    expect toy.marked() == "531"[beat % 3..beat % 3 + 1]
    expect toy.screen().lines()[0].ends_with("  3 balls")
  }
}
