// The screens on which the player types patterns. Each shows what it would do as she types.
import extra/term_ui as ui
import extra/tui { Run, Style }
import ./collision
import ./field { Field }
import ./footer
import ./heading
import ./notation { Mistake, read_routine }
import ./palette { muted, strong }
import ./pattern { Pattern, Problem, digits }
import ./performance { Performance }
import ./repertoire { Trick, tricks }
import ./routine { Routine }
import ./schedule { Height }
import ./stage
import ./strip

// Returns the pattern once she has entered one.
pub fn ask_for_pattern(edit typed: Field) -> Pattern? {
  ui.label("Juggling Beat by Beat", style: strong)
  ui.text("Each digit says how many beats pass before that ball is thrown again.", style: muted)
  is_entered = suggesting_input("Pattern", edit typed, tricks)

  keys = [("enter", "juggle"), ("↑↓", "suggestions"), ("esc", "back"), ("q", "quit")]
  pattern = Pattern.parse(typed.text) catch problem {
    show_problem("", problem, tricks, keys)
    return none
  }

  preview(Performance.new(pattern))
  footer.show("That works, with {balls(pattern.ball_count())}.", palette.good, keys)
  if is_entered { pattern } else { none }
}

// Returns the routine once she has entered two patterns that can be bridged.
pub fn ask_for_bridge(edit from: Field, edit to: Field) -> Routine? {
  ui.label("Find a bridge between two patterns", style: strong)
  if suggesting_input("From", edit from, tricks) { ui.focus("To") }
  partners = partners_of(from.text)
  is_entered = suggesting_input("To", edit to, partners)
  ui.autofocus("To")

  keys = [
    ("enter", "perform"),
    ("tab", "switch"),
    ("↑↓", "suggestions"),
    ("esc", "back"),
    ("q", "quit"),
  ]
  first = Pattern.parse(from.text) catch problem {
    show_problem("From: ", problem, tricks, keys)
    return none
  }

  second = Pattern.parse(to.text) catch problem {
    show_problem("To: ", problem, partners, keys)
    return none
  }

  routine = Routine.between(first, second) else {
    list_suggestions(partners)
    message = "No bridge: the first has {balls(first.ball_count())}, "
      + "and the second has {balls(second.ball_count())}."
    footer.show(message, palette.alarm, keys)
    return none
  }

  preview_routine(routine)
  (there, back) = (bridge_text(routine.bridges[0]), bridge_text(routine.bridges[1]))
  footer.show("Bridge there: {there}. Bridge back: {back}.", palette.good, keys)
  if is_entered { routine } else { none }
}

// Returns the routine once she has entered one that has no mistake.
pub fn ask_for_routine(edit typed: Text) -> Routine? {
  ui.label("Join patterns into a routine", style: strong)
  ui.text(
    "Put commas between them, as in 3, 51x6, 531. An x gives a count of rounds.",
    style: muted,
  )

  // A suggestion would replace all that she has typed, so the arrows have none.
  is_entered = input("Routine", edit typed)

  keys = [("enter", "perform"), ("esc", "back"), ("q", "quit")]
  routine = read_routine(typed) catch mistake {
    show_mistake(mistake, keys)
    return none
  }

  ui.with_size((columns, rows) => {
    heading.write_out(routine, columns, max_lines: max(rows - strip.Row.all.size, 1))
    preview_routine(routine)
  })

  footer.show(summary(routine), palette.good, keys)
  if is_entered { routine } else { none }
}

fn summary(routine: Routine) -> Text {
  throws = routine.bridges.sum(bridge => bridge.size)
  beats = routine.sections().sum(section => section.beats())
  "{routine.entries.size} patterns, {bridge_throws(throws)}, {beats} beats."
}

fn bridge_throws(count: Int) -> Text {
  if count == 1 { "1 bridge throw" } else { "{count} bridge throws" }
}

expect bridge_throws(1) == "1 bridge throw"

fn show_mistake(mistake: Mistake, keys: [(Str, Str)]) {
  (message, style): (Text, Style) = match mistake {
    :bad_pattern(at, problem) => return show_problem("Pattern {at + 1}: ", problem, tricks, keys)
    :space_in_count(at) =>
      ("Pattern {at + 1}: A count can't have a space in it. Is a comma missing?", palette.alarm)
    :bad_count(at) => ("Pattern {at + 1}: The count must be from 1 to 99.", palette.alarm)
    :alone => ("Add a comma and another pattern.", palette.plain)
    :other_balls(at, count, first_count) => (
      "No bridge: pattern 1 has {balls(first_count)}, and pattern {at + 1} has {balls(count)}.",
      palette.alarm,
    )
  }

  list_suggestions(tricks)
  footer.show(message, style, keys)
}

// Returns the other well-known patterns with as many balls as this one.
fn partners_of(typed: Str) -> List<Trick> {
  pattern = Pattern.parse(typed) catch _ { return [] }
  (ball_count, own_digits) = (pattern.ball_count(), digits(pattern.throws))
  tricks.filter(trick => trick.balls == ball_count and trick.digits != own_digits)
}

fn bridge_text(throws: [Height]) -> Text {
  if throws.is_empty() { "none needed" } else { digits(throws) }
}

// Returns true at Enter.
fn input(title: Str, edit typed: Text) -> Bool {
  var is_entered = false
  ui.row(() => {
    ui.label(title, style: if ui.has_focus(title) { strong } else { muted }, width: :fixed(9))
    is_entered = ui.text_input(title, edit typed)
  })

  is_entered
}

// Down goes through the suggestions in the order that they're listed, and Up goes back.
fn suggesting_input(title: Str, edit field: Field, suggestions: [Trick]) -> Bool {
  var typed = copy field.text
  is_entered = input(title, edit typed)
  field.retype(typed)

  if ui.has_focus(title) {
    if ui.is_pressed(:down) { field.browse(suggestions.map(trick => trick.digits), :next) }
    if ui.is_pressed(:up) {
      field.browse(suggestions.map(trick => trick.digits), :previous)
    }
  }

  is_entered
}

fn preview(performance: Performance) {
  ui.canvas((edit frame) => stage.draw(edit frame, performance))
}

// Shows the moment when the first pattern ends.
fn preview_routine(routine: Routine) {
  var performance = Performance.of_routine(routine)
  for _ in 0..routine.sections()[0].beats() { performance.step() }

  preview(performance)
}

fn show_problem(prefix: Str, problem: Problem, suggestions: [Trick], keys: [(Str, Str)]) {
  match problem {
    :collides(throws, collisions) =>
      ui.canvas((edit frame) => collision.draw(edit frame, throws, collisions))
    :empty | :not_a_digit(_) => list_suggestions(suggestions)
  }

  style = if problem is :empty { palette.plain } else { palette.alarm }
  footer.show(prefix + collision.explain(problem), style, keys)
}

fn list_suggestions(suggestions: [Trick]) {
  ui.column(height: :fill, gap: 1, padding: (0, 1), () => {
    for group in suggestions.chunks_by(trick => trick.balls) {
      var runs: List<Run> = [Run { text: "{group[0].balls} balls  ", style: muted }]
      for trick in group {
        runs.push(Run { text: trick.digits, style: strong })
        runs.push(Run { text: if trick.name.is_empty() { "   " } else { " {trick.name}   " } })
      }

      ui.styled_text(runs)
    }
  })
}

fn balls(count: Size) -> Text { count.with_noun("ball", "balls") }
