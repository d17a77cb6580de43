// The screens on which the player types patterns. Each shows what it would do as she types.
import extra/term_ui as ui
import extra/tui { Run }
import ./collision
import ./field { Field }
import ./layout { Help, Message }
import ./messages
import ./notation { Mistake, read_routine }
import ./outline
import ./palette { muted, strong }
import ./pattern { Collision, Pattern, Problem, digits }
import ./performance { Performance }
import ./repertoire { Trick, tricks }
import ./routine { Routine }
import ./schedule { Height }
import ./stage

// What a form shows between its fields and its message. `b` has a bridge, and `r` a routine.
type Picture =
  | suggestions(List<Trick>)
  | collision(throws: List<Height>, collisions: List<Collision>)
  | pattern(Pattern)
  | bridge(Routine)
  | routine(Routine)

// What a form makes of the text in its fields.
data Answer { picture: Picture, message: Message }

// Returns the pattern once she has entered one.
pub fn ask_for_pattern(edit typed: Field) -> Pattern? {
  help = Help {
    explanation: "Each digit says how many beats pass before that ball is thrown again.",
    keys: [("enter", "juggle"), ("↑↓", "suggestions"), ("esc", "back"), ("q", "quit")],
  }

  answer = answer_pattern(typed.text)
  var is_entered = false
  show_form("Juggling Beat by Beat", help, answer, field_count: 1, () => {
    is_entered = suggesting_input("Pattern", edit typed, tricks)
  })

  if is_entered and answer.picture is :pattern(pattern) { pattern } else { none }
}

// Returns the routine once she has entered two patterns that can be bridged.
pub fn ask_for_bridge(edit from: Field, edit to: Field) -> Routine? {
  keys = [
    ("enter", "perform"),
    ("tab", "switch"),
    ("↑↓", "suggestions"),
    ("esc", "back"),
    ("q", "quit"),
  ]

  partners = partners_of(from.text)
  answer = answer_bridge(from.text, to.text, partners)
  var is_entered = false
  show_form("Find a bridge between two patterns", Help { keys }, answer, field_count: 2, () => {
    if suggesting_input("From", edit from, tricks) { ui.focus("To") }
    is_entered = suggesting_input("To", edit to, partners)
    ui.autofocus("To")
  })

  if is_entered and answer.picture is :bridge(routine) { routine } else { none }
}

// Returns the routine once she has entered one that has no mistake.
pub fn ask_for_routine(edit typed: Text) -> Routine? {
  help = Help {
    explanation: "Put commas between them, as in 3, 51x6, 531. An x gives a count of rounds.",
    keys: [("enter", "perform"), ("esc", "back"), ("q", "quit")],
  }

  answer = answer_routine(typed)
  var is_entered = false
  show_form("Join patterns into a routine", help, answer, field_count: 1, () => {
    // A suggestion would replace all that she has typed, so the arrows have none.
    is_entered = input("Routine", edit typed)
  })

  if is_entered and answer.picture is :routine(routine) { routine } else { none }
}

// The answer is from before this pass's key. The view runs again after one, so it catches up.
fn show_form(title: Str, help: Help, answer: Answer, field_count: Size, fields: fn()) {
  layout.show(
    help,
    answer.message,
    content_rows: field_count + least_rows(answer.picture),
    title: () => ui.label(title, style: strong),
    content: () => {
      fields()
      show_picture(answer.picture)
    },
  )
}

fn answer_pattern(typed: Str) -> Answer {
  pattern = Pattern.parse(typed) catch problem { return answer_problem("", problem, tricks) }
  Answer { message: messages.for_pattern(pattern), picture: :pattern(pattern) }
}

fn answer_bridge(from: Str, to: Str, partners: [Trick]) -> Answer {
  first = Pattern.parse(from) catch problem { return answer_problem("From: ", problem, tricks) }
  second = Pattern.parse(to) catch problem { return answer_problem("To: ", problem, partners) }
  routine = Routine.between(first, second) else return Answer {
    message: messages.for_no_bridge(first, second),
    picture: :suggestions(partners),
  }

  message = messages.for_bridges(routine.bridges[0], routine.bridges[1])
  Answer { message, picture: :bridge(routine) }
}

fn answer_routine(typed: Str) -> Answer {
  routine = read_routine(typed) catch mistake { return answer_mistake(mistake) }
  Answer { message: messages.for_routine(routine), picture: :routine(routine) }
}

fn answer_mistake(mistake: Mistake) -> Answer {
  picture: Picture = if mistake is :bad_pattern(_, problem) {
    picture_of(problem, tricks)
  } else {
    :suggestions(tricks)
  }

  Answer { message: messages.for_mistake(mistake), picture }
}

fn answer_problem(prefix: Str, problem: Problem, suggestions: [Trick]) -> Answer {
  Answer {
    message: messages.for_problem(prefix, problem),
    picture: picture_of(problem, suggestions),
  }
}

fn picture_of(problem: Problem, suggestions: [Trick]) -> Picture {
  match problem {
    :collides(throws, collisions) => :collision(throws, collisions)
    :empty | :not_a_digit(_) => :suggestions(suggestions)
  }
}

// Returns the other well-known patterns with as many balls as this one.
fn partners_of(typed: Str) -> List<Trick> {
  pattern = Pattern.parse(typed) catch _ { return [] }
  (ball_count, own_digits) = (pattern.ball_count(), digits(pattern.throws))
  tricks.filter(trick => trick.balls == ball_count and trick.digits != own_digits)
}

// Returns true at Enter.
fn input(title: Str, edit typed: Text) -> Bool {
  var is_entered = false
  ui.row(() => {
    ui.label(title, style: if ui.has_focus(title) { strong } else { muted }, width: :fixed(9))
    is_entered = ui.text_input(title, edit typed)
  })

  is_entered
}

// Down goes through the suggestions in the order that they're listed, and Up goes back.
fn suggesting_input(title: Str, edit field: Field, suggestions: [Trick]) -> Bool {
  var typed = copy field.text
  is_entered = input(title, edit typed)
  field.retype(typed)

  if ui.has_focus(title) {
    if ui.is_pressed(:down) { field.browse(suggestions.map(trick => trick.digits), :next) }
    if ui.is_pressed(:up) {
      field.browse(suggestions.map(trick => trick.digits), :previous)
    }
  }

  is_entered
}

// Arcs, suggestions and all but the first line of a routine make do with the rows that are left.
fn least_rows(picture: Picture) -> Size {
  match picture {
    :suggestions(_) => 0
    :collision(_, _) => collision.strip_rows.size
    :pattern(_) | :bridge(_) => stage.strip_rows.size
    :routine(_) => 1 + stage.strip_rows.size
  }
}

fn show_picture(picture: Picture) {
  match picture {
    // By itself, the list would take the rows that it wants from the message.
    :suggestions(suggestions) => ui.with_size((_, _) => list_suggestions(suggestions))
    :collision(throws, collisions) =>
      ui.canvas((edit frame) => collision.draw(edit frame, throws, collisions))
    :pattern(pattern) => preview(Performance.new(pattern))
    :bridge(routine) => preview_routine(routine)
    :routine(routine) => ui.with_size((columns, rows) => {
      max_lines = max(rows - stage.strip_rows.size, 1)
      for line in outline.lines_of(routine.sections(), columns, max_lines) {
        ui.styled_text(line, wraps: false)
      }

      preview_routine(routine)
    })
  }
}

fn preview(performance: Performance) {
  ui.canvas((edit frame) => stage.draw(edit frame, performance))
}

// Shows the moment when the first pattern ends.
fn preview_routine(routine: Routine) {
  var performance = Performance.of_routine(routine)
  for _ in 0..routine.sections()[0].beats() { performance.step() }

  preview(performance)
}

fn list_suggestions(suggestions: [Trick]) {
  ui.column(height: :fill, gap: 1, padding: (0, 1), () => {
    for group in suggestions.chunks_by(trick => trick.balls) {
      var runs: List<Run> = [Run { text: "{group[0].balls} balls  ", style: muted }]
      for trick in group {
        runs.push(Run { text: trick.digits, style: strong })
        runs.push(Run { text: if trick.name.is_empty() { "   " } else { " {trick.name}   " } })
      }

      ui.styled_text(runs)
    }
  })
}
