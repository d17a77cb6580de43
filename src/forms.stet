// The screens on which the player types patterns. Each shows what it would do as she types.
import extra/term_ui as ui
import ./app { Act }
import ./field { Field }
import ./layout { Help, Message }
import ./messages
import ./notation { Mistake, read_routine }
import ./palette { muted, strong }
import ./pattern { Pattern, Problem, digits }
import ./performance { Performance }
import ./picture { Picture }
import ./repertoire { Trick, tricks }
import ./routine { Routine }

// What a form makes of the text in its fields.
data Answer { message: Message, picture: Picture, act: Act? = none }

// Returns the pattern once she has entered one.
pub fn ask_for_pattern(edit typed: Field) -> Act? {
  help = Help {
    explanation: "Each digit says how many beats pass before that ball is thrown again.",
    keys: [("enter", "juggle"), ("↑↓", "suggestions"), ("esc", "back"), ("q", "quit")],
  }

  answer = answer_pattern(typed.text)
  var is_entered = false
  show_form("Juggling Beat by Beat", help, answer, field_count: 1, () => {
    is_entered = suggesting_input("Pattern", edit typed, tricks)
  })

  if is_entered { answer.act } else { none }
}

// Returns the routine once she has entered two patterns that can be bridged.
pub fn ask_for_bridge(edit from: Field, edit to: Field) -> Act? {
  keys = [
    ("enter", "perform"),
    ("tab", "switch"),
    ("↑↓", "suggestions"),
    ("esc", "back"),
    ("q", "quit"),
  ]

  partners = partners_of(from.text)
  answer = answer_bridge(from.text, to.text, partners)
  var is_entered = false
  show_form("Find a bridge between two patterns", Help { keys }, answer, field_count: 2, () => {
    if suggesting_input("From", edit from, tricks) { ui.focus("To") }
    is_entered = suggesting_input("To", edit to, partners)
    ui.autofocus("To")
  })

  if is_entered { answer.act } else { none }
}

// Returns the routine once she has entered one that has no mistake.
pub fn ask_for_routine(edit typed: Text) -> Act? {
  help = Help {
    explanation: "Put commas between them, as in 3, 51x6, 531. An x gives a count of rounds.",
    keys: [("enter", "perform"), ("esc", "back"), ("q", "quit")],
  }

  answer = answer_routine(typed)
  var is_entered = false
  show_form("Join patterns into a routine", help, answer, field_count: 1, () => {
    // A suggestion would replace all that she has typed, so the arrows have none.
    is_entered = input("Routine", edit typed)
  })

  if is_entered { answer.act } else { none }
}

// The answer is from before this pass's key. The view runs again after one, so it catches up.
fn show_form(title: Str, help: Help, answer: Answer, field_count: Size, fields: fn()) {
  layout.show(
    help,
    answer.message,
    content_rows: field_count + answer.picture.least_rows(),
    title: () => ui.label(title, style: strong),
    content: () => {
      fields()
      answer.picture.show()
    },
  )
}

fn answer_pattern(typed: Str) -> Answer {
  pattern = Pattern.parse(typed) catch problem { return answer_problem("", problem, tricks) }
  Answer {
    message: messages.for_pattern(pattern),
    picture: :preview(Performance.new(pattern)),
    act: :pattern(pattern),
  }
}

fn answer_bridge(from: Str, to: Str, partners: [Trick]) -> Answer {
  first = Pattern.parse(from) catch problem { return answer_problem("From: ", problem, tricks) }
  second = Pattern.parse(to) catch problem { return answer_problem("To: ", problem, partners) }
  routine = Routine.between(first, second) else return Answer {
    message: messages.for_no_bridge(first, second),
    picture: :suggestions(partners),
  }

  message = messages.for_bridges(routine.bridges[0], routine.bridges[1])
  Answer { message, picture: :preview(after_first_pattern(routine)), act: :bridge(routine) }
}

fn answer_routine(typed: Str) -> Answer {
  routine = read_routine(typed) catch mistake { return answer_mistake(mistake) }
  Answer {
    message: messages.for_routine(routine),
    picture: :written_out(routine.sections(), after_first_pattern(routine)),
    act: :routine(routine, typed),
  }
}

fn answer_mistake(mistake: Mistake) -> Answer {
  picture: Picture = if mistake is :bad_pattern(_, problem) {
    picture_of(problem, tricks)
  } else {
    :suggestions(tricks)
  }

  Answer { message: messages.for_mistake(mistake), picture }
}

fn answer_problem(prefix: Str, problem: Problem, suggestions: [Trick]) -> Answer {
  Answer {
    message: messages.for_problem(prefix, problem),
    picture: picture_of(problem, suggestions),
  }
}

fn picture_of(problem: Problem, suggestions: [Trick]) -> Picture {
  match problem {
    :collides(throws, collisions) => :collision(throws, collisions)
    :empty | :not_a_digit(_) => :suggestions(suggestions)
  }
}

// Returns the other well-known patterns with as many balls as this one.
fn partners_of(typed: Str) -> List<Trick> {
  pattern = Pattern.parse(typed) catch _ { return [] }
  (ball_count, own_digits) = (pattern.ball_count(), digits(pattern.throws))
  tricks.filter(trick => trick.balls == ball_count and trick.digits != own_digits)
}

// Returns true at Enter.
fn input(title: Str, edit typed: Text) -> Bool {
  var is_entered = false
  ui.row(() => {
    ui.label(title, style: if ui.has_focus(title) { strong } else { muted }, width: :fixed(9))
    is_entered = ui.text_input(title, edit typed)
  })

  is_entered
}

// Down goes through the suggestions in the order that they're listed, and Up goes back.
fn suggesting_input(title: Str, edit field: Field, suggestions: [Trick]) -> Bool {
  var typed = copy field.text
  is_entered = input(title, edit typed)
  field.retype(typed)

  if ui.has_focus(title) {
    if ui.is_pressed(:down) { field.browse(suggestions.map(trick => trick.digits), :next) }
    if ui.is_pressed(:up) {
      field.browse(suggestions.map(trick => trick.digits), :previous)
    }
  }

  is_entered
}

fn after_first_pattern(routine: Routine) -> Performance {
  var performance = Performance.of_routine(routine)
  for _ in 0..routine.sections()[0].beats() { performance.step() }

  performance
}
