// The screens on which the player types patterns. Each shows what it would do as she types.
import extra/term_ui as ui
import ./app { Act, Form }
import ./field { Direction, Field }
import ./layout { Help }
import ./palette { muted, strong }
import ./pattern { Pattern }
import ./repertoire { Trick, tricks }
import ./verdict { judge, partners_of }

// What a form has around its fields. `action` is what Enter does, in the key help.
data Page {
  title: Text,
  explanation: Text = "",
  action: Text,
  field_count: Size = 1,
  has_suggestions: Bool = true,
}

const pattern_page = Page {
  title: "Juggling Beat by Beat",
  explanation: "Each digit says how many beats pass before that ball is thrown again.",
  action: "juggle",
}

const bridge_page = Page {
  title: "Find a bridge between two patterns",
  action: "perform",
  field_count: 2,
}

const routine_page = Page {
  title: "Join patterns into a routine",
  explanation: "Put commas between them, as in 3, 51x6, 531. An x gives a count of rounds.",
  action: "perform",
  // A suggestion would replace all that she has typed.
  has_suggestions: false,
}

// Shows the form, and returns what she has chosen once she enters text that has no mistake.
pub fn ask(edit form: Form) -> Act? {
  page = page_of(form)

  // This is from before this pass's key. The view runs again after one, so it catches up.
  verdict = judge(form)
  var is_entered = false
  layout.show(
    Help { explanation: page.explanation, keys: page.keys() },
    verdict.message,
    content_rows: page.field_count + verdict.picture.least_rows(),
    title: () => ui.label(page.title, style: strong),
    content: () => {
      is_entered = show_fields(edit form)
      verdict.picture.show()
    },
  )

  if is_entered { verdict.act } else { none }
}

fn page_of(form: Form) -> Page {
  match form {
    :pattern(_) => pattern_page
    :bridge(_, _) => bridge_page
    :routine(_) => routine_page
  }
}

fn Page.keys(self) -> List<(Str, Str)> {
  var keys: List<(Str, Str)> = [("enter", @action)]
  if @field_count > 1 { keys.push(("tab", "switch")) }
  if @has_suggestions { keys.push(("↑↓", "suggestions")) }
  keys.extend([("esc", "back"), ("q", "quit")])
  keys
}

// Returns true at Enter in the last field.
fn show_fields(edit form: Form) -> Bool {
  match edit form {
    :pattern(field) => suggesting_input("Pattern", edit field, () => tricks)
    :bridge(from, to) => {
      if suggesting_input("From", edit from, () => tricks) { ui.focus("To") }
      is_entered = suggesting_input("To", edit to, () => suggestions_for_to(from.text))
      ui.autofocus("To")
      is_entered
    }
    :routine(typed) => input("Routine", edit typed)
  }
}

fn suggestions_for_to(from: Str) -> List<Trick> {
  partners_of(Pattern.parse(from) catch _ { return [] })
}

// Returns true at Enter.
fn input(title: Str, edit typed: Text) -> Bool {
  var is_entered = false
  ui.row(() => {
    ui.label(title, style: if ui.has_focus(title) { strong } else { muted }, width: :fixed(9))
    is_entered = ui.text_input(title, edit typed)
  })

  is_entered
}

// Down goes through the suggestions in the order that they're listed, and Up goes back. They're
// only worked out at an arrow, since To's depend on a pattern that may be long.
fn suggesting_input(title: Str, edit field: Field, suggestions: fn() -> List<Trick>) -> Bool {
  var typed = copy field.text
  is_entered = input(title, edit typed)
  field.retype(typed)

  if ui.has_focus(title) and pressed_arrow() is some(direction) {
    field.browse(suggestions().map(trick => trick.digits), direction)
  }

  is_entered
}

fn pressed_arrow() -> Direction? {
  if ui.is_pressed(:down) { :next } else if ui.is_pressed(:up) { :previous } else { none }
}
