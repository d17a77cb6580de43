// The screens on which the player types patterns. Each shows what it would do as she types.
import extra/term_ui as ui
import extra/tui { Run }
import ./collision
import ./footer
import ./palette { muted, strong }
import ./pattern { Pattern, Problem }
import ./performance { Performance }
import ./repertoire { Trick, tricks }
import ./stage

// Returns the pattern once she has entered one.
pub fn ask_for_pattern(edit typed: Text) -> Pattern? {
  ui.label("Juggling Beat by Beat", style: strong)
  ui.text("Each digit says how many beats pass before that ball is thrown again.", style: muted)
  is_entered = field("Pattern", edit typed, tricks)

  keys = [("enter", "juggle"), ("↑↓", "suggestions"), ("esc", "back"), ("q", "quit")]
  pattern = Pattern.parse(typed) catch problem {
    show_problem(problem, tricks, keys)
    return none
  }

  preview(Performance.new(pattern))
  footer.show("That works, with {balls(pattern)}.", palette.good, keys)
  if is_entered { pattern } else { none }
}

// Returns true at Enter.
fn field(title: Str, edit typed: Text, suggestions: [Trick]) -> Bool {
  var is_entered = false
  ui.row(() => {
    ui.label(title, style: if ui.has_focus(title) { strong } else { muted }, width: :fixed(9))
    is_entered = ui.text_input(title, edit typed)
  })

  // Down goes through the suggestions in the order that they're listed, and Up goes back.
  if ui.has_focus(title) and not suggestions.is_empty() {
    at = suggestions.find_where(trick => trick.digits == typed)
    if ui.is_pressed(:down) {
      typed = suggestions[((at else -1) + 1) % suggestions.size].digits
    }

    if ui.is_pressed(:up) {
      typed = suggestions[((at else 0) - 1).floor_mod(suggestions.size)].digits
    }
  }

  is_entered
}

fn preview(performance: Performance) {
  ui.canvas((edit frame) => stage.draw(edit frame, performance, 0))
}

fn show_problem(problem: Problem, suggestions: [Trick], keys: [(Str, Str)]) {
  match problem {
    :collides(throws, collisions) =>
      ui.canvas((edit frame) => collision.draw(edit frame, throws, collisions))
    :empty | :not_a_digit(_) => list_suggestions(suggestions)
  }

  style = if problem is :empty { palette.plain } else { palette.alarm }
  footer.show(collision.explain(problem), style, keys)
}

fn list_suggestions(suggestions: [Trick]) {
  ui.column(height: :fill, gap: 1, padding: (0, 1), () => {
    for group in suggestions.chunks_by(trick => trick.balls) {
      var runs: List<Run> = [Run { text: "{group[0].balls} balls  ", style: muted }]
      for trick in group {
        runs.push(Run { text: trick.digits, style: strong })
        runs.push(Run { text: if trick.name.is_empty() { "   " } else { " {trick.name}   " } })
      }

      ui.styled_text(runs)
    }
  })
}

fn balls(pattern: Pattern) -> Text { pattern.ball_count().with_noun("ball", "balls") }
