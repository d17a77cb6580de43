// What a form draws between its fields and its message.
import extra/term_ui as ui
import extra/tui { Run }
import ./collision
import ./outline
import ./palette { muted, strong }
import ./pattern { Collision }
import ./performance { Performance }
import ./repertoire { Trick }
import ./routine { Section }
import ./schedule { Height }
import ./stage

pub type Picture =
  | suggestions(List<Trick>)
  | collision(throws: List<Height>, collisions: List<Collision>)
  | preview(Performance)
  | written_out(sections: List<Section>, preview: Performance)

// Arcs, suggestions and all but the first line of a routine make do with the rows that are left.
pub fn Picture.least_rows(self) -> Size {
  match self {
    :suggestions(_) => 0
    :collision(_, _) => collision.strip_rows.size
    :preview(_) => stage.strip_rows.size
    :written_out(_, _) => 1 + stage.strip_rows.size
  }
}

pub fn Picture.show(self) {
  match self {
    // By itself, the list would take the rows that it wants from the message.
    :suggestions(suggestions) => ui.with_size((_, _) => list_suggestions(suggestions))
    :collision(throws, collisions) =>
      ui.canvas((edit frame) => collision.draw(edit frame, throws, collisions))
    :preview(performance) => show_preview(performance)
    :written_out(sections, performance) => ui.with_size((columns, rows) => {
      later_lines = max(rows - @least_rows(), 0)
      for line in outline.lines_of(sections, columns, max_lines: 1 + later_lines) {
        ui.styled_text(line, wraps: false)
      }

      show_preview(performance)
    })
  }
}

fn show_preview(performance: Performance) {
  ui.canvas((edit frame) => stage.draw(edit frame, performance))
}

fn list_suggestions(suggestions: [Trick]) {
  ui.column(height: :fill, gap: 1, padding: (0, 1), () => {
    for group in suggestions.chunks_by(trick => trick.balls) {
      var runs: List<Run> = [Run { text: "{group[0].balls} balls  ", style: muted }]
      for trick in group {
        runs.push(Run { text: trick.digits, style: strong })
        runs.push(Run { text: if trick.name.is_empty() { "   " } else { " {trick.name}   " } })
      }

      ui.styled_text(runs)
    }
  })
}
