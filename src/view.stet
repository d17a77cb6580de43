// What the screen shows, and what each key does.
import extra/term_ui as ui
import ./app { App }
import ./palette { ball_name }
import ./schedule { Height, Refusal, max_height }

pub fn show(edit app: App) {
  var strip = "lands"
  for wait in 0..=max_height {
    strip.add(if app.schedule.ball_at(wait) is some(ball) { " {ball_name(ball)}" } else { " ·" })
  }

  ui.label(strip)
  if app.refused is some((height, refusal)) {
    ui.label(explain_refusal(height, refusal), style: palette.alarm)
  }

  for height in 0..=max_height {
    if ui.is_pressed(:char(Char(u8('0') + u8(height)))) { app.throw(height) }
  }

  if ui.is_pressed(:char('q'), help: "quit") { ui.quit() }
  ui.key_help()
}

fn explain_refusal(height: Height, refusal: Refusal) -> Text {
  match refusal {
    :empty_hand => "No ball lands on this beat, so the only throw is 0."
    :must_throw => "A 0 is for an empty hand, and this one holds a ball."
    :taken(ball) => "That {height} would land on the same beat as ball {ball_name(ball)}."
  }
}
