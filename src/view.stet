// What the screen shows, and what each key does.
import extra/term_ui as ui
import extra/tui { Run }
import ./app { App }
import ./palette { ball_name, muted, strong }
import ./pattern { digits }
import ./schedule { Height, Refusal, max_height }
import ./stage

const key_help = [
  ("→", "step"),
  ("←", "rewind"),
  ("0-9", "throw"),
  ("space", "play"),
  ("+-", "speed"),
  ("q", "quit"),
]

pub fn show(edit app: App) {
  ui.column(height: :fill, padding: (1, 0), () => {
    heading(app)
    ui.canvas((edit frame) => stage.draw(edit frame, app.performance, app.time()))
    ui.separator()
    status(app)
    ui.styled_text(key_help.flat_map(((key, action)) => {
      [Run { text: key, style: strong }, Run { text: " {action}  ", style: muted }]
    }))
  })

  handle_keys(edit app)
  if app.is_moving() and ui.every("tick", app.tick_length()) { app.tick() }
}

fn handle_keys(edit app: App) {
  if ui.is_pressed(:right) { app.step() }
  if ui.is_pressed(:left) or ui.is_pressed(:backspace) { app.rewind() }
  if ui.is_pressed(:char(' ')) { app.toggle_playing() }
  if ui.is_pressed(:char('+')) or ui.is_pressed(:char('=')) { app.speed_up() }
  if ui.is_pressed(:char('-')) { app.slow_down() }
  if ui.is_pressed(:char('q')) { ui.quit() }

  for height, digit in "0123456789".bytes {
    if ui.is_pressed(:char(Char(digit))) { app.throw(height) }
  }
}

fn heading(app: App) {
  ui.row(gap: 2, () => {
    ui.label(digits(app.performance.pattern.throws), style: strong, width: :fill)
    ui.label(app.performance.schedule.ball_count().with_noun("ball", "balls"))
  })
}

fn status(app: App) {
  if app.refused is some((height, refusal)) {
    ui.label(explain_refusal(height, refusal), style: palette.alarm)
  } else if app.is_playing {
    ui.label("Playing at {app.beats_per_minute()} beats a minute.")
  } else {
    ui.label(describe_next_throw(app))
  }
}

fn describe_next_throw(app: App) -> Text {
  beat = app.performance.beat
  next = app.performance.throw_on(beat)
  ball = app.performance.schedule.ball_at(0)
    else return "Beat {beat + 1}: no ball lands, so the hand rests with a 0."

  why = match next.source {
    :pattern => ""
    :player => ", as you chose"
    :way_back => ", to rejoin the pattern"
  }

  "Beat {beat + 1}: {ball_name(ball)} goes to beat {beat + next.height + 1} with "
    + "{a_throw(next.height)}{why}."
}

fn explain_refusal(height: Height, refusal: Refusal) -> Text {
  match refusal {
    :empty_hand => "No ball lands on this beat, so the only throw is 0."
    :must_throw => "A 0 is for an empty hand, and this one holds a ball."
    :taken(ball) => "That {height} would land on the same beat as ball {ball_name(ball)}."
  }
}

fn a_throw(height: Height) -> Text {
  if height == 8 { "an 8" } else { "a {height}" }
}
