// What the screen shows, and what each key does.
import extra/term_ui as ui
import ./app { App }
import ./collision
import ./field { Field }
import ./forms
import ./heading
import ./layout { Help, Message }
import ./palette { ball_name }
import ./pattern { digits }
import ./performance { RunProblem }
import ./schedule { Height, Refusal }
import ./stage
import ./strip

const key_help = [
  ("→", "step"),
  ("←", "rewind"),
  ("0-9", "throw"),
  ("k", "keep"),
  ("space", "play"),
  ("+-", "speed"),
  ("p", "pattern"),
  ("b", "bridge"),
  ("r", "routine"),
  ("q", "quit"),
]

pub fn show(edit app: App) {
  // No pattern has a q in it, so that quits even while she's typing.
  ui.intercept_keys(event => {
    is_quit = event is :key(:char('q'), :plain)
    if is_quit { ui.quit() }
    is_quit
  })

  ui.column(height: :fill, padding: (1, 0), () => {
    if app.form is none { show_performance(edit app) } else { show_form(edit app) }
  })
}

fn show_form(edit app: App) {
  if edit app.form is some(:pattern(typed)) {
    if forms.ask_for_pattern(edit typed) is some(pattern) { app.juggle(pattern) }
  }

  if edit app.form is some(:bridge(from, to)) {
    if forms.ask_for_bridge(edit from, edit to) is some(routine) { app.perform(routine) }
  }

  if edit app.form is some(:routine(typed)) {
    if forms.ask_for_routine(edit typed) is some(routine) { app.perform(routine) }
  }

  if ui.is_pressed(:escape) { app.form = none }
}

fn show_performance(edit app: App) {
  style = if app.refused is none { palette.plain } else { palette.alarm }
  layout.show(
    Help { keys: key_help },
    Message { text: status(app), style },
    content_rows: strip.Row.all.size,
    title: () => heading.show(app.performance, app.routine),
    content: () => ui.canvas((edit frame) => stage.draw(edit frame, app.performance, app.lag)),
  )

  handle_keys(edit app)
  if app.is_moving() and ui.every("tick", app.tick_length()) { app.tick() }
}

fn handle_keys(edit app: App) {
  if ui.is_pressed(:right) { app.step() }
  if ui.is_pressed(:left) or ui.is_pressed(:backspace) { app.rewind() }
  if ui.is_pressed(:char('k')) { app.keep() }
  if ui.is_pressed(:char(' ')) { app.toggle_playing() }
  if ui.is_pressed(:char('+')) or ui.is_pressed(:char('=')) { app.speed_up() }
  if ui.is_pressed(:char('-')) { app.slow_down() }
  if ui.is_pressed(:char('p')) { app.open(:pattern(Field(""))) }
  if ui.is_pressed(:char('b')) {
    app.open(:bridge(Field(digits(app.latest_pattern().throws)), Field("")))
  }

  if ui.is_pressed(:char('r')) { app.open(:routine(app.typed_routine)) }

  for height, digit in "0123456789".bytes {
    if ui.is_pressed(:char(Char(digit))) { app.throw(height) }
  }
}

fn status(app: App) -> Text {
  if app.refused is some(:throw(height, refusal)) { return explain_refusal(height, refusal) }
  if app.refused is some(:keep(problem)) { return explain_run_problem(problem) }
  if app.is_playing { return "Playing at {app.beats_per_minute()} beats a minute." }
  describe_next_throw(app)
}

fn describe_next_throw(app: App) -> Text {
  beat = app.performance.beat
  next = app.performance.throw_on(beat)
  ball = app.performance.schedule.ball_at(0)
    else return "Beat {beat + 1}: no ball lands, so the hand rests with a 0."

  why = match next.source {
    :pattern => ""
    :bridge => ", as part of a bridge"
    :player => ", as you chose"
    :way_back => ", to rejoin the pattern"
  }

  "Beat {beat + 1}: {ball_name(ball)} goes to beat {beat + next.height + 1} with "
    + "{a_throw(next.height)}{why}."
}

fn explain_refusal(height: Height, refusal: Refusal) -> Text {
  match refusal {
    :empty_hand => "No ball lands on this beat, so the only throw is 0."
    :must_throw => "A 0 is for an empty hand, and this one holds a ball."
    :taken(ball) => "That {height} would land on the same beat as ball {ball_name(ball)}."
  }
}

fn explain_run_problem(problem: RunProblem) -> Text {
  match problem {
    :no_throws => "Make a throw first."
    :not_a_pattern(:collides(throws, collisions)) =>
      "This run can't repeat. {collision.explain_run(throws, collisions)}"
    :not_a_pattern(:empty | :not_a_digit(_)) => panic("a run is one or more throws")
    :other_balls(needed, held) =>
      "This run can't repeat: it needs {needed.with_noun("ball", "balls")}, and you have {held}."
    :other_beats => "This run can't repeat: the beats ahead aren't booked as they were on beat 1."
  }
}

fn a_throw(height: Height) -> Text {
  if height == 8 { "an 8" } else { "a {height}" }
}
