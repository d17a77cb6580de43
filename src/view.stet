// What the screen shows, and what each key does.
import extra/term_ui as ui
import ./app { App }
import ./forms
import ./heading
import ./layout { Help }
import ./messages
import ./stage

const key_help = [
  ("→", "step"),
  ("←", "rewind"),
  ("0-9", "throw"),
  ("k", "keep"),
  ("space", "play"),
  ("+-", "speed"),
  ("p", "pattern"),
  ("b", "bridge"),
  ("r", "routine"),
  ("q", "quit"),
]

pub fn show(edit app: App) {
  // No pattern has a q in it, so that quits even while she's typing.
  ui.intercept_keys(event => {
    is_quit = event is :key(:char('q'), :plain)
    if is_quit { ui.quit() }
    is_quit
  })

  ui.column(height: :fill, padding: (layout.margin, 0), () => {
    if app.form is none { show_performance(edit app) } else { show_form(edit app) }
  })
}

fn show_form(edit app: App) {
  if edit app.form is some(form) and forms.ask(edit form) is some(act) { app.start(act) }
  if ui.is_pressed(:escape) { app.form = none }
}

fn show_performance(edit app: App) {
  layout.show(
    Help { keys: key_help },
    messages.status(app),
    content_rows: stage.strip_rows.size,
    title: () => heading.show(app.performance, app.routine),
    content: () => ui.canvas((edit frame) => stage.draw(edit frame, app.performance, app.lag)),
  )

  handle_keys(edit app)
  if app.is_moving() and ui.every("tick", app.tick_length()) { app.tick() }
}

fn handle_keys(edit app: App) {
  if ui.is_pressed(:right) { app.step() }
  if ui.is_pressed(:left) or ui.is_pressed(:backspace) { app.rewind() }
  if ui.is_pressed(:char('k')) { app.keep() }
  if ui.is_pressed(:char(' ')) { app.toggle_playing() }
  if ui.is_pressed(:char('+')) or ui.is_pressed(:char('=')) { app.speed_up() }
  if ui.is_pressed(:char('-')) { app.slow_down() }
  if ui.is_pressed(:char('p')) { app.open_pattern_form() }
  if ui.is_pressed(:char('b')) { app.open_bridge_form() }
  if ui.is_pressed(:char('r')) { app.open_routine_form() }

  for height, digit in "0123456789".bytes {
    if ui.is_pressed(:char(Char(digit))) { app.throw(height) }
  }
}
