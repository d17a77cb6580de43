// A Session runs the view with no terminal.

// Returns the text on the screen after these keys are typed.
fn screen_after(keys: Str) -> Text {
  var app = App.new(), session = ui.Session.new((80, 24))
  session.send_keys(keys)
  frame = session.render((edit provider) => with ui.View = edit provider { show(edit app) })
  frame.text()
}

test "a digit throws the ball in the hand" {
  expect screen_after("").contains("lands A B C · ·")
  expect screen_after("5").contains("lands B C · · A")
}

test "a throw that would collide is refused" {
  screen = screen_after("54")
  expect screen.contains("That 4 would land on the same beat as ball A.")
  expect screen.contains("lands B C · · A")
}
