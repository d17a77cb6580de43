// The whole toy on a terminal that isn't there, and ways to read its screen. The tests of each
// module that draws or takes keys share these.
import extra/term_ui as ui
import extra/tui { Frame }
import ./app { App }
import ./helpers { Move }
import ./view

pub const right = "\x1b[C"
pub const left = "\x1b[D"
pub const up = "\x1b[A"
pub const down = "\x1b[B"
pub const escape = "\x1b"

// What generated tests choose from.
pub const all_keys = [
  "0",
  "1",
  "2",
  "3",
  "4",
  "5",
  "7",
  "9",
  "51",
  "\r",
  "\t",
  "\x7f",
  " ",
  "p",
  "b",
  "r",
  "k",
  ",",
  "x",
  "r3, 15x1, 801\r",
  "+",
  "é",
  right,
  left,
  up,
  down,
  escape,
]

// Few enough to draw the screen after each.
pub type Moves = List<Move> where it.size <= 20

pub data Toy { app: App, session: ui.Session }

pub fn Toy.new() -> Toy { Toy { app: App.new(), session: ui.Session.new((80, 24)) } }

pub fn Toy.juggling(text: Str) -> Toy {
  var toy = Toy.new()
  _ = toy.press("{text}\r")
  toy
}

pub fn Toy.frame(edit self) -> Frame {
  @session.render((edit provider) => with ui.View = edit provider { view.show(edit @app) })
}

pub fn Toy.screen(edit self) -> Text { @frame().text() }

pub fn Toy.wait(edit self, ticks: Int) {
  for _ in 0..ticks {
    @session.advance(@app.tick_length())
    _ = @screen()
  }
}

// Types the keys, and returns the screen once the picture has caught up.
pub fn Toy.press(edit self, keys: Str) -> Text {
  @session.send_keys(keys)
  _ = @screen()
  @wait(12)
  @screen()
}

pub fn Toy.make(edit self, move: Move) {
  match move {
    :step => @app.step()
    :rewind => @app.rewind()
    :throw(height) => @app.throw(height)
  }
}

// The part of the heading that's marked as current.
pub fn Toy.marked(edit self) -> Text {
  @frame().runs()[0].filter(run => run.style.reverse).map(run => run.text).join("")
}

// The heading, without its count of balls.
pub fn title(screen: Str) -> Text {
  words = screen.lines()[0].words().list()
  words[..words.size - 2].join(" ")
}

// Returns a row of the strip, with single spaces.
pub fn row(screen: Str, title: Str) -> Text {
  line = screen.lines().first_where(line => line.contains("{title} ")) else panic("no {title}")
  (line.cut_text(title).1 else "").words().list().join(" ")
}

pub fn Toy.text_in(edit self, title: Str) -> Text {
  screen = @screen()
  typed = screen.lines().filter_map(line => line.strip_prefix(" {title}"))[0]
  "{typed.trim()}"
}

// The screen's words, wherever its lines were broken.
pub fn prose(screen: Str) -> Text { screen.words().list().join(" ") }

pub fn has_line(screen: Str, text: Str) -> Bool { screen.lines().any(line => line.trim() == text) }

pub fn has_rows(screen: Str, titles: [Str]) -> Bool {
  titles.all(title => screen.lines().any(line => line.contains(" {title} ")))
}
