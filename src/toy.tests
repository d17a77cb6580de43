// The whole toy on a terminal that isn't there, and ways to read its screen. The tests of each
// module that draws or takes keys share these.
import extra/term_ui as ui
import extra/tui { Frame, Style }
import ./app { App }
import ./helpers { Move, cells_of }
import ./view

pub const right = "\x1b[C"
pub const left = "\x1b[D"
pub const up = "\x1b[A"
pub const down = "\x1b[B"
pub const escape = "\x1b"

// What generated tests choose from.
pub const all_keys = [
  "0",
  "1",
  "2",
  "3",
  "4",
  "5",
  "7",
  "9",
  "51",
  "\r",
  "\t",
  "\x7f",
  " ",
  "p",
  "b",
  "r",
  "k",
  ",",
  "x",
  "r3, 15x1, 801\r",
  "+",
  "é",
  right,
  left,
  up,
  down,
  escape,
]

// Few enough to draw the screen after each.
pub type Moves = List<Move> where it.size <= 20

pub data Toy { app: App, session: ui.Session }

pub fn Toy.new() -> Toy { Toy { app: App.new(), session: ui.Session.new((80, 24)) } }

pub fn Toy.juggling(text: Str) -> Toy {
  var toy = Toy.new()
  _ = toy.press("{text}\r")
  toy
}

pub fn Toy.frame(edit self) -> Frame {
  @session.render((edit provider) => with ui.View = edit provider { view.show(edit @app) })
}

pub fn Toy.screen(edit self) -> Text { @frame().text() }

pub fn Toy.wait(edit self, ticks: Int) {
  for _ in 0..ticks {
    @session.advance(@app.tick_length())
    _ = @screen()
  }
}

// Types the keys, and returns the screen once the picture has caught up.
pub fn Toy.press(edit self, keys: Str) -> Text {
  @session.send_keys(keys)
  _ = @screen()
  @wait(12)
  @screen()
}

// Returns the heading without the count of balls, and with brackets round what's marked.
pub fn title_of(frame: Frame, ball_count: Size) -> Text {
  line =
    frame.runs()[0].map(run => if run.style.reverse { "[{run.text}]" } else { run.text }).join("")
  title = line.trim_end().strip_suffix("  {ball_count.with_noun("ball", "balls")}")
    else panic("{line} doesn't end in its count")
  title.trim_end()
}

pub fn Toy.title(edit self) -> Text {
  title_of(@frame(), @app.performance.schedule.ball_count()).trim_prefix(" ")
}

// The part of the title that's in brackets, if any.
pub fn Toy.marked(edit self) -> Text {
  title = @title()
  (title.cut('[').1 else "").cut_last(']').0
}

// Whether this is the whole message, on one line and in this style.
pub fn Toy.says(edit self, message: Str, style: Style) -> Bool {
  frame = @frame()
  at = frame.text().lines().find_where(line => line.trim() == message) else return false
  cells_of(frame).all(cell => cell.row != at or cell.style == style)
}

// Returns what follows the title of a field or of a row of the strip, with single spaces.
pub fn row(screen: Str, title: Str) -> Text {
  for line in screen.lines() {
    padded = "{line} "
    if padded.cut_text(" {title} ").1 is some(rest) { return prose(rest) }
  }

  panic("no {title}")
}

// The screen's words, wherever its lines were broken.
pub fn prose(screen: Str) -> Text { screen.words().list().join(" ") }

pub fn has_line(screen: Str, text: Str) -> Bool { screen.lines().any(line => line.trim() == text) }
