// What several modules' tests share: performances to try, a plain model of juggling, and a way to
// read a picture.
import extra/tui { Frame, Style }
import ./app { App }
import ./pattern { Pattern, Problem }
import ./performance { Performance }
import ./schedule { Height }

pub type Move = step | rewind | throw(Height)
pub type Choice = Int where 0 <= it < 10

pub const samples = ["0", "1", "3", "51", "504", "97531", "900", "9", "88441", "123456789"]

// Returns every pattern that has up to this many digits.
pub fn short_patterns(max_size: Size) -> List<Pattern> {
  var patterns = List<Pattern>()
  for size in 1..=max_size {
    for number in 0..10.pow(size) {
      patterns.push(Pattern.parse(number.zero_pad(size)) catch _ { continue })
    }
  }

  patterns
}

pub fn problem_in(text: Str) -> Problem {
  _ = Pattern.parse(text) catch problem { return problem }
  panic("{text} is a pattern")
}

pub fn performing(text: Str) -> Performance { Performance.new(Pattern.parse(text)) }

pub fn app_juggling(text: Str) -> App {
  var app = App.new()
  app.start(:pattern(Pattern.parse(text)))
  app
}

// A move that isn't allowed leaves the performance as it was.
pub fn make_move(edit app: App, move: Move) {
  match move {
    :step => app.step()
    :rewind => app.rewind()
    :throw(height) => app.throw(height)
  }
}

pub fn after_moves(choice: Choice, moves: [Move]) -> Performance {
  var app = app_juggling(samples[choice])
  for move in moves { make_move(edit app, move) }

  app.performance
}

// In this model, bit n of a state is set if a ball lands n beats from now.
pub fn next_states(state: Int) -> List<Int> {
  if state % 2 == 0 { return [state / 2] }

  var states = List<Int>()
  for height in 1..=9 {
    if (state & (1 << height)) == 0 { states.push((state | (1 << height)) / 2) }
  }

  states
}

// Makes the throws one by one, and returns the first beat that two of them land on, with the beats
// that they were made on. A 0 lands on its own beat, and the beats count from 1.
pub fn first_mishap(throws: [Height]) -> (Int, List<Int>)? {
  var arrivals = Map<Int, List<Int>>()
  for beat in 1..=throws.size + 9 {
    arrivals.get_or_insert(beat + throws[(beat - 1) % throws.size], []).push(beat)
    if arrivals.get(beat) is some(thrown) and thrown.size > 1 { return (beat, thrown) }
  }

  none
}

pub data Cell { column: Int, row: Int, char: Char, style: Style }

pub fn Cell.has_dots(self) -> Bool { 0x2800 <= Int(@char) <= 0x28ff }

// Returns the cells that aren't blank, in reading order.
pub fn cells_of(frame: Frame) -> List<Cell> {
  var cells = List<Cell>()
  for row, runs in frame.runs() {
    var column = 0
    for run in runs {
      for char in run.text.chars {
        if char != ' ' { cells.push(Cell { column, row, char, style: run.style }) }
        column += 1
      }
    }
  }

  cells
}
