// The frame that a performance and a collision are both drawn in: a strip of titled rows at the
// foot, with room for arcs above it.
import extra/tui { Frame }
import ./palette { muted }

pub table Row | title: Str {
  lands       | "lands"
  free        | "free"
  throw       | "throw"
  beat        | "beat"
}

// The longest title and a space.
const titles_width = 6

// Where a strip's rows are. The arcs have the lines above `top`.
pub data Rows { top: Size, shown: [Row] }

pub fn Rows.line_of(self, row: Row) -> Int {
  @top + (@shown.find(row) else panic("a picture draws only on its own rows"))
}

// Draws the titles, and has `draw_beats` fill the frame to the right of them. That starts no
// further left than `min_left`. If the frame is too short, the last rows are lost.
pub fn draw(edit frame: Frame, shown: [Row], min_left: Size, draw_beats: fn(edit Frame, Rows)) {
  left = max(min_left, titles_width)
  rows = Rows { top: max(frame.rows - shown.size, 0), shown }
  for row in shown {
    frame.put(left - titles_width, rows.line_of(row), row.title.pad_start(titles_width - 1), muted)
  }

  var inner = Frame.new((max(frame.columns - left, 0), frame.rows))
  draw_beats(edit inner, rows)
  frame.put_frame(left, 0, inner)
}
