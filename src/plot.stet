// Draws curves in Braille dots, of which a cell has two across and four down, and balls over them.
import extra/tui { Frame, Style }

// A position in cells from the top left. The middle of the first cell is (0.5, 0.5).
pub data Point { x: F64, y: F64 }

type Cell { dots: u32 = 0, style: Style = Style {}, has_ball: Bool = false }

pub type Plot { pub readonly columns: Size, pub readonly rows: Size, cells: List<Cell> }

const blank_braille: u32 = 0x2800
const dot_bits: [[u32; 2]; 4] = [[0x01, 0x08], [0x02, 0x10], [0x04, 0x20], [0x40, 0x80]]

pub fn Plot.new(columns: Size, rows: Size) -> Plot {
  Plot { columns, rows, cells: List.filled(columns * rows, Cell {}) }
}

// A cell has one style, so the last dot in it decides. A dot outside the plot is left out.
pub fn Plot.add_dot(edit self, point: Point, style: Style) {
  if @cells.is_empty() { return }

  across = (point.x * 2.0).floor().to_int(0, @columns * 2 - 1) else return
  down = (point.y * 4.0).floor().to_int(0, @rows * 4 - 1) else return
  edit cell = @cells[down / 4 * @columns + across / 2]
  cell.dots |= dot_bits[down % 4][across % 2]
  cell.style = style
}

// Add balls after the dots. One that would hide another goes in the nearest free cell of its row,
// so that they can always be counted.
pub fn Plot.add_ball(edit self, point: Point, style: Style) {
  if @cells.is_empty() { return }

  column = point.x.floor().to_int_clamped(0, @columns - 1)
  row_start = point.y.floor().to_int_clamped(0, @rows - 1) * @columns
  for distance in 0..@columns {
    for nearby in [column + distance, column - distance] {
      if 0 <= nearby < @columns and not @cells[row_start + nearby].has_ball {
        @cells[row_start + nearby] = Cell { style, has_ball: true }
        return
      }
    }
  }
}

// Empty cells leave the frame as it is.
pub fn Plot.draw(self, edit frame: Frame) {
  for at, cell in @cells {
    if cell.dots == 0 and not cell.has_ball { continue }

    braille = Char.of(blank_braille + cell.dots) else panic("all eight dots are Braille")
    frame.put(
      at % @columns,
      at / @columns,
      if cell.has_ball { "●" } else { "{braille}" },
      cell.style,
    )
  }
}

// The height of a thrown ball as a share of its peak, when `progress` of its flight is over.
pub fn parabola(progress: F64) -> F64 { 4.0 * progress * (1.0 - progress) }
