// Where each beat is across a picture.
import extra/tui { Frame, Style }

// `origin` is the column of beat 0, which may be far off the screen.
pub data Axis { origin: Int, beat_width: Int }

pub fn Axis.column_of(self, beat: Int) -> Int { @origin + beat * @beat_width }

// Writes text centered on a beat, unless the frame's edge would cut it.
pub fn Axis.put(self, edit frame: Frame, beat: Int, row: Int, text: Str, style: Style) {
  width = text.char_count()
  column = @column_of(beat) - width / 2
  if 0 <= column <= frame.columns - width { frame.put(column, row, text, style) }
}

// Writes a character with a space on each side, if the beats are wide enough for that.
pub fn Axis.put_padded(self, edit frame: Frame, beat: Int, row: Int, char: Str, style: Style) {
  @put(edit frame, beat, row, if @beat_width >= 3 { " {char} " } else { "{char}" }, style)
}

// The player counts beats from 1. If the widest number in sight leaves no gap before the next
// beat's, some are left out.
pub fn Axis.put_number(self, edit frame: Frame, beat: Int, row: Int, style: Style) {
  last_in_sight = (frame.columns - 1 - @origin) / @beat_width
  widest = "{last_in_sight + 1}".size
  if (beat + 1) % (widest + 1).ceil_div(@beat_width) == 0 {
    @put(edit frame, beat, row, "{beat + 1}", style)
  }
}
