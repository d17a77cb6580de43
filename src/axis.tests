import ./helpers { cells_of }

test "each number stands apart, under its beat, as the numbers get longer" {
  (beat_width, digit_count, shift) = (each(1..=7), each(1..=6), each(0..40))

  // The first number of one more digit is `shift` columns from the left edge.
  axis = Axis { origin: shift - (10.pow(digit_count) - 1) * beat_width, beat_width }
  var frame = Frame.new((40, 1))
  for beat in max(10.pow(digit_count) - 50, 0)..10.pow(digit_count) + 50 {
    axis.put_number(edit frame, beat, 0, Style {})
  }

  cells = cells_of(frame)
  var at = 0
  for number in frame.text().words() {
    beat = (number.to_int() else panic("{number} isn't a number")) - 1
    expect cells[at + number.size / 2].column == axis.column_of(beat)
    at += number.size
  }

  expect at > 0
}
