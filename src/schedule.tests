fn free_heights(schedule: Schedule) -> List<Int> {
  var free = List<Int>()
  for height in 0..=9 {
    if schedule.is_free(height) { free.push(height) }
  }

  free
}

test "a throw books its landing beat, and the other balls come a beat nearer" {
  var schedule = Schedule.new([0, 1, 2])
  schedule.throw(5)
  expect schedule.waits == [4, 0, 1]
  expect free_heights(schedule) == [2, 3, 5, 6, 7, 8, 9]
}

test "a refusal says which ball is in the way" {
  expect Schedule.new([0, 1, 4]).refusal(4) == :taken(2)
}

test "a ball in the hand has to be thrown, and an empty hand has to rest" {
  expect Schedule.new([0]).refusal(0) == :must_throw
  expect Schedule.new([1]).refusal(3) == :empty_hand
  expect free_heights(Schedule.new([1])) == [0]
}

expect free_heights(Schedule.new([0, 1, 2, 3, 4, 5, 6, 7, 8])) == [9]
expect free_heights(Schedule.new([])) == [0]

test "a throw can be taken back" {
  var schedule = Schedule.new([4, 0, 1])
  schedule.take_back(5)
  expect schedule.waits == [0, 1, 2]
}
