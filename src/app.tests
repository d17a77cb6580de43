import ./helpers { app_juggling }

fn App.wait(edit self, ticks: Int) {
  for _ in 0..ticks { @tick() }
}

// The moment that the picture shows, in ticks.
fn App.moment(self) -> Int { @performance.beat * ticks_per_beat - @lag }

type Action = step | rewind | throw | refused_throw | keep | open

// On any beat of the pattern 3, a 5 is free and a 1 isn't.
fn App.act(edit self, action: Action) {
  match action {
    :step => @step()
    :rewind => @rewind()
    :throw => @throw(5)
    :refused_throw => @throw(1)
    :keep => @keep()
    :open => @open_pattern_form()
  }
}

test "stepping, rewinding, throwing, keeping or opening a form pauses the playing" {
  var app = app_juggling("3")
  app.toggle_playing()
  app.wait(each(0, 5, 24))
  app.act(each(Action.all))

  beat = app.performance.beat
  app.wait(24)
  expect not app.is_playing and not app.is_moving() and app.performance.beat == beat
}

test "the picture moves a tick at a time, in the direction that she went" {
  (action, direction) = each((Action.step, 1), (:throw, 1), (:rewind, -1), (:refused_throw, 0))
  var app = app_juggling("3")
  app.step()
  app.wait(12)

  app.act(action)
  for ticks in 0..=12 {
    expect app.moment() == 12 + direction * ticks
    app.tick()
  }

  expect not app.is_moving()
}

test "opening a form finishes the throw in the picture" {
  var app = app_juggling("3")
  app.step()
  app.open_pattern_form()
  expect app.moment() == 12
}

test "a refusal lasts until she does something else" {
  (attempt, refused) =
    each((Action.refused_throw, Refused.throw(1, :taken(1))), (:keep, :keep(:no_throws)))
  var app = app_juggling("3")
  app.act(attempt)
  app.wait(24)
  expect app.refused == refused

  if each(none, Action.step, Action.rewind, Action.throw, Action.open) is some(action) {
    app.act(action)
  } else {
    app.toggle_playing()
  }

  expect app.refused is none
}

test "a minute of playing has as many beats as the tempo says" {
  var app = app_juggling("3")
  for _ in 0..3 { app.slow_down() }
  for _ in 0..each(0..7) { app.speed_up() }

  app.toggle_playing()
  app.wait(1m.micros() / app.tick_length().micros())
  expect app.performance.beat == app.beats_per_minute() and app.lag == 0
}

test "a new pattern starts paused and a new routine playing, both at the speed that she chose" {
  var app = app_juggling("3")
  app.speed_up()
  routine = Routine.between(Pattern.parse("3"), Pattern.parse("51")) else panic("both have 3")
  app.start(each(Act.bridge(routine), Act.routine(routine, "3, 51")))
  expect app.is_playing and app.beats_per_minute() == 160
  expect app.latest_pattern().throws == [5, 1]

  app.start(:pattern(Pattern.parse("4")))
  expect not app.is_playing and app.beats_per_minute() == 160
}

test "keeping a run leaves her beat, her speed and the moment in the picture as they were" {
  var app = app_juggling("531")
  app.speed_up()
  app.toggle_playing()
  app.wait(each(25, 30, 36))

  moment = app.moment()
  app.keep()
  expect app.refused is none and not app.is_playing and app.beats_per_minute() == 160
  expect app.performance.beat == 3 and app.moment() == moment
}
