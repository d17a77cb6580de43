// The state of the toy, and what the player can do to it.
import ./field { Field }
import ./pattern { Pattern, digits }
import ./performance { Performance, RunProblem }
import ./routine { Routine }
import ./schedule { Height, Refusal }

// The picture moves in ticks, and the rules in whole beats.
pub const ticks_per_beat = 12

// In beats a minute.
const tempos = [40, 60, 90, 120, 160, 210, 280]

type Tempo = Int where 0 <= it < tempos.size

// A screen for typing, with what has been typed on it.
pub type Form = pattern(Field) | bridge(from: Field, to: Field) | routine(Text)

// What a form gives her to perform. `b` has a bridge, and `r` a routine.
pub type Act = pattern(Pattern) | bridge(Routine) | routine(Routine, typed: Text)

// Something that she tried, and why it wasn't done.
pub type Refused = throw(Height, Refusal) | keep(RunProblem)

pub type App {
  // While a form is open, it hides the performance.
  pub form: Form? = none,
  pub readonly performance: Performance,
  // The routine that's being performed, if it isn't a single pattern.
  pub readonly routine: Routine? = none,
  // The last routine that she performed from its form, as she typed it.
  pub readonly typed_routine: Text = "",
  pub readonly is_playing: Bool = false,
  // What she just tried, if it was refused.
  pub readonly refused: Refused? = none,
  // How many ticks the picture is behind the performance. After a rewind it's ahead.
  pub readonly lag: Int = 0,
  tempo: Tempo = 3,
}

// The toy begins by asking for a pattern. Behind that is the cascade, in case she doesn't give one.
pub fn App.new() -> App {
  cascade = Pattern.new([3]) catch _ { panic("3 is a pattern") }
  App { form: :pattern(Field("")), performance: Performance.new(cascade) }
}

pub fn App.open_pattern_form(edit self) { @open(:pattern(Field(""))) }

pub fn App.open_bridge_form(edit self) {
  @open(:bridge(Field(digits(@latest_pattern().throws)), Field("")))
}

pub fn App.open_routine_form(edit self) { @open(:routine(@typed_routine)) }

fn App.open(edit self, take form: Form) {
  @pause()
  @lag = 0
  @form = form
}

pub fn App.start(edit self, take act: Act) {
  match take act {
    :pattern(pattern) => @begin(Performance.new(pattern))
    :bridge(routine) => @play(routine)
    :routine(routine, typed) => {
      @typed_routine = typed
      @play(routine)
    }
  }
}

fn App.play(edit self, take routine: Routine) {
  @begin(Performance.of_routine(routine))
  @routine = routine
  @is_playing = true
}

// Only her speed and the text of her last routine outlast a performance.
fn App.begin(edit self, take performance: Performance) {
  self = App { performance, typed_routine: @typed_routine, tempo: @tempo }
}

// The pattern that she's likeliest to want a bridge from.
pub fn App.latest_pattern(self) -> Pattern {
  routine = @routine else return @performance.pattern
  routine.entries[routine.entries.size - 1].pattern
}

pub fn App.is_moving(self) -> Bool { @is_playing or @lag != 0 }

pub fn App.beats_per_minute(self) -> Int { tempos[@tempo] }

pub fn App.tick_length(self) -> Duration { 1m / (@beats_per_minute() * ticks_per_beat) }

pub fn App.tick(edit self) {
  if @is_playing and @lag == 0 {
    @performance.step()
    @lag = ticks_per_beat
  }

  @lag -= @lag.sign()
}

pub fn App.toggle_playing(edit self) {
  @refused = none
  @is_playing = not @is_playing
}

pub fn App.speed_up(edit self) { @tempo = min(@tempo + 1, tempos.size - 1) }

pub fn App.slow_down(edit self) { @tempo = max(@tempo - 1, 0) }

pub fn App.step(edit self) {
  @pause()
  @performance.step()
  @lag = ticks_per_beat
}

pub fn App.rewind(edit self) {
  @pause()
  if @performance.beat == 0 { return }
  @performance.rewind()
  @lag = -ticks_per_beat
}

pub fn App.throw(edit self, height: Height) {
  @pause()
  @performance.throw(height) catch refusal {
    @refused = :throw(height, refusal)
    return
  }

  @lag = ticks_per_beat
}

pub fn App.keep(edit self) {
  @pause()
  @performance.keep() catch problem {
    @refused = :keep(problem)
    return
  }

  @routine = none
}

fn App.pause(edit self) {
  @is_playing = false
  @refused = none
}
