// The state of the toy, and what the player can do to it.
import ./schedule { Height, Refusal, Schedule }

pub type App {
  pub readonly schedule: Schedule,
  // The height that she just tried, if it wasn't free.
  pub readonly refused: (Height, Refusal)? = none,
}

pub fn App.new() -> App { App { schedule: Schedule.new([0, 1, 2]) } }

pub fn App.throw(edit self, height: Height) {
  @refused = @schedule.refusal(height).map(refusal => (height, refusal))
  if @refused is none { @schedule.throw(height) }
}
