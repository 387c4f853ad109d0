// When her hand mirror is up, misted or ready. The times are seconds on the game's clock.

const time_up = 2.0
const time_misted = 5.0

// The game's clock is a sum of floats, so twenty frames of 0.1 seconds can fall just short of 2.
const rounding = 1e-6

// `raised_at` is when she last raised it.
pub data Mirror { raised_at: F64? = none }

pub fn Mirror.is_up(self, now: F64) -> Bool {
  @raised_at is some(then) and now - then < time_up - rounding
}

pub fn Mirror.is_ready(self, now: F64) -> Bool {
  then = @raised_at else return true
  now - then >= time_up + time_misted
}

// This is what its button counts down.
pub fn Mirror.whole_seconds_to_wait(self, now: F64) -> Int {
  then = @raised_at else return 0
  (time_up + time_misted - (now - then)).ceil().to_int_clamped(0, 7)
}
