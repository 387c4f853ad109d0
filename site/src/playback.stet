// Where the replay has got to, and how fast it's going.
import ./current

pub const speeds = [1, 2, 4, 8]

pub var seconds = 0.0
pub var speed = 2
pub var is_playing = false

pub fn restart() {
  @seconds = 0.0
  @is_playing = true
}

pub fn toggle() {
  if @seconds == current.outing.film.length() { restart() } else { @is_playing = not @is_playing }
}

pub fn seek(time: F64) {
  // The slider rounds its value, so its right end can be a hair short of the film's.
  end = current.outing.film.length()
  @seconds = if time.is_near(end, 0.001) { end } else { time }
  @is_playing = false
}

pub fn next_move() { seek(current.outing.film.move_after(@seconds)) }
pub fn previous_move() { seek(current.outing.film.move_before(@seconds)) }

pub fn set_speed(times: Int) { @speed = times }

pub fn advance(elapsed: F64) {
  if not @is_playing { return }
  @seconds += elapsed * F64(@speed)
  if @seconds >= current.outing.film.length() { seek(current.outing.film.length()) }
}
