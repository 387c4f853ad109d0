// Her best time in each size of maze, which the browser keeps.
import storage

// The times are in whole seconds, and are listed by the name of the size.
live saved = storage.slot("best-times", Map<Text, Int>())

pub fn best(size: Str) -> F64? { @saved.value.get(size).map(seconds => F64(seconds)) }

// Returns whether this beat an earlier time.
pub fn submit(size: Str, seconds: F64) -> Bool {
  time = seconds.to_int_clamped()
  @saved.change(times => {
    earlier = times.get(size) else time
    times[size] = min(earlier, time)
    time < earlier
  })
}
