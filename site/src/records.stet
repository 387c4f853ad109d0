// Her best time in each size of maze, which the browser keeps.
import json { Json }
import storage

// The times are in whole seconds, and are listed by `session.record_name`.
data BestTimes { seconds: Map<Text, Int> = Map() }
BestTimes is Json

// What's stored may have been written by hand, so it can have any numbers.
data StoredTimes { seconds: Map<Text, F64> = Map() }
StoredTimes is Json

live saved = storage.slot("best-times", BestTimes {}, from_text: read_times)

// A time below zero counts as no best, and the others are kept.
fn read_times(text: Str) -> BestTimes? {
  var stored = try json.try_decode<StoredTimes>(text)
  stored.seconds.retain((_, time) => time >= 0.0)
  json.try_decode<BestTimes>(json.encode(stored))
}

pub fn best(size: Str) -> F64? { @saved.value.seconds.get(size).map(seconds => F64(seconds)) }

// Returns whether this beat an earlier time.
pub fn submit(size: Str, seconds: F64) -> Bool {
  time = seconds.to_int_clamped()
  @saved.change(times => times.note(size, time))
}

fn BestTimes.note(edit self, size: Str, time: Int) -> Bool {
  // A first time is kept, though it beats nothing, and the other sizes are left alone.
  claim @seconds.get(size) == min((old @seconds).get(size) else time, time)
  claim result == ((old @seconds).get(size) is some(record) and time < record)
  claim every other, record in old @seconds { other == size or @seconds.get(other) == record }

  earlier = @seconds.get(size) else time
  @seconds[size] = min(earlier, time)
  time < earlier
}
