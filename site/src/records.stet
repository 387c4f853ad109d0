// Her best time in each size and kind of game, which the browser keeps.
import json { Json }
import storage

import ./choices { Acreage }

// The times are in whole seconds, and are listed by `name_of`.
data BestTimes { seconds: Map<Text, Int> = Map() }
BestTimes is Json

// What's stored may have been written by hand, so it can have any numbers.
data StoredTimes { seconds: Map<Text, F64> = Map() }
StoredTimes is Json

live saved = storage.slot("best-times", BestTimes {}, from_text: read_times)

// A time below zero counts as no best, and the others are kept. It's dropped first, since one such
// as -2.5 would make BestTimes refuse the whole text. The rest then goes back through JSON, because
// Stet checks that old saves still load only if a saved type is read by its own decoder.
fn read_times(text: Str) -> BestTimes? {
  var stored = try json.try_decode<StoredTimes>(text)
  stored.seconds.retain((_, time) => time >= 0.0)
  json.try_decode<BestTimes>(json.encode(stored))
}

// The name that a best time is kept under, such as "patch" or "haunted-patch".
fn name_of(size: Acreage, is_haunted: Bool) -> Text {
  if is_haunted { "haunted-{size.name}" } else { size.name }
}

pub fn best(size: Acreage, is_haunted: Bool) -> F64? {
  @saved.value.seconds.get(name_of(size, is_haunted)).map(seconds => F64(seconds))
}

// Returns whether this beat an earlier time.
pub fn submit(size: Acreage, is_haunted: Bool, seconds: F64) -> Bool {
  (name, time) = (name_of(size, is_haunted), seconds.to_int_clamped())
  @saved.change(times => times.note(name, time))
}

fn BestTimes.note(edit self, name: Str, time: Int) -> Bool {
  // A first time is kept, though it beats nothing, and the other names are left alone.
  claim @seconds.get(name) == min((old @seconds).get(name) else time, time)
  claim result == ((old @seconds).get(name) is some(record) and time < record)
  claim every other, record in old @seconds { other == name or @seconds.get(other) == record }

  earlier = @seconds.get(name) else time
  @seconds[name] = min(earlier, time)
  time < earlier
}
