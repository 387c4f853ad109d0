// One Husk: when it wakes, when it's ready to hunt, and where it was last watched.
import ./field { Field }
import ./grid { Cell }
import ./watch { Watch }

// These are in seconds.
const time_to_wake = 2.0
const time_to_get_ready = 0.7
pub const time_to_forget = 25.0

// The game's clock is a sum of floats, so seven frames of 0.1 seconds can fall just short of 0.7.
const rounding = 1e-6

// One that's `stirring` still sleeps, but its lantern has been found. One that's awake is `held`
// while its cell is watched. `since` is on the game's clock.
pub type Mood = asleep | stirring(since: F64) | held | loose(since: F64)

pub data Sighting { cell: Cell, seconds: F64 }

// It stands in the middle of its cell. She never sees it move, so one that wakes before her eyes
// doesn't start reaching for her until she looks away.
pub data Husk {
  cell: Cell,
  mood: Mood = :asleep,
  is_reaching: Bool = false,
  last_watched: Sighting? = none,
}

pub fn Husk.is_awake(self) -> Bool { @mood is :held | :loose(_) }

pub fn Husk.is_ready(self, now: F64) -> Bool {
  @mood is :loose(since) and now - since >= time_to_get_ready - rounding
}

// Begins its part of a frame. `is_called` says that its lantern has been found.
pub fn Husk.take_stock(edit self, world: Field, watch: Watch, is_called: Bool, now: F64) {
  // It's ready only if it's unwatched now, and was loose before this frame.
  claim if @is_ready(now) { not watch.covers(@cell) and identical(@mood, old @mood) }

  @mood = @next_mood(is_called, watch.covers(@cell), now)
  @last_watched = @next_sighting(watch, now)
  if @is_awake() and not @is_reaching {
    @is_reaching = not world.watchers().cells_watched_by(:her).covers(@cell)
  }
}

// A wait starts at the first frame that's unwatched, so it's never short.
fn Husk.next_mood(self, is_called: Bool, is_watched: Bool, now: F64) -> Mood {
  match @mood {
    :asleep => if is_called { :stirring(now) } else { :asleep }
    :stirring(since) if now - since < time_to_wake - rounding => @mood
    :loose(_) if not is_watched => @mood
    else => if is_watched { :held } else { :loose(now) }
  }
}

// Her map forgets a sighting in time, or once its cell is watched without the Husk.
fn Husk.next_sighting(self, watch: Watch, now: F64) -> Sighting? {
  if watch.covers(@cell) { return Sighting { cell: @cell, seconds: now } }
  last = try @last_watched
  if watch.covers(last.cell) or now - last.seconds >= time_to_forget { none } else { last }
}
