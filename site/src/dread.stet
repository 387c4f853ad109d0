// The warning that a Husk is near: a heartbeat, and red at the picture's edges.

// These are in seconds. The red fades, so it doesn't flash as a Husk goes in and out of her sight.
const time_to_redden = 0.4
const time_to_clear = 0.6
const time_between_beats = 0.55

// `redness` runs from 0 to 1, and the times are on the game's clock.
pub data Dread { redness: F64 = 0.0, last_frame_at: F64 = 0.0, next_beat_at: F64 = 0.0 }

// Call this after each frame. It returns whether her heart beats now.
pub fn Dread.feel(edit self, is_stalked: Bool, now: F64) -> Bool {
  elapsed = now - @last_frame_at
  @last_frame_at = now
  change = if is_stalked { elapsed / time_to_redden } else { -elapsed / time_to_clear }
  @redness = (@redness + change).clamp(0.0, 1.0)

  if not is_stalked or now < @next_beat_at { return false }
  @next_beat_at = now + time_between_beats
  true
}
