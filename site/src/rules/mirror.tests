import random

import ./game { Game, Steering }
import ./haunt { play_until }

fn is_up_at(edit state: Game, seconds: F64) -> Bool {
  play_until(edit state, seconds)
  state.field.is_mirror_up
}

test "raised at 10 seconds, it's up until 12 and misted until 17, and presses in between are lost" {
  var state = Game(5, 1)
  expect not is_up_at(edit state, 10.0)
  state.raise_mirror()
  expect is_up_at(edit state, 10.0) and is_up_at(edit state, 11.0)
  state.raise_mirror()
  expect is_up_at(edit state, 11.99) and not is_up_at(edit state, 12.0)
  for seconds in [16.0, 16.99] {
    play_until(edit state, seconds)
    state.raise_mirror()
    expect not state.field.is_mirror_up and not state.mirror.is_ready(state.seconds)
  }

  expect not is_up_at(edit state, 17.01) and state.mirror.is_ready(state.seconds)
  expect not is_up_at(edit state, 17.2)
  state.raise_mirror()
  expect is_up_at(edit state, 19.19) and not is_up_at(edit state, 19.2)
}

test "however she presses, and however long the frames, it's up for at most two seconds in seven" {
  var state = Game(5, 1), rng = random.new(each(0..8)), frames_up = List<(F64, F64)>()
  while state.seconds < 40.0 {
    if rng.chance(0.8) { state.raise_mirror() }
    start = state.seconds
    _ = state.advance(Steering {}, rng.float() * 0.15)
    if state.field.is_mirror_up { frames_up.push((start, state.seconds)) }
  }

  expect frames_up.sum(((from, to)) => to - from) > 11.0
  for (start, _) in frames_up {
    expect frames_up.sum(((from, to)) => max(min(to, start + 7.0) - max(from, start), 0.0)) <= 2.0
  }
}

test "she walks, turns and uses her scarecrows as usual while it's up" {
  var plain = Game(7, 3), mirrored = Game(7, 3)
  mirrored.raise_mirror()
  for frame in 0..9 {
    if frame == 2 { expect plain.post_scarecrow() and mirrored.post_scarecrow() }
    if frame == 4 {
      expect plain.pick_up_scarecrow() and mirrored.pick_up_scarecrow()
    }

    steering = Steering { walk: 1.0, turn: -0.5 }
    _ = (plain.advance(steering, 0.1), mirrored.advance(steering, 0.1))
    expect mirrored.field.is_mirror_up and mirrored.field.player == plain.field.player
    expect mirrored.field.scarecrows == plain.field.scarecrows
  }
}
