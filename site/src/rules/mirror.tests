import math { pi }
import random

import ./autopilot
import ./game { Game, Steering }
import ./haunt { play_until }
import ./sight

fn is_up_at(edit state: Game, seconds: F64) -> Bool {
  play_until(edit state, seconds)
  state.field.is_mirror_up
}

test "raised at 10 seconds, it's up until 12 and misted until 17, and presses in between are lost" {
  var state = Game(5, 1)
  expect not is_up_at(edit state, 10.0)
  state.raise_mirror()
  expect is_up_at(edit state, 10.0) and is_up_at(edit state, 11.0)
  state.raise_mirror()
  expect is_up_at(edit state, 11.99) and not is_up_at(edit state, 12.0)
  for seconds in [16.0, 16.99] {
    play_until(edit state, seconds)
    state.raise_mirror()
    expect not state.field.is_mirror_up and not state.mirror.is_ready(state.seconds)
  }

  expect not is_up_at(edit state, 17.01) and state.mirror.is_ready(state.seconds)
  expect not is_up_at(edit state, 17.2)
  state.raise_mirror()
  expect is_up_at(edit state, 19.19) and not is_up_at(edit state, 19.2)
}

test "however she presses, and however long the frames, it's up for at most two seconds in seven" {
  var state = Game(5, 1), rng = random.new(each(0..8)), frames_up = List<(F64, F64)>()
  while state.seconds < 40.0 {
    if rng.chance(0.8) { state.raise_mirror() }
    start = state.seconds
    _ = state.advance(Steering {}, rng.float() * 0.15)
    if state.field.is_mirror_up { frames_up.push((start, state.seconds)) }
  }

  expect frames_up.sum(((from, to)) => to - from) > 11.0
  for (start, _) in frames_up {
    expect frames_up.sum(((from, to)) => max(min(to, start + 7.0) - max(from, start), 0.0)) <= 2.0
  }
}

test "she walks, turns and uses her scarecrows as usual while it's up" {
  var plain = Game(7, 3), mirrored = Game(7, 3)
  mirrored.raise_mirror()
  for frame in 0..9 {
    if frame == 2 { expect plain.post_scarecrow() and mirrored.post_scarecrow() }
    if frame == 4 {
      expect plain.pick_up_scarecrow() and mirrored.pick_up_scarecrow()
    }

    steering = Steering { walk: 1.0, turn: -0.5 }
    _ = (plain.advance(steering, 0.1), mirrored.advance(steering, 0.1))
    expect mirrored.field.is_mirror_up and mirrored.field.player == plain.field.player
    expect mirrored.field.scarecrows == plain.field.scarecrows
  }
}

test "she remembers the border behind her once it's raised, but nothing that's beside her" {
  var state = Game(7, 3)
  play_until(edit state, 1.0)
  before = state.memory.glimpses.keys()
  state.raise_mirror()
  play_until(edit state, 1.01)
  expect state.memory.glimpses.keys() == before + [state.field.maze.plan.gate()]
}

test "all that a plain ray caster meets in the mirror keeps still, and goes on her map" {
  set_time_limit(2m)
  var state = Game(7, each(0..6)), shifts = 0
  while state.seconds < 60.0 and not state.is_won {
    state.raise_mirror()
    before = state.field.maze.plan
    news = state.advance(autopilot.steer(state), 0.1)
    if not state.field.is_mirror_up { continue }

    if news.shift is not none { shifts += 1 }
    (after, her) = (state.field.maze.plan, state.field.player)
    for degrees in -30..=30 {
      angle = her.heading + F64(180 + degrees) * pi / 180.0
      for edge in sight.edges_along(before, her.at, angle.sin(), -angle.cos()) {
        expect after.is_hedge(edge) == before.is_hedge(edge)
        expect state.memory.has_seen_since(edge, state.seconds)
      }
    }
  }

  // The rest of the corn goes on moving.
  expect shifts > 5
}
