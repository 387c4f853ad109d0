import math { pi }
import random

import ./planting
import ./sketches { cell, small_maze }

// This opens the dead end that she starts by facing, and closes a gap that's round the corner.
const through_dead_end = Shift { opened: cell(1, 1).edge(:north), closed: cell(0, 1).edge(:north) }

pub fn staged(take layout: Maze, player: Pose, take scarecrows: List<Pose>) -> Field {
  Field { maze: layout, player, scarecrows }
}

fn Field.walk(edit self, tenths: Int) {
  for _ in 0..tenths.abs() {
    @step(if tenths < 0 { -0.1 } else { 0.1 })
  }
}

// Rule 1's claims take a gaze as given, so they would still hold if it were narrow or askew.
test "a gaze reaches just over 50° to each side, whichever way its owner faces" {
  for degrees in 0..=360 {
    pose = Pose { at: Point { x: 12_345, y: 6_789 }, heading: F64(degrees) * pi / 180.0 }
    gaze = pose.gaze()
    expect gaze.eye == pose.at and gaze.wedge.is_open()
    for (arrow, expected) in [(gaze.wedge.left, 309.87), (gaze.wedge.right, 50.13)] {
      bearing = F64(arrow.x).atan2(-F64(arrow.y)) * 180.0 / pi
      expect (bearing - F64(degrees)).floor_mod(360.0).is_near(expected, 0.01)
    }
  }
}

test "her mirror's gaze reaches 33° to each side of straight behind her" {
  for degrees in 0..=360 {
    pose = Pose { at: Point { x: 12_345, y: 6_789 }, heading: F64(degrees) * pi / 180.0 }
    gaze = pose.mirror_gaze()
    expect gaze.eye == pose.at and gaze.wedge.is_open()
    for (arrow, expected) in [(gaze.wedge.left, 147.05), (gaze.wedge.right, 212.95)] {
      bearing = F64(arrow.x).atan2(-F64(arrow.y)) * 180.0 / pi
      expect (bearing - F64(degrees)).floor_mod(360.0).is_near(expected, 0.01)
    }
  }
}

test "a dead end behind her holds while her mirror is up, and can open once it's down" {
  var field = Field(small_maze())
  field.turn(pi)
  field.set_mirror(true)
  expect not field.shift(through_dead_end)
  field.set_mirror(false)
  expect field.shift(through_dead_end)
}

test "a dead end holds while she faces it, and can open once she turns her back" {
  var field = Field(small_maze())
  expect not field.shift(through_dead_end)
  field.turn(pi)
  expect field.shift(through_dead_end)
  field.walk(-30)
  expect field.player.at.cell() == cell(1, 0)
}

test "a gap that she can see doesn't close, even if the hedge that would open is hidden" {
  shift = Shift { opened: cell(1, 1).edge(:north), closed: cell(1, 2).edge(:west) }
  var field = Field(small_maze())
  field.turn(-pi / 2.0)
  expect not field.shift(shift)
  field.turn(pi)
  expect field.shift(shift)
}

test "either scarecrow holds what it faces, until it's picked up" {
  var field = Field(small_maze())
  if each(false, true) {
    field.turn(pi)
    expect field.post()
    field.turn(pi)
  }

  expect field.post()
  field.turn(pi)
  expect not field.shift(through_dead_end)
  field.walk(-5)
  expect field.pick_up()
  expect field.shift(through_dead_end)
}

test "a hedge doesn't grow where she's standing" {
  shift = Shift { opened: cell(1, 1).edge(:north), closed: cell(1, 1).edge(:south) }
  var field = Field(small_maze())
  field.turn(pi)
  field.walk(-4)
  expect not field.shift(shift)
  field.walk(4)
  expect field.shift(shift)
}

test "a hedge doesn't grow on either scarecrow, even at its back" {
  shift = Shift { opened: cell(1, 1).edge(:north), closed: cell(1, 2).edge(:west) }
  var field = Field(small_maze())
  field.turn(pi)
  if each(false, true) { expect field.post() }
  field.turn(pi / 2.0)
  expect field.post()
  field.turn(pi)

  // Nobody sees either place, so all that stops the shift is where the scarecrow stands.
  expect not field.watched_edges().has(shift.opened) and not field.watched_edges().has(shift.closed)
  expect not field.shift(shift)
  while field.pick_up() {}
  expect field.shift(shift)
}

test "she has two scarecrows, and no more" {
  var field = Field(small_maze())
  expect [field.pick_up(), field.post(), field.post(), field.post()] == [false, true, true, false]
  expect [field.pick_up(), field.pick_up(), field.pick_up()] == [true, true, false]
  expect field.carried() == 2
}

test "she can't reach a scarecrow through a hedge" {
  var field = Field(small_maze())
  field.walk(10)
  field.turn(-pi / 2.0)
  expect field.post()
  for turn in [-pi / 2.0, pi / 2.0, pi / 2.0, pi / 2.0] {
    field.turn(turn)
    field.walk(10)
  }

  expect field.player.at.distance_to(field.scarecrows[0].at) < arms_reach
  expect not field.pick_up()
}

test "she can't reach a scarecrow through the end of a hedge, though there's a way round it" {
  // The hedge runs south to (10_000, 20_000), and the line between them meets it 0.2 cells short.
  var field = Field {
    maze: small_maze(),
    player: Pose { at: Point { x: 13_600, y: 15_900 }, heading: 0.0 },
    scarecrows: [Pose { at: Point { x: 6_400, y: 20_100 }, heading: 0.0 }],
  }

  expect field.player.at.distance_to(field.scarecrows[0].at) < arms_reach
  expect not field.pick_up()
  field.walk(-5)
  expect field.pick_up()
}

// Asks the plain ray caster. Its two rays pass on either side of a corner that's exactly in line.
fn has_clear_line(layout: Plan, from: Point, to: Point) -> Bool {
  angle = F64(to.y - from.y).atan2(F64(to.x - from.x))
  [angle - 1e-10, angle + 1e-10].all(
    ray => sight.edges_along(layout, from, ray.cos(), ray.sin()).size
      > from.cell().steps_to(to.cell())
  )
}

test "wherever she wanders, she can pick up just the scarecrows that are near and in the clear" (
  seed: u32,
) {
  var rng = random.new(seed)
  var field = Field(planting.plant(3, edit rng))
  for _ in 0..300 {
    if rng.chance(0.2) { field.turn(rng.float() * tau) }
    field.walk(1)
    has_just_posted = rng.chance(0.1) and field.post()
    here = field.player.at
    is_in_reach = field.scarecrows.any(
      pose => pose.at.distance_to(here) <= 0.85 and has_clear_line(field.maze.plan, here, pose.at)
    )

    var after = copy field
    expect after.pick_up() == is_in_reach
    if has_just_posted { expect is_in_reach }
    if rng.chance(0.1) { field = after }
  }
}

test "a scarecrow is posted 0.7 cells ahead, and can be picked up from 0.8 but not from 0.9" {
  var field = Field(small_maze())
  expect field.post()
  expect field.scarecrows == [Pose { at: Point { x: 15_000, y: 18_000 }, heading: 0.0 }]
  field.walk(-1)
  expect field.scarecrow_in_reach() == 0
  expect field.pick_up()

  field.walk(2)
  expect field.post()
  field.walk(-2)
  expect not field.pick_up()
}

test "a scarecrow that's posted at a hedge stays on her side of it" {
  var field = Field(small_maze())
  field.turn(pi / 2.0)
  expect field.post() and field.scarecrows[0].at == Point { x: 16_400, y: 25_000 }
}

test "of two scarecrows in reach, she picks up the nearer, whichever was posted first" {
  var field = Field(small_maze())
  field.turn(each(0.0, pi))
  expect field.post()
  field.turn(pi)
  expect field.post() and field.pick_up()
  expect field.scarecrows.map(pose => pose.at.cell()) == [cell(1, 1)]
}
