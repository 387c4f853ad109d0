import math { pi, tau }
import random

import ./geometry { center }
import ./planting
import ./sketches { cell, small_maze }

fn walk(from: Point, heading: F64, steps: Int) -> Point {
  var at = from
  for _ in 0..steps { at = step(small_maze().plan, at, heading, longest_step) }
  at
}

test "a walk goes through a gap and stops short of the hedge beyond" {
  expect walk(center(cell(1, 2)), 0.0, 30) == Point { x: 15_000, y: 13_600 }
}

test "walking into a hedge at a slant slides along it" {
  expect walk(center(cell(0, 0)), pi / 4.0, 50) == Point { x: 26_400, y: 3_600 }
}

test "a corner that's in the way is rounded" {
  expect walk(Point { x: 12_000, y: 25_000 }, 0.0, 30).cell() == cell(1, 1)
}

test "someone stands in a gap only when she's near it" {
  gap = cell(1, 2).edge(:north)
  expect not stands_in(center(cell(1, 2)), gap)
  expect stands_in(Point { x: 15_000, y: each(17_000, 20_000, 23_000) }, gap)
}

test "someone who's rounding a corner doesn't hold up the hedges beyond it" {
  var at = Point { x: 12_000, y: 25_000 }
  for _ in 0..10 {
    at = walk(at, 0.0, 1)
    expect not stands_in(at, cell(0, 2).edge(:north))
  }
}

test "a long wander never brushes a hedge, or a corner where one could grow" (seed: u32) {
  var rng = random.new(seed)
  layout = planting.plant(5, edit rng).plan
  var at = center(layout.gate_cell()), heading = 0.0
  for _ in 0..300 {
    if rng.chance(0.1) { heading = rng.float() * tau }
    at = step(layout, at, heading, longest_step)
    for side in Side.all.filter(side => layout.is_hedge(at.cell().edge(side))) {
      expect room(Vector.of_point(at), at.cell(), side) > 0.33
    }

    place = Vector.of_point(at)
    expect (place - Vector { x: place.x.round(), y: place.y.round() }).length() > 0.33
  }
}
