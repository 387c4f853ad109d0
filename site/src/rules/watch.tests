import math { pi, tau }
import random

import ./field { Pose, half_view }
import ./geometry { Point, cell_size, center }
import ./planting
import ./sight { look }
import ./sketches { cell, small_maze }

fn watched_from(eye: Point, heading: F64) -> List<Cell> {
  watch = Watch(small_maze().plan, [Pose { at: eye, heading }.gaze()])
  grid.cells(3).filter(it => watch.covers(it))
}

test "she watches her own cell and those that she sees into, but none behind a hedge" {
  expect watched_from(center(cell(1, 2)), pi / 2.0) == [cell(1, 1), cell(1, 2)]
  expect watched_from(center(cell(0, 0)), pi)
    == [cell(0, 0), cell(1, 0), cell(0, 1), cell(0, 2), cell(1, 2)]
}

test "a sliver of a cell counts, and one unit farther it's unwatched" {
  expect watched_from(Point { x: 15_000, y: 25_001 }, -1.0).has(cell(0, 0))
  expect not watched_from(Point { x: 15_000, y: 25_000 }, -1.0).has(cell(0, 0))
}

test "a scarecrow watches too, until it's picked up" {
  var world = Field(small_maze())
  expect world.post()
  world.turn(pi)
  expect Watch.by_everyone(world).covers(cell(1, 1))
  expect world.pick_up()
  expect not Watch.by_everyone(world).covers(cell(1, 1))
}

test "the watched cells are just those that a plain ray caster passes through" (seed: u32) {
  var rng = random.new(seed)
  var layout = planting.plant(7, edit rng).plan
  for edge in rng.sample(grid.edges(7), rng.below(60)) { layout.hedges.swap_remove(edge) }
  eye = Point { x: rng.below(7 * cell_size), y: rng.below(7 * cell_size) }
  pose = Pose { at: eye, heading: rng.float() * tau }

  // An even fan of rays could miss a thin beam, so there's also a ray down the middle of each.
  var angles = List.filled_by(199, ray => pose.heading + F64(ray - 99) * half_view / 100.0)
  for beam in look(layout, pose.gaze()).beams {
    (left, right) = (beam.wedge.left, beam.wedge.right)
    angles.push(F64(left.x + right.x).atan2(-F64(left.y + right.y)))
  }

  var crossed = Set<Cell>()
  for angle in angles {
    var here = eye.cell()
    for edge in sight.edges_along(layout, eye, angle.sin(), -angle.cos()) {
      crossed.add(here)
      side = Side.all.first_where(it => here.edge(it) == edge) else panic("a ray leaves by a side")
      here = layout.through(here, side) else break
    }
  }

  watch = Watch(layout, [pose.gaze()])
  expect Set.of(grid.cells(7).filter(it => watch.covers(it))) == crossed
}
