import math { pi, tau }

import random
import ./geometry { Arrow, cell_size, center }
import ./planting
import ./sketches { cell, small_maze }

fn gaze_from(eye: Point, heading: F64, spread: F64) -> Gaze {
  Gaze {
    eye,
    wedge: Wedge { left: Arrow.along(heading - spread), right: Arrow.along(heading + spread) },
  }
}

test "looking into a dead end shows its three hedges and its gap, and nothing behind them" {
  seen = look(small_maze().plan, gaze_from(center(cell(1, 2)), 0.0, 0.7)).edges
  expect seen == Set.of(Side.all.map(side => cell(1, 1).edge(side)))
}

test "nothing behind the eye is seen" {
  layout = small_maze().plan
  expect look(layout, gaze_from(center(cell(1, 2)), pi, 0.7)).edges == Set.of([layout.gate()])
}

test "a sliver of a hedge counts, and one unit farther it's hidden" {
  // From the diagonal, the corner at (1, 2) lines up with the south end of this hedge.
  far_hedge = cell(0, 0).edge(:west)
  layout = small_maze().plan
  expect look(layout, gaze_from(Point { x: 15_000, y: 25_001 }, -1.0, 0.7)).edges.has(far_hedge)
  expect not look(layout, gaze_from(Point { x: 15_000, y: 25_000 }, -1.0, 0.7)).edges.has(far_hedge)
}

// A plain ray caster in floats, which shares no geometry with `look`.
pub fn edges_along(layout: Plan, eye: Point, dx: F64, dy: F64) -> List<Edge> {
  (x, y) = ((F64(eye.x) + 0.5) / F64(cell_size), (F64(eye.y) + 0.5) / F64(cell_size))
  var here = eye.cell(), met = List<Edge>()
  loop {
    to_column = ((F64(here.column) + (if dx > 0.0 { 1.0 } else { 0.0 }) - x) / dx).abs()
    to_row = ((F64(here.row) + (if dy > 0.0 { 1.0 } else { 0.0 }) - y) / dy).abs()
    sideways: Side = if dx > 0.0 { :east } else { :west }
    lengthways: Side = if dy > 0.0 { :south } else { :north }
    side = if to_column < to_row { sideways } else { lengthways }
    met.push(here.edge(side))
    here = layout.through(here, side) else return met
  }
}

test "the edges that are seen are just those that rays reach" (seed: u32) {
  var rng = random.new(seed)
  var layout = planting.plant(7, edit rng).plan
  for edge in rng.sample(grid.edges(7), rng.below(60)) { layout.hedges.swap_remove(edge) }
  eye = Point { x: rng.below(7 * cell_size), y: rng.below(7 * cell_size) }
  heading = rng.float() * tau
  sight = look(layout, gaze_from(eye, heading, 0.8))

  // An even fan of rays could miss a thin beam, so there's also a ray down the middle of each.
  var angles = List.filled_by(399, i => heading + F64(i - 199) * 0.004)
  for beam in sight.beams {
    (left, right) = (beam.wedge.left, beam.wedge.right)
    angles.push(F64(left.x + right.x).atan2(-F64(left.y + right.y)))
  }

  expect angles.all(angle => (angle - heading).cos() > 0.801.cos())
  expect Set.of(angles.flat_map(angle => edges_along(layout, eye, angle.sin(), -angle.cos())))
    == sight.edges
}
