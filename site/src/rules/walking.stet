// Moving about without going through the corn.
import ./geometry { Point, cell_size }
import ./grid { Edge, Side }
import ./plan { Plan }
import ./vector { Vector }

// How far someone keeps from the middle of a hedge, in cells.
const clearance = 0.36

// This is `clearance` in a Point's units, less the one that rounding can take off at a corner.
const standing_room = 3_599

// A step is short enough that it can't jump into a hedge or past a corner.
pub const longest_step = 0.1

// Slides along whatever is in the way. A negative distance goes backward.
pub fn step(plan: Plan, from: Point, heading: F64, distance: F64) -> Point {
  // Nobody goes through a hedge.
  claim result.cell() == from.cell()
    or any side: Side { plan.through(from.cell(), side) == result.cell() }

  here = from.cell()
  to = push_clear(plan, here, Vector.of_point(from) + Vector.along(heading) * distance).to_point()
  if to.cell() == here or Side.all.any(side => plan.through(here, side) == to.cell()) {
    to
  } else {
    from
  }
}

// Corn stands at every corner, even one that has no hedges, and is rounded so that nobody snags.
fn push_clear(plan: Plan, cell: grid.Cell, wanted: Vector) -> Vector {
  var at = wanted
  for side in Side.all {
    overlap = clearance - room(at, cell, side)
    if overlap > 0.0 and plan.is_hedge(cell.edge(side)) { at -= outward(side) * overlap }
  }

  for side in Side.all {
    corner = Vector.of_corner(cell.ends(side).0)
    away = at - corner
    if 0.0 < away.length() < clearance { at = corner + away * (clearance / away.length()) }
  }

  at
}

pub fn outward(side: Side) -> Vector { Vector { x: F64(side.dx), y: F64(side.dy) } }

// How far it is from a place in a cell to one of that cell's sides.
pub fn room(at: Vector, cell: grid.Cell, side: Side) -> F64 {
  0.5 - (at - Vector.middle_of(cell)).dot(outward(side))
}

// Whether a point is within 0.35 cells of any part of an edge.
pub spec fn is_in_the_way(point: Point, edge: Edge) -> Bool {
  (east, south) = (point.x - edge.start.column * cell_size, point.y - edge.start.row * cell_size)
  any part in 0..=cell_size {
    (x, y) = if edge.run == :east { (east - part, south) } else { (east, south - part) }
    10_000 * (x * x + y * y) <= 35 * 35 * cell_size * cell_size
  }
}

// Whether a hedge on this edge would grow on top of someone who stands at `point`.
pub fn stands_in(point: Point, edge: Edge) -> Bool {
  claim if is_in_the_way(point, edge) { result }

  (start, end) = (edge.start, edge.end())
  east = point.x - Int(point.x).clamp(start.column * cell_size, end.column * cell_size)
  south = point.y - Int(point.y).clamp(start.row * cell_size, end.row * cell_size)
  east * east + south * south < standing_room * standing_room
}
