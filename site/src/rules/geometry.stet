// Positions and directions. They're integers, so that no rounding can hide a sliver of a hedge.
import ./grid { Cell, Corner, Edge, max_width }

pub const cell_size = 10_000
const extent = max_width * cell_size

pub type Coordinate = Int where 0 <= it < extent

// x runs east, and y runs south.
pub data Point { x: Coordinate, y: Coordinate }

pub fn Point.cell(self) -> Cell { Cell { column: @x / cell_size, row: @y / cell_size } }

pub fn center(cell: Cell) -> Point {
  Point { x: cell.column * cell_size + cell_size / 2, y: cell.row * cell_size + cell_size / 2 }
}

// The distance is in cells.
pub fn Point.distance_to(self, other: Point) -> F64 {
  F64(@x - other.x).hypot(F64(@y - other.y)) / F64(cell_size)
}

type Component = Int where -2 * extent <= it <= 2 * extent

// A direction, whose length doesn't matter.
pub data Arrow { x: Component, y: Component }

// A heading is in radians, clockwise from north.
pub fn Arrow.along(heading: F64) -> Arrow {
  Arrow {
    x: (heading.sin() * F64(extent)).to_int_clamped(-extent, extent),
    y: (-heading.cos() * F64(extent)).to_int_clamped(-extent, extent),
  }
}

// An eye is half a unit southeast of its point, so that it's never exactly in line with a hedge.
pub fn Point.toward(self, corner: Corner) -> Arrow {
  Arrow { x: 2 * (corner.column * cell_size - @x) - 1, y: 2 * (corner.row * cell_size - @y) - 1 }
}

// This is positive if `to` is less than half a turn clockwise of `from`.
fn turn(from: Arrow, to: Arrow) -> Int { from.x * to.y - from.y * to.x }

// Whether some place on the straight line between two eyes is on the edge.
pub spec fn comes_between(edge: Edge, one: Point, other: Point) -> Bool {
  any m: Int {
    any n: Int { m > 0 and n > 0 and has_mean(edge, one, m, other, n) }
  }
}

// Whether the mean of two eyes, with the weights m and n, is on the edge.
spec fn has_mean(edge: Edge, one: Point, m: Int, other: Point, n: Int) -> Bool {
  (start, other_start) = (one.toward(edge.start), other.toward(edge.start))
  (end, other_end) = (one.toward(edge.end()), other.toward(edge.end()))
  m * start.x + n * other_start.x <= 0 <= m * end.x + n * other_end.x
    and m * start.y + n * other_start.y <= 0 <= m * end.y + n * other_end.y
}

// The eyes are on opposite sides of the edge, and its two ends aren't to one side of their line.
pub fn separates(edge: Edge, one: Point, other: Point) -> Bool {
  claim result == comes_between(edge, one, other)

  (start, other_start) = (one.toward(edge.start), other.toward(edge.start))
  (end, other_end) = (one.toward(edge.end()), other.toward(edge.end()))
  (gap, other_gap) = if edge.run == :east {
    (start.y, other_start.y)
  } else {
    (start.x, other_start.x)
  }

  if (gap > 0) == (other_gap > 0) { return false }
  if turn(start, other_start).sign() == turn(end, other_end).sign() { return false }
  prove has_mean(edge, one, other_gap.abs(), other, gap.abs())
  true
}

// The directions that are strictly between two arrows.
pub data Wedge { left: Arrow, right: Arrow }

// Whether it spreads clockwise from `left` to `right`, by less than half a turn.
pub fn Wedge.is_open(self) -> Bool { turn(@left, @right) > 0 }

// A line of sight. Its numbers have no limit, so there's one through even the thinnest crack.
pub spec data Ray { x: Int, y: Int }

pub spec fn is_between(ray: Ray, wedge: Wedge) -> Bool {
  wedge.left.x * ray.y - wedge.left.y * ray.x > 0
    and ray.x * wedge.right.y - ray.y * wedge.right.x > 0
}

fn Wedge.is_left_of(self, arrow: Arrow) -> Bool {
  claim every ray: Ray {
    if result and is_between(ray, self) { arrow.x * ray.y - arrow.y * ray.x <= 0 }
  }

  @is_open() and turn(arrow, @left) <= 0 and turn(arrow, @right) <= 0
}

// The directions that two wedges share, or none if they're apart.
pub fn Wedge.overlap(self, other: Wedge) -> Wedge? {
  claim every ray: Ray {
    if is_between(ray, self) and is_between(ray, other) {
      result is some(shared) and is_between(ray, shared)
    }
  }

  if @is_left_of(other.left) or other.is_left_of(@left) { return none }
  Wedge {
    left: if turn(@left, other.left) > 0 { other.left } else { @left },
    right: if turn(other.right, @right) > 0 { other.right } else { @right },
  }
}
