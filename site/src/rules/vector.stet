// Positions as floats, measured in cells, for moving and for drawing.
import ./geometry { Point, cell_size }
import ./grid { Cell, Corner, Edge }

pub data Vector { x: F64 = 0.0, y: F64 = 0.0 }
pub Vector is vector

// A heading is in radians, clockwise from north.
pub fn Vector.along(heading: F64) -> Vector { Vector { x: heading.sin(), y: -heading.cos() } }

pub fn Vector.heading(self) -> F64 { @x.atan2(-@y) }
pub fn Vector.dot(self, other: Vector) -> F64 { @x * other.x + @y * other.y }
pub fn Vector.length(self) -> F64 { @dot(self).sqrt() }

// It turns clockwise where y runs south or down, so east becomes south.
pub fn Vector.quarter_turn(self) -> Vector { Vector { x: -@y, y: @x } }

expect Vector { x: 2.0, y: 1.0 }.quarter_turn() == Vector { x: -1.0, y: 2.0 }

pub fn Vector.of_point(point: Point) -> Vector {
  Vector { x: F64(point.x), y: F64(point.y) } / F64(cell_size)
}

pub fn Vector.of_corner(corner: Corner) -> Vector {
  Vector { x: F64(corner.column), y: F64(corner.row) }
}

pub fn Vector.middle_of(cell: Cell) -> Vector { Vector.of_point(geometry.center(cell)) }

pub fn Vector.to_point(self) -> Point { Point { x: to_coordinate(@x), y: to_coordinate(@y) } }

fn to_coordinate(cells: F64) -> geometry.Coordinate {
  (cells * F64(cell_size)).round().to_int_clamped(0, grid.max_width * cell_size - 1)
}

pub fn ends_of(edge: Edge) -> (Vector, Vector) {
  (Vector.of_corner(edge.start), Vector.of_corner(edge.end()))
}

// The point halfway along an edge.
pub fn Vector.of_edge(edge: Edge) -> Vector {
  (from, to) = ends_of(edge)
  (from + to) / 2.0
}
