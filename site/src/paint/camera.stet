// The perspective of the first-person picture. Places are in cells, and the screen is in pixels.
import math { pi, tau }

import ../rules/field { Pose }
import ../rules/vector { Vector }

// The picture is narrower than `field.half_view`, so nothing changes even at its very edge.
const widest_half_picture = 0.76

// The mirror's is 30° to each side, which is likewise narrower than `field.mirror_half_view`.
const mirror_half_picture = pi / 6.0

pub const eye_height = 0.36

// Nothing that's nearer than this is drawn.
pub const near = 0.08

pub data Camera {
  at: Vector,
  heading: F64,
  forward: Vector,
  right: Vector,
  size: Vector,
  focal: F64,
  horizon: F64,
}

pub fn Camera.new(her: Pose, size: Vector) -> Camera { aim(her, widest_half_picture, size) }

pub fn Camera.in_mirror(her: Pose, size: Vector) -> Camera {
  aim(her.reversed(), mirror_half_picture, size)
}

fn aim(pose: Pose, half_picture: F64, size: Vector) -> Camera {
  Camera {
    at: Vector.of_point(pose.at),
    heading: pose.heading,
    forward: Vector.along(pose.heading),
    right: Vector.along(pose.heading + pi / 2.0),
    size,
    focal: max(size.x / 2.0 / half_picture.tan(), size.y * 0.42),
    horizon: size.y * 0.54,
  }
}

pub fn Camera.depth(self, place: Vector) -> F64 { (place - @at).dot(@forward) }

// How many pixels a cell's width takes up at this place.
pub fn Camera.scale(self, place: Vector) -> F64 { @focal / @depth(place) }

pub fn Camera.project(self, place: Vector, height: F64 = 0.0) -> Vector {
  scale = @scale(place)
  Vector {
    x: @size.x / 2.0 + (place - @at).dot(@right) * scale,
    y: @horizon + (eye_height - height) * scale,
  }
}

// Whether something that reaches `radius` to each side of a place could be in the picture.
pub fn Camera.frames(self, place: Vector, radius: F64) -> Bool {
  @depth(place) > near
    and ((place - @at).dot(@right).abs() - radius) * @scale(place) < @size.x / 2.0
}

// Where something in the sky appears, or none if it's well outside the picture.
pub fn Camera.project_sky(self, heading: F64, elevation: F64) -> Vector? {
  angle = (heading - @heading + pi).floor_mod(tau) - pi
  if angle.abs() > 1.25 { return none }
  Vector { x: @size.x / 2.0 + angle.tan() * @focal, y: @horizon - elevation * @focal / angle.cos() }
}

// Projects a flat shape, each of whose corners is a place and a height. Any part of it that's
// behind the camera is cut off.
pub fn Camera.project_shape(self, corners: [(Vector, F64)]) -> List<Vector> {
  var projected = List<Vector>()
  for at, (from, from_height) in corners {
    (to, to_height) = corners[(at + 1) % corners.size]
    (from_depth, to_depth) = (@depth(from) - near, @depth(to) - near)
    if from_depth >= 0.0 { projected.push(@project(from, height: from_height)) }
    if (from_depth >= 0.0) != (to_depth >= 0.0) {
      share = from_depth / (from_depth - to_depth)
      height = from_height + (to_height - from_height) * share
      projected.push(@project(from + (to - from) * share, height: height))
    }
  }

  projected
}

pub fn Camera.project_ground(self, corners: [Vector]) -> List<Vector> {
  @project_shape(corners.map(place => (place, 0.0)))
}
