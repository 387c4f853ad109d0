import ../rules/field { Pose }
import ../rules/geometry { center }
import ../rules/sketches { cell, small_maze }

test "facing a dead end, the fan covers just the ground in front of her" {
  var area = 0.0
  her = Pose { at: center(cell(1, 1)), heading: 0.0 }
  for [eye, left, right] in triangles(small_maze().plan, her.gaze()) {
    area += ((left.x - eye.x) * (right.y - eye.y) - (left.y - eye.y) * (right.x - eye.x)) / 2.0
  }

  // That's the north half of the cell, less a triangle on each side.
  expect area.is_near(0.5 - 0.25 / field.half_view.tan(), 0.001)
}
