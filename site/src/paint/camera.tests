import ../rules/geometry { Point }

const facing_east = Pose { at: Point { x: 50_000, y: 50_000 }, heading: pi / 2.0 }

test "whatever the window's shape, the picture is inside the view that holds hedges still" (
  width: u16,
  height: u16,
) {
  camera = Camera(facing_east, Vector { x: F64(width) + 1.0, y: F64(height) + 1.0 })
  for side in [-1.0, 1.0] {
    edge_of_view = camera.at + Vector.along(camera.heading + side * field.half_view)
    expect not (0.0 <= camera.project(edge_of_view).x <= camera.size.x)
  }
}

test "facing east, south is on the right and the ground is below the horizon" {
  camera = Camera(facing_east, Vector { x: 800.0, y: 500.0 })
  ahead = camera.project(Vector { x: 7.0, y: 5.0 })
  expect ahead.x.is_near(400.0, 0.001) and ahead.y > camera.horizon
  expect camera.project(Vector { x: 7.0, y: 6.0 }).x > 600.0
  expect not camera.frames(Vector { x: 4.0, y: 5.0 }, 0.5)
}

test "the mirror's picture is 60° wide, and is inside the view that it holds still" {
  camera = Camera.in_mirror(facing_east, Vector { x: 142.0, y: 94.0 })
  expect camera.project(camera.at + Vector.along(pi * 240.0 / 180.0)).x.is_near(0.0, 0.001)
  expect camera.project(camera.at + Vector.along(pi * 300.0 / 180.0)).x.is_near(142.0, 0.001)

  wedge = facing_east.mirror_gaze().wedge
  for arrow in [wedge.left, wedge.right] {
    expect not camera.frames(camera.at + Vector { x: F64(arrow.x), y: F64(arrow.y) }, 0.0)
  }
}
