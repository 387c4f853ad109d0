// The ground that a gaze covers, as a fan of triangles.
import ../rules/geometry { Arrow, cell_size }
import ../rules/grid { Edge }
import ../rules/plan { Plan }
import ../rules/sight { Gaze, look }
import ../rules/vector { Vector }

pub fn triangles(plan: Plan, gaze: Gaze) -> List<[Vector; 3]> {
  // This is the same half unit that `Point.toward` adds.
  eye = Vector.of_point(gaze.eye) + Vector { x: 0.5, y: 0.5 } / F64(cell_size)
  look(plan, gaze).beams.map(beam => [
    eye,
    landing(eye, beam.wedge.left, beam.hedge),
    landing(eye, beam.wedge.right, beam.hedge),
  ])
}

// Where a line of sight meets a hedge.
fn landing(eye: Vector, arrow: Arrow, hedge: Edge) -> Vector {
  (way, gap) = (Vector { x: F64(arrow.x), y: F64(arrow.y) }, Vector.of_corner(hedge.start) - eye)
  match hedge.run {
    :east => eye + way * (gap.y / way.y)
    :south => eye + way * (gap.x / way.x)
  }
}
