// The gate stands against the south border. One of its three lanterns lights for each that's found.
import ../rules/game { lantern_count }
import ../rules/vector { Vector }
import ./brush { noise, polygon }
import ./color { Color, hex }
import ./lantern
import ./stage { Stage }

pub const half_width = 0.33

const planks = 10
const paint = hex(0xb5483a)
const whitewash = hex(0xe6d9bd)
const timber = hex(0x7d5a3c)

// `middle` is the middle of its edge.
pub fn draw(stage: Stage, middle: Vector, lanterns_found: Int) {
  draw_doors(stage, middle)
  for post in [-0.305, 0.305] { board(stage, middle, timber, upright(post, 0.05, 0.8)) }
  board(stage, middle, timber * 1.15, [
    (-0.4, 0.76), (0.0, 0.8), (0.4, 0.76), (0.37, 0.71), (-0.37, 0.71),
  ])
  for hook in 0..lantern_count {
    place = middle + Vector { x: 0.16 - F64(hook) * 0.16, y: -0.02 }
    lantern.draw(stage, place, 0.58, 0.6, hook < lanterns_found)
  }
}

fn draw_doors(stage: Stage, middle: Vector) {
  for plank in 0..planks {
    x = (F64(plank) - 4.5) * 0.056
    board(stage, middle, paint * (0.85 + 0.25 * noise(plank + 40)), upright(x, 0.052, 0.53 - x * x))
  }

  for side in [-1.0, 1.0] {
    (latch, hinge) = (side * 0.006, side * 0.28)
    for (at_hinge, at_latch) in [(0.07, 0.37), (0.07, 0.07), (0.37, 0.37)] {
      rail = [
        (hinge, at_hinge),
        (latch, at_latch),
        (latch, at_latch + 0.035),
        (hinge, at_hinge + 0.035),
      ]
      board(stage, middle, whitewash, rail)
    }
  }
}

fn upright(x: F64, width: F64, height: F64) -> List<(F64, F64)> {
  (left, right) = (x - width / 2.0, x + width / 2.0)
  [(left, 0.0), (left, height), (x, height + 0.015), (right, height), (right, 0.0)]
}

// Each corner is a distance east of the gate's middle, and a height.
fn board(stage: Stage, middle: Vector, wood: Color, corners: [(F64, F64)]) {
  shape = stage.camera.project_shape(corners.map(((x, height)) => (middle + Vector { x }, height)))
  polygon(stage.pen, shape, stage.shade(wood, middle).css())
}
