// The shapes of single stalks of corn. Each is one unit tall, with its foot at the origin and y up.
import browser
import math { tau }
import random { Rng }

import ../rules/vector { Vector }

// A stalk is filled in three layers: all of it, the lit halves of its leaves, and its ear and
// tassel.
pub data StalkShape { body: Path2D, sheen: Path2D, grain: Path2D }

pub fn grow_shapes() -> List<StalkShape> {
  var rng = random.new(31), shapes = List<StalkShape>()
  for _ in 0..14 { shapes.push(grow_shape(edit rng)) }
  shapes
}

fn grow_shape(edit rng: Rng) -> StalkShape {
  shape = StalkShape { body: Path2D(), sheen: Path2D(), grain: Path2D() }
  shape.body.add_path(Path2D("M-.008 0 L-.002 .9 L.002 .9 L.008 0Z"))
  shape.sheen.add_path(Path2D("M.001 0 L0 .9 L.002 .9 L.006 0Z"))

  var side = if rng.chance(0.5) { 1.0 } else { -1.0 }
  for leaf in 0..9 {
    shape.add_leaf(0.1 + F64(leaf) * 0.082 + rng.float() * 0.04, side, edit rng)
    side = -side
  }

  if rng.chance(0.6) {
    shape.grain.ellipse(side * 0.02, 0.38 + rng.float() * 0.2, 0.011, 0.042, -side * 0.35, 0, tau)
  }

  for spike in -2..=2 {
    lean = F64(spike) * 0.02 + (rng.float() - 0.5) * 0.015
    tip = Vector { x: lean, y: 1.0 - lean.abs() * 1.2 }
    add_blade(
      shape.grain,
      Vector { y: 0.87 },
      Vector { x: lean * 0.2 - 0.004, y: 0.95 },
      tip,
      Vector { x: lean * 0.2 + 0.004, y: 0.95 },
    )
  }

  shape
}

// A leaf arches out from the stem. Those that are lower down droop more.
fn StalkShape.add_leaf(self, height: F64, side: F64, edit rng: Rng) {
  reach = side * (0.1 + rng.float() * 0.07)
  root = Vector { y: height }
  tip = root + Vector { x: reach, y: (height - 0.6) * 0.14 + rng.float() * 0.11 }
  rib = root + Vector { x: reach * 0.5, y: 0.11 + rng.float() * 0.04 }
  breadth = Vector { x: -side * 0.008, y: 0.026 }

  // Every blade has to wind the same way as the stem, or their overlaps would be left as holes.
  if side > 0.0 {
    add_blade(@body, root, rib + breadth, tip, rib - breadth)
    add_blade(@sheen, root, rib + breadth, tip, rib)
  } else {
    add_blade(@body, root, rib - breadth, tip, rib + breadth)
    add_blade(@sheen, root, rib, tip, rib + breadth)
  }
}

fn add_blade(path: Path2D, root: Vector, outward: Vector, tip: Vector, back: Vector) {
  path.move_to(root.x, root.y)
  path.quadratic_curve_to(outward.x, outward.y, tip.x, tip.y)
  path.quadratic_curve_to(back.x, back.y, root.x, root.y)
}
