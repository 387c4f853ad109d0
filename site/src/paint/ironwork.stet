// The gate's fittings.
import math { pi }

import ../rules/vector { Vector }
import ./color { Color, hex }
import ./facade { Facade, Shape, moved, oval, shadow }

const iron = hex(0x25262e)
const steel = hex(0x59637a)
const brass = hex(0x9a8040)

// Its strap reaches from `pin` toward the facade's middle, and ends in a spearhead.
pub fn draw_hinge(face: Facade, pin: Vector) {
  inward = -pin.x.sign()
  top = [
    (-0.014, 0.016), (0.018, 0.016), (0.018, 0.021), (0.03, 0.021), (0.03, 0.011), (0.15, 0.005),
    (0.162, 0.012), (0.192, 0.0),
  ]
  strap = (top + top.reversed().map(((x, y)) => (x, -y))).map(
    ((x, y)) => pin + Vector { x: x * inward, y }
  )
  forge(face, [strap], iron, pin)
  bolts = [0.002, 0.05, 0.105, 0.165].map(x => oval(pin + Vector { x: x * inward }, 0.0035, 0.0035))
  forge(face, bolts, iron * 2.0, pin)
}

// It sags between two staples.
pub fn draw_chain(face: Facade, from: Vector, to: Vector) {
  for staple in [from, to] { forge(face, [oval(staple, 0.011, 0.011)], iron, staple) }
  joints = List.filled_by(18, joint => {
    share = F64(joint) / 17.0
    from + (to - from) * share - Vector { y: 0.2 * share * (1.0 - share) }
  })

  // Every other link is seen from its edge, and lies over its neighbors.
  for first in [0, 1] {
    for at in first..joints.size - 1 by 2 {
      (start, end) = (joints[at], joints[at + 1])
      reach = (end - start) * 0.12
      link = if first == 0 {
        ring(start + reach, end - reach, 0.0075, 0.0035)
      } else {
        lozenge(start - reach, end + reach, 0.002)
      }

      forge(face, [link], steel, start)
    }
  }
}

// `hook` is the middle of its shackle's curve.
pub fn draw_padlock(face: Facade, hook: Vector) {
  body = hook - Vector { y: 0.042 }
  forge(face, [ring(hook, body, 0.018, 0.007)], steel * 1.3, hook)
  flank = [(0.024, 0.023), (0.028, 0.018), (0.028, -0.008), (0.021, -0.02), (0.008, -0.025)]
  forge(face, [mirrored(body, flank)], brass, body)
  forge(face, [oval(body, 0.014, 0.016, corners: 20)], brass * 0.8, body)
  keyhole = [
    oval(body + Vector { y: 0.004 }, 0.0045, 0.0045),
    mirrored(body, [(0.0015, 0.002), (0.0035, -0.01)]),
  ]
  face.fill(keyhole, shadow)
}

// A shape whose left side is like its right, which has these corners.
fn mirrored(center: Vector, right: [(F64, F64)]) -> Shape {
  right.map(((x, y)) => center + Vector { x, y })
    + right.reversed().map(((x, y)) => center + Vector { x: -x, y })
}

// A bar with round ends. Its outline comes back to where it began.
fn lozenge(from: Vector, to: Vector, radius: F64) -> Shape {
  heading = (to - from).heading()
  List.filled_by(15, corner => {
    half = corner / 7 % 2
    turn = F64(half) + F64(corner % 7) / 6.0 - 0.5
    [to, from][half] + Vector.along(heading + turn * pi) * radius
  })
}

// Its inside is traced the other way round, which leaves a hole.
fn ring(from: Vector, to: Vector, radius: F64, thickness: F64) -> Shape {
  lozenge(from, to, radius) + lozenge(from, to, radius - thickness).reversed()
}

// Paints metal, with a shadow below it and a gleam along its top, in the light at `spot`.
fn forge(face: Facade, shapes: [Shape], metal: Color, spot: Vector) {
  face.fill(moved(shapes, Vector { x: 0.001, y: -0.004 }), shadow, opacity: 0.5)
  face.fill(moved(shapes, Vector { x: -0.0004, y: 0.0012 }), face.shade(metal * 1.8, spot))
  face.fill(shapes, face.shade(metal, spot))
}
