// The gate's fittings.
import ../rules/vector { Vector }
import ./color { Color, hex }
import ./facade { Facade, Shape, moved, oval, shadow }

const iron = hex(0x25262e)

// Its strap reaches from `pin` toward the facade's middle, and ends in a spearhead.
pub fn draw_hinge(face: Facade, pin: Vector) {
  inward = -pin.x.sign()
  top = [
    (-0.014, 0.016), (0.018, 0.016), (0.018, 0.021), (0.03, 0.021), (0.03, 0.011), (0.15, 0.005),
    (0.162, 0.012), (0.192, 0.0),
  ]
  strap = (top + top.reversed().map(((x, y)) => (x, -y))).map(
    ((x, y)) => pin + Vector { x: x * inward, y }
  )
  forge(face, [strap], iron, pin)
  bolts = [0.002, 0.05, 0.105, 0.165].map(x => oval(pin + Vector { x: x * inward }, 0.0035, 0.0035))
  forge(face, bolts, iron * 2.0, pin)
}

// Paints metal, with a shadow below it and a gleam along its top, in the light at `spot`.
fn forge(face: Facade, shapes: [Shape], metal: Color, spot: Vector) {
  face.fill(moved(shapes, Vector { x: 0.001, y: -0.004 }), shadow, opacity: 0.5)
  face.fill(moved(shapes, Vector { x: -0.0004, y: 0.0012 }), face.shade(metal * 2.1, spot))
  face.fill(shapes, face.shade(metal, spot))
}
