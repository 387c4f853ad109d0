// An upright surface that runs east and west, such as the gate's, and is painted in perspective.
// A spot on it is a distance east of its middle and a height, in cells.
import browser
import math { tau }

import ../rules/vector { Vector }
import ./brush { outline }
import ./camera { eye_height, near }
import ./color { Color, hex }
import ./stage { Stage }

pub type Shape = List<Vector>

pub data Facade { stage: Stage, middle: Vector }

// Her light makes a pool at the height of her eyes, and leaves the rest in the dusk. The pool's
// radius is this share of her distance.
const pool_spread = 0.65
const dusk = Color { red: 0.36, green: 0.46, blue: 0.74 }

pub const shadow = hex(0x06040e)

pub fn Facade.shade(self, base: Color, spot: Vector) -> Color {
  pool_radius = pool_spread * @distance()
  away = (spot - Vector { y: eye_height }).length() / pool_radius
  @stage.shade(base.lit_by(dusk).mix(base, (-away * away).exp()), @place(spot))
}

pub fn Facade.distance(self) -> F64 { (@middle - @stage.camera.at).length() }

fn Facade.place(self, spot: Vector) -> Vector { @middle + Vector { x: spot.x } }

pub fn Facade.fill(self, shapes: [Shape], tint: Color, opacity: F64 = 1.0) {
  @stage.pen.fill_style = tint.css(opacity: opacity)
  @paint(shapes)
}

// Fills a shape with a color whose shade follows the light from one spot to another.
pub fn Facade.fill_along(self, shape: Shape, base: Color, from: Vector, to: Vector) {
  camera = @stage.camera
  spots = List
    .filled_by(9, step => from + (to - from) * (F64(step) / 8.0))
    .filter(spot => camera.depth(@place(spot)) > near)
  if spots.size < 2 { return }

  pixels = spots.map(spot => camera.project(@place(spot), height: spot.y))
  (first, last) = (pixels[0], pixels[pixels.size - 1])
  light = @stage.pen.create_linear_gradient(first.x, first.y, last.x, last.y)
  for at, spot in spots {
    share = (pixels[at] - first).length() / (last - first).length()
    light.add_color_stop(share, @shade(base, spot).css())
  }

  @stage.pen.fill_style = light
  @paint([shape])
}

fn Facade.paint(self, shapes: [Shape]) {
  for shape in shapes {
    @stage.pen.begin_path()
    outline(@stage.pen, @stage.camera.project_shape(shape.map(spot => (@place(spot), spot.y))))
    @stage.pen.fill()
  }
}

pub fn moved(shapes: [Shape], offset: Vector) -> List<Shape> {
  shapes.map(shape => shape.map(spot => spot + offset))
}

pub fn oval(center: Vector, half_width: F64, half_height: F64, corners: Int = 10) -> Shape {
  List.filled_by(corners, step => {
    toward = Vector.along(F64(step) * tau / F64(corners))
    center + Vector { x: toward.x * half_width, y: toward.y * half_height }
  })
}
