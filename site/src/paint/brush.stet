// Small marks that all of the pictures use.
import browser
import math { tau }

import ../rules/grid { max_width }
import ../rules/vector { Vector }
import ./color { Color }

pub type Pen = CanvasRenderingContext2D

// A number from 0 to 1 that looks random, but is the same in every frame.
pub fn noise(seed: Int) -> F64 {
  scrambled = (F64(seed) * 0.754_877_666).floor_mod(1.0) * 977.0
  (scrambled * scrambled).floor_mod(1.0)
}

// Gives each cell, or each corner, a number of its own to seed `noise` with. It counts across the
// corners of the widest maze, so that a place looks the same in every size.
pub fn place_number(column: Int, row: Int) -> Int { row * (max_width + 1) + column }

// Adds a line through these corners to the pen's path.
pub fn outline(pen: Pen, corners: [Vector]) {
  for at, corner in corners {
    if at == 0 { pen.move_to(corner.x, corner.y) } else { pen.line_to(corner.x, corner.y) }
  }
}

// Adds a shape with two points to the pen's path. Its sides bulge toward `left` and `right`.
pub fn leaf(pen: Pen, root: Vector, left: Vector, tip: Vector, right: Vector) {
  pen.move_to(root.x, root.y)
  pen.quadratic_curve_to(left.x, left.y, tip.x, tip.y)
  pen.quadratic_curve_to(right.x, right.y, root.x, root.y)
}

pub fn polygon(pen: Pen, corners: [Vector], style: Str) {
  pen.begin_path()
  outline(pen, corners)
  pen.fill_style = style
  pen.fill()
}

pub fn disc(pen: Pen, at: Vector, radius: F64, style: Str) {
  pen.begin_path()
  pen.arc(at.x, at.y, radius, 0, tau)
  pen.fill_style = style
  pen.fill()
}

// A soft patch of light, whose height is `squash` times its width.
pub fn glow(pen: Pen, at: Vector, radius: F64, tint: Color, strength: F64, squash: F64 = 1.0) {
  pen.save()
  pen.transform(radius, 0, 0, radius * squash, at.x, at.y)
  fade = pen.create_radial_gradient(0, 0, 0, 0, 0, 1)
  for (stop, share) in [(0.0, 1.0), (0.3, 0.45), (0.65, 0.12), (1.0, 0.0)] {
    fade.add_color_stop(stop, tint.css(opacity: strength * share))
  }

  pen.fill_style = fade
  pen.fill_rect(-1, -1, 2, 2)
  pen.restore()
}
