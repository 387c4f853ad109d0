// Red that creeps in from the edges of the first-person picture.
import browser

import ../rules/vector { Vector }
import ./brush { Pen }
import ./color { hex }

const blood = hex(0xb00c14)

// `strength` runs from 0 to 1.
pub fn draw(pen: Pen, size: Vector, strength: F64) {
  if strength == 0.0 { return }
  pen.save()
  pen.set_transform(size.x / 2.0, 0, 0, size.y / 2.0, size.x / 2.0, size.y / 2.0)
  fade = pen.create_radial_gradient(0, 0, 0.5, 0, 0, 1.4)
  for (stop, share) in [(0.0, 0.0), (0.25, 0.16), (0.55, 0.55), (1.0, 0.85)] {
    fade.add_color_stop(stop, blood.css(opacity: strength * share))
  }

  pen.fill_style = fade
  pen.fill_rect(-1, -1, 2, 2)
  pen.restore()
}
