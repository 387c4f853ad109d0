// The trodden earth between the hedges.
import browser
import math { tau }

import ../rules/grid { Cell }
import ../rules/vector { Vector }
import ./brush { noise, place_number }
import ./camera { eye_height }
import ./color { Color, hex }
import ./stage { Stage, mist }

const earth = hex(0x8a6a4e)

// A kind of litter. Its sizes are in cells.
data Litter { color: Color, count: Int, length: F64, width: F64 }

const litter = [
  Litter { color: hex(0x7a5c44), count: 14, length: 0.1, width: 0.06 },
  Litter { color: hex(0x77753f), count: 9, length: 0.06, width: 0.016 },
  Litter { color: hex(0xdab870), count: 46, length: 0.04, width: 0.004 },
]

pub fn draw(stage: Stage) {
  (pen, camera) = (stage.pen, stage.camera)
  height = camera.size.y - camera.horizon
  shading = pen.create_linear_gradient(0, camera.horizon, 0, camera.size.y)
  shading.add_color_stop(0, mist.css())
  unlit = Stage { ..stage, lamps: [] }
  for share in [0.08, 0.16, 0.3, 0.5, 0.75, 1.0] {
    distance = eye_height * camera.focal / (share * height)
    shading.add_color_stop(share, unlit.shade(earth, camera.at + camera.forward * distance).css())
  }

  pen.fill_style = shading
  pen.fill_rect(0, camera.horizon, camera.size.x, height)
}

// Strews a cell with mud, fallen leaves and straw.
pub fn strew(stage: Stage, cell: Cell) {
  middle = Vector.middle_of(cell)
  if stage.camera.depth(middle) > 6.0 { return }

  var seed = place_number(cell.column, cell.row) * 300
  for kind in litter {
    stage.pen.begin_path()
    for _ in 0..kind.count {
      seed += 3
      place = middle + Vector { x: noise(seed) - 0.5, y: noise(seed + 1) - 0.5 }
      if stage.camera.depth(place) > 0.3 { trace_scrap(stage, kind, place, noise(seed + 2) * tau) }
    }

    stage.pen.fill_style = stage.shade(kind.color, middle).css(opacity: 0.75)
    stage.pen.fill()
  }
}

fn trace_scrap(stage: Stage, kind: Litter, place: Vector, heading: F64) {
  (along, across) =
    (Vector.along(heading) * kind.length, Vector.along(heading + tau / 4.0) * kind.width)
  (tip, tail) = (stage.camera.project(place + along), stage.camera.project(place - along))
  (left, right) = (stage.camera.project(place + across), stage.camera.project(place - across))
  brush.leaf(stage.pen, tail, left, tip, right)
}
