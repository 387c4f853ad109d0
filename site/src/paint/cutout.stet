// Figures that stand in the maze like paper cutouts, and always face the camera.
import browser

import ../rules/vector { Vector }
import ./color { hex }
import ./stage { Stage }

// `path` is an SVG path in hundredths of a cell, whose origin is on the ground. A layer that
// shines keeps its color in the dark.
pub data Layer { color: Int, path: Str, shines: Bool = false }

// A cutout fades away between these depths, as she walks through it.
const solid_depth = 0.36
const gone_depth = 0.2

// `height` lifts it off the ground, `size` scales it, and `breadth` narrows it as if it had turned.
pub fn draw(
  stage: Stage,
  layers: [Layer],
  place: Vector,
  height: F64 = 0.0,
  size: F64 = 1.0,
  breadth: F64 = 1.0,
) {
  stand(
    stage,
    place,
    () => {
      for layer in layers {
        stage.pen.fill_style =
          (if layer.shines { hex(layer.color) } else { stage.shade(hex(layer.color), place) }).css()
        stage.pen.fill(Path2D(layer.path))
      }
    },
    height: height,
    size: size,
    breadth: breadth,
  )
}

// Stands up a cutout of whatever `paint` draws, in the same units as a layer's path.
pub fn stand(
  stage: Stage,
  place: Vector,
  paint: fn(),
  height: F64 = 0.0,
  size: F64 = 1.0,
  breadth: F64 = 1.0,
) {
  (pen, depth) = (stage.pen, stage.camera.depth(place))
  if depth < gone_depth or not stage.camera.frames(place, 0.4) { return }

  (foot, scale) =
    (stage.camera.project(place, height: height), stage.camera.scale(place) * size / 100.0)
  pen.save()
  pen.global_alpha = min((depth - gone_depth) / (solid_depth - gone_depth), 1.0)
  pen.set_transform(scale * breadth, 0, 0, scale, foot.x, foot.y)
  paint()
  pen.restore()
}
