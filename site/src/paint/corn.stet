// A hedge is a dark thicket that nothing shows through, with two rows of stalks in front of it.
import browser

import ../rules/grid { Corner, Edge }
import ../rules/vector { Vector, ends_of }
import ./brush { noise, place_number, polygon }
import ./camera { near }
import ./color { Color, hex }
import ./stage { Stage }
import ./stalks { StalkShape }

// Corn that a scarecrow watches is white with frost, and doesn't sway.
pub table Season | thicket: Color | body: Color   | sheen: Color  | grain: Color  | sway: F64 {
  restless       | hex(0x18220f)  | hex(0x587432) | hex(0x9aa94c) | hex(0xf0cb62) | 0.022
  frozen         | hex(0x13283c)  | hex(0x4388b0) | hex(0x96e0ff) | hex(0xe8ffff) | 0.0
}

pub data Stalk { place: Vector, seed: Int, season: Season, is_in_shadow: Bool = false }

// These are in cells.
const stalk_height = 0.82
const stalk_radius = 0.2

// Beyond this depth the mist hides the back row, so there's no need to paint it.
const back_row_depth = 4.0

fn seed_of(edge: Edge) -> Int {
  (place_number(edge.start.column, edge.start.row) * 3 + Int(edge.run)) * 200
}

// The direction from an edge to the side that `viewer` is on.
pub fn facing(edge: Edge, viewer: Vector) -> Vector {
  offset = viewer - Vector.of_corner(edge.start)
  match edge.run {
    :east => Vector { y: if offset.y < 0.0 { -1.0 } else { 1.0 } }
    :south => Vector { x: if offset.x < 0.0 { -1.0 } else { 1.0 } }
  }
}

pub fn hedge_stalks(edge: Edge, viewer: Vector, season: Season) -> List<Stalk> {
  (from, to) = ends_of(edge)
  var row = List<Stalk>()
  for index in 0..20 {
    seed = seed_of(edge) + index * 8
    is_in_shadow = index % 2 == 0
    along = (F64(index) + noise(seed)) / 20.0
    out = if is_in_shadow { 0.02 } else { 0.04 + 0.06 * noise(seed + 1) }
    row.push(Stalk {
      place: from + (to - from) * along + facing(edge, viewer) * out,
      seed,
      season,
      is_in_shadow,
    })
  }

  row
}

// The clump at a corner never moves. It hides the ends of the thickets.
pub fn corner_stalks(corner: Corner, season: Season) -> List<Stalk> {
  List.filled_by(5, index => {
    seed = seed_of(Edge { start: corner, run: :south }) + 200 + index * 8
    Stalk {
      place: Vector.of_corner(corner) + Vector.along(F64(index) * 1.26 + noise(seed)) * 0.06,
      seed,
      season,
    }
  })
}

pub fn draw_shadow(stage: Stage, edge: Edge) {
  (from, to) = ends_of(edge)
  for reach in [0.1, 0.14, 0.18] {
    out = facing(edge, stage.camera.at) * reach
    polygon(
      stage.pen,
      stage.camera.project_ground([from, to, to + out, from + out]),
      "rgba(12,10,24,0.17)",
    )
  }
}

pub fn draw_thicket(stage: Stage, edge: Edge, season: Season) {
  (from, to) = ends_of(edge)
  var top = List<Vector>(), foot = List<Vector>()
  for index in 0..=40 {
    // It runs a hair past each end, so that no seam shows between two thickets.
    place = from + (to - from) * (F64(index) * 1.01 / 40.0 - 0.005)
    if stage.camera.depth(place) < near { continue }
    height = 0.57 + F64(index % 2) * 0.04 + 0.06 * noise(seed_of(edge) + index)
    top.push(stage.camera.project(place, height: height))
    foot.push(stage.camera.project(place))
  }

  if foot.is_empty() { return }
  top.extend([foot[foot.size - 1], foot[0]])
  polygon(stage.pen, top, stage.shade(season.thicket, (from + to) / 2.0).css())
}

pub fn draw_stalk(stage: Stage, shapes: [StalkShape], stalk: Stalk) {
  (pen, place, season) = (stage.pen, stalk.place, stalk.season)
  if not stage.camera.frames(place, stalk_radius) { return }
  if stalk.is_in_shadow and stage.camera.depth(place) > back_row_depth { return }

  shape = shapes[(noise(stalk.seed + 2) * F64(shapes.size)).to_int_clamped(0, shapes.size - 1)]
  (foot, scale) = (stage.camera.project(place), stage.camera.scale(place) * stalk_height)
  gust = (stage.seconds * 1.5 + place.x * 2.1 + place.y * 1.3 + noise(stalk.seed + 3) * 2.0).sin()
  lean = (noise(stalk.seed + 4) - 0.5) * 0.09 + gust * season.sway
  height = 0.86 + 0.18 * noise(stalk.seed + 5)
  tone = 0.78 + 0.36 * noise(stalk.seed + 6)

  pen.set_transform(scale, 0, lean * scale, -height * scale, foot.x, foot.y)
  if stalk.is_in_shadow {
    fill(stage, shape.body, season.body * (tone * 0.55), place)
  } else {
    fill(stage, shape.body, season.body * tone, place)
    fill(stage, shape.sheen, season.sheen * tone, place)
    fill(stage, shape.grain, season.grain * tone, place)
  }

  pen.reset_transform()
}

fn fill(stage: Stage, path: Path2D, base: Color, place: Vector) {
  stage.pen.fill_style = stage.shade(base, place).css()
  stage.pen.fill(path)
}
