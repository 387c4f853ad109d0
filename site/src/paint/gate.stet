// The gate stands against the south border. One of its three lanterns lights for each that's found.
import ../rules/game { lantern_count }
import ../rules/vector { Vector }
import ./board { Board }
import ./brush { noise }
import ./color { hex }
import ./facade { Facade }
import ./ironwork
import ./lantern
import ./stage { Stage }

pub const half_width = 0.33

const planks = 10
const paint = hex(0x66302f)
const whitewash = hex(0x77777a)
const timber = hex(0x66503f)

// These are heights, and distances from the middle.
const low_rail = 0.1
const high_rail = 0.455
const door_width = 0.278
const post = 0.305

// `middle` is the middle of its edge.
pub fn draw(stage: Stage, middle: Vector, lanterns_found: Int) {
  face = Facade { stage, middle }
  for piece in doors() + frame() { piece.draw(face) }
  for side in [-1.0, 1.0] {
    for y in [low_rail, high_rail] { ironwork.draw_hinge(face, Vector { x: side * post, y }) }
  }

  for hook in 0..lantern_count {
    place = middle + Vector { x: 0.16 - F64(hook) * 0.16, y: -0.02 }
    lantern.draw(stage, place, 0.58, 0.6, hook < lanterns_found)
  }
}

fn doors() -> List<Board> {
  var boards = List.filled_by(planks, plank => {
    x = (F64(plank) - 4.5) * 0.056
    Board {
      from: Vector { x },
      to: Vector { x, y: 0.545 - 0.8 * x * x },
      width: 0.053,
      paint: paint * (0.85 + 0.25 * noise(plank + 40)),
      seed: plank,
      tip: 0.015,
    }
  })

  // Each door has a brace and two rails. They run eastward, so that their top edges are the lit
  // ones.
  for side in [-1.0, 1.0] {
    for (at_hinge, at_latch, inset) in [
      (low_rail, high_rail, 0.02),
      (low_rail, low_rail, 0.0),
      (high_rail, high_rail, 0.0),
    ] {
      hinge = Vector { x: side * (door_width - inset), y: at_hinge }
      latch = Vector { x: side * (0.002 + inset), y: at_latch }
      (from, to) = if side < 0.0 { (hinge, latch) } else { (latch, hinge) }
      boards.push(Board {
        from,
        to,
        width: 0.036,
        paint: whitewash,
        seed: boards.size,
        casts_shadow: true,
      })
    }
  }

  boards
}

fn frame() -> List<Board> {
  upright = Board {
    from: Vector { x: post },
    to: Vector { x: post, y: 0.8 },
    width: 0.05,
    paint: timber,
    seed: 20,
    tip: 0.015,
  }

  [
    upright,
    Board { ..upright, from: Vector { x: -post }, to: Vector { x: -post, y: 0.8 }, seed: 21 },
    Board {
      from: Vector { x: -0.39, y: 0.74 },
      to: Vector { x: 0.39, y: 0.74 },
      width: 0.06,
      paint: timber * 1.3,
      seed: 22,
    },
  ]
}
