// The gate stands against the south border. One of its three lanterns lights for each that's found.
import ../rules/game { lantern_count }
import ../rules/vector { Vector }
import ./board { Board }
import ./brush { noise }
import ./color { hex }
import ./facade { Facade, oval }
import ./ironwork
import ./lantern
import ./stage { Stage, flame }

pub const half_width = 0.33

const planks = 10
const paint = hex(0x66302f)
const whitewash = hex(0x77777a)
const timber = hex(0x66503f)

// These are heights, and distances from the middle.
const low_rail = 0.1
const high_rail = 0.455
const door_width = 0.278
const post = 0.305

// `middle` is the middle of its edge.
pub fn draw(stage: Stage, middle: Vector, lanterns_found: Int) {
  face = Facade { stage, middle }
  for piece in doors() + frame() { piece.draw(face) }
  for side in [-1.0, 1.0] {
    for y in [low_rail, high_rail] { ironwork.draw_hinge(face, Vector { x: side * post, y }) }
  }

  if lanterns_found < lantern_count { draw_lock(face) } else { draw_crack_of_light(face) }
  for hook in 0..lantern_count {
    place = middle + Vector { x: 0.16 - F64(hook) * 0.16, y: -0.02 }
    lantern.draw(stage, place, 0.58, 0.6, hook < lanterns_found)
  }
}

// The padlock hangs before her eyes. Its chain runs from post to post, so she sees that even if
// she's standing to one side.
fn draw_lock(face: Facade) {
  hook = Vector { y: 0.4 }
  for side in [-1.0, 1.0] {
    ironwork.draw_chain(face, hook + Vector { x: side * post }, hook + Vector { x: side * 0.012 })
  }

  ironwork.draw_padlock(face, hook)
}

// Once they're unlocked, the doors are just ajar.
fn draw_crack_of_light(face: Facade) {
  for width in [0.003, 0.005, 0.008, 0.013, 0.02, 0.03] {
    face.fill(
      [oval(Vector { y: 0.272 }, width, 0.272, corners: 24)],
      flame,
      opacity: 0.0025 / width,
    )
  }
}

fn doors() -> List<Board> {
  var boards = List.filled_by(planks, plank => {
    x = (F64(plank) - 4.5) * 0.056
    Board {
      from: Vector { x },
      to: Vector { x, y: 0.545 - 0.8 * x * x },
      width: 0.053,
      paint: paint * (0.85 + 0.25 * noise(plank + 40)),
      seed: plank,
      tip: 0.015,
    }
  })

  // Each door has a brace and two rails. They run eastward, so that their top edges are the lit
  // ones.
  for side in [-1.0, 1.0] {
    for (at_hinge, at_latch, inset) in [
      (low_rail, high_rail, 0.02),
      (low_rail, low_rail, 0.0),
      (high_rail, high_rail, 0.0),
    ] {
      hinge = Vector { x: side * (door_width - inset), y: at_hinge }
      latch = Vector { x: side * (0.002 + inset), y: at_latch }
      (from, to) = if side < 0.0 { (hinge, latch) } else { (latch, hinge) }
      boards.push(Board {
        from,
        to,
        width: 0.036,
        paint: whitewash,
        seed: boards.size,
        casts_shadow: true,
      })
    }
  }

  boards
}

fn frame() -> List<Board> {
  upright = Board {
    from: Vector { x: post },
    to: Vector { x: post, y: 0.8 },
    width: 0.05,
    paint: timber,
    seed: 20,
    tip: 0.015,
  }

  [
    upright,
    Board { ..upright, from: Vector { x: -post }, to: Vector { x: -post, y: 0.8 }, seed: 21 },
    Board {
      from: Vector { x: -0.39, y: 0.74 },
      to: Vector { x: 0.39, y: 0.74 },
      width: 0.06,
      paint: timber * 1.3,
      seed: 22,
    },
  ]
}
