// A scarecrow, and the frost that its gaze lays on the ground.
import browser

import ../rules/field { Field }
import ../rules/vector { Vector }
import ./brush { glow, outline }
import ./cutout { Layer }
import ./fan
import ./stage { Stage, frost }

const size = 0.8

const pole = Layer { color: 0x6b4a30, path: "M-1.3 0 L-1 -50 H1 L1.3 0Z M-27 -44.6 H27 V-43 H-27Z" }

const straw = Layer {
  color: 0xf0cb62,
  path: "M-20 -47 L-28 -50 L-24 -46 L-30 -45 L-24 -43.4 L-29 -39 L-23 -41 L-24 -36 L-20 -40Z"
    + "M20 -47 L27 -51 L24 -46 L30 -46 L24 -43.4 L29 -40 L23 -41 L25 -36 L20 -40Z"
    + "M-8 -22 L-10 -12 L-6 -17 L-5 -9 L-2 -16 L1 -10 L3 -16 L7 -10 L6.4 -17 L11 -13 L8 -22Z",
}

const coat = Layer {
  color: 0xb04a3c,
  path: "M-4 -49 L-22 -47.4 L-20.6 -43 L-22 -38 L-16 -39.6 L-14 -37 L-8.4 -39.6 L-11 -18 L-6.4 -21 L-3.6 -17"
    + "L0 -21 L4 -17.4 L6.6 -21 L11 -18.6 L8.4 -39.6 L13 -37.4 L16 -39.6 L22 -38 L20.6 -43 L22 -47.4 L4 -49Z",
}

const plaid = Layer {
  color: 0x7d2f2e,
  path: "M-5.4 -48 H-4 L-5 -21 H-6.4Z M4 -48 H5.4 L6.4 -21 H5Z M-21 -45 H21 V-43.8 H-21Z M-8.9 -36 H8.9 V-34.8 H-9Z"
    + "M-13 -48 H-11.6 V-38.4 H-13Z M11.6 -48 H13 V-38 H11.6Z M-18.4 -47.6 H-17 V-39.6 H-18.4Z M17 -47.6 H18.4 V-39.6 H17Z",
}

const patch = Layer { color: 0x5f86b5, path: "M2 -27.6 L7.6 -28.2 L8.2 -23 L2.6 -22.4Z" }
const rope = Layer { color: 0xdcc08a, path: "M-9.6 -31 Q0 -29 9.6 -31 V-29.6 Q0 -27.6 -9.6 -29.6Z" }

const hair = Layer {
  color: 0xf0cb62,
  path: "M-5 -61 L-11 -55 L-7 -56 L-10 -50 L-4 -53 L-7 -45 L-2 -48 L0 -44 L2 -48 L7 -45 L4 -53 L10 -50 L7 -56 L11 -54 L5 -61Z",
}

const head = Layer {
  color: 0xdcc08a,
  path: "M-2.6 -49 C-10 -52 -7 -64 0 -64 C7 -64 10 -52 2.6 -49Z",
}

const hat = Layer {
  color: 0x54402f,
  path: "M-14 -57.6 Q-10 -61.6 -6.4 -62.4 L-3.6 -71 L3 -74.4 L9 -70 L4.2 -70.4 L6.4 -63.2 Q11 -63 14.4 -60 Q0 -61 -14 -57.6Z",
}

const hatband = Layer { color: 0xd1601f, path: "M-6.4 -62.4 L-5.7 -64.6 L5.7 -65.4 L6.4 -63.2Z" }

const eyes = Layer {
  color: 0xe4fbff,
  path: "M-4.4 -56.4 a1.7 1.7 0 1 0 3.4 0 a1.7 1.7 0 1 0 -3.4 0Z M1 -56.6 a1.7 1.7 0 1 0 3.4 0 a1.7 1.7 0 1 0 -3.4 0Z",
  shines: true,
}

const stitches = Layer {
  color: 0x33231a,
  path: "M-4.2 -53.2 Q0 -50.6 4.2 -53.4 Q0 -49.4 -4.2 -53.2Z"
    + "M-2.4 -52.8 h.4 v2 h-.4Z M-.2 -52.4 h.4 v2 h-.4Z M2 -52.9 h.4 v2 h-.4Z"
    + "M-5 -56.4 a2.3 2.3 0 1 0 4.6 0 a2.3 2.3 0 1 0 -4.6 0Z M.4 -56.6 a2.3 2.3 0 1 0 4.6 0 a2.3 2.3 0 1 0 -4.6 0Z",
}

const back_hair = Layer {
  color: 0xd6ac4a,
  path: "M-6.6 -61 L-7.6 -52 L-5 -55 L-4.4 -49 L-2 -54 L-.4 -47.6 L1.6 -54 L4 -48.6 L5 -55 L7.6 -51.6 L6.6 -61Z",
}

const front = [pole, straw, coat, plaid, patch, rope, hair, head, hat, hatband]
const back = [straw, coat, plaid, rope, hair, pole, head, back_hair, hat, hatband]

pub fn draw(stage: Stage, place: Vector, heading: F64) {
  // This is 1 if it's looking straight at her, and -1 if she's right behind it.
  toward_her = (heading - (stage.camera.at - place).heading()).cos()
  breadth = 0.6 + 0.4 * toward_her.abs()
  cutout.draw(
    stage,
    if toward_her < 0.0 { back } else { front },
    place,
    size: size,
    breadth: breadth,
  )
  if toward_her < 0.0 or stage.camera.depth(place) < 0.3 { return }

  // The face is on the front of the head, so it slides round as she walks past.
  face = place + Vector.along(heading) * 0.018
  cutout.draw(stage, [stitches, eyes], face, size: size, breadth: 0.3 + 0.7 * toward_her)
  glow(
    stage.pen,
    stage.camera.project(face, height: 0.565 * size),
    stage.camera.scale(face) * 0.1,
    frost,
    0.5 * toward_her,
  )
}

pub fn draw_frost(stage: Stage, world: Field) {
  // The triangles are filled together, so that no seam shows between them.
  stage.pen.begin_path()
  for pose in world.scarecrows {
    for triangle in fan.triangles(world.maze.plan, pose.gaze()) {
      outline(stage.pen, stage.camera.project_ground(triangle))
    }
  }

  stage.pen.fill_style = "rgba(130,200,255,0.42)"
  stage.pen.fill()
}
