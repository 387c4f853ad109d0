// A lantern, and the sparks that rise from it to show over the corn.
import ../rules/vector { Vector }
import ./brush { disc, glow, noise }
import ./camera { eye_height }
import ./cutout { Layer }
import ./stage { Stage, flame }

const glass = "M-4.5 -2 Q-7 -8 -4 -14 H4 Q7 -8 4.5 -2Z"

const frame = Layer {
  color: 0x6e2f22,
  path: "M-5.5 0 V-2.4 H5.5 V0Z M-5.4 -13.4 L-2 -17.4 H2 L5.4 -13.4Z"
    + "M-5 -2 Q-8 -8 -4.6 -14 H-3.8 Q-6.8 -8 -4.2 -2Z M4.2 -2 Q6.8 -8 3.8 -14 H4.6 Q8 -8 5 -2Z"
    + "M-3 -16 C-5 -24 5 -24 3 -16 H2.3 C4 -23 -4 -23 -2.3 -16Z",
}

const unlit = [Layer { color: 0x39404e, path: glass }, frame]

pub const lit = [
  Layer { color: 0xffb641, path: glass, shines: true },
  Layer { color: 0xfffbe0, path: "M0 -3.4 Q-4.4 -5 0 -12 Q4.4 -5 0 -3.4Z", shines: true },
  frame,
]

const stump_height = 0.15

const stump = [
  Layer { color: 0x4d3626, path: "M-13 0 Q-8 -4 -8.5 -15 H8.5 Q8 -4 13 0 Q0 3 -13 0Z" },
  Layer { color: 0x35241a, path: "M-5 1 L-4 -13 L-3 1Z M1 -3 L2 -14 L2.6 -3Z M6 1 L5.5 -10 L8 1Z" },
  Layer { color: 0xc9a36b, path: "M-8.5 -15 A8.5 1.8 0 0 0 8.5 -15 A8.5 1.8 0 0 0 -8.5 -15Z" },
]

pub fn draw_lost(stage: Stage, place: Vector) {
  cutout.draw(stage, stump, place)
  draw(stage, place, stump_height, 1.0, true)
}

pub fn draw(stage: Stage, place: Vector, height: F64, size: F64, is_lit: Bool) {
  cutout.draw(stage, if is_lit { lit[..] } else { unlit[..] }, place, height: height, size: size)
  if not is_lit or stage.camera.depth(place) < 0.25 { return }

  flicker = 0.55 + 0.04 * (stage.seconds * 9.0).sin() + 0.03 * (stage.seconds * 14.3).sin()
  wick = stage.camera.project(place, height: height + 0.08 * size)
  glow(stage.pen, wick, stage.camera.scale(place) * 0.36 * size, flame, flicker)
}

pub fn draw_pool_of_light(stage: Stage, place: Vector) {
  depth = stage.camera.depth(place)
  if depth < 0.25 { return }
  glow(
    stage.pen,
    stage.camera.project(place),
    stage.camera.scale(place) * 0.7,
    flame,
    0.7,
    squash: eye_height / depth,
  )
}

// This is drawn behind the corn, so she can tell where a lantern is but not how to get there.
pub fn draw_beacon(stage: Stage, place: Vector) {
  camera = stage.camera
  if camera.depth(place) < 0.3 or not camera.frames(place, 1.0) { return }

  // A far beacon is taller, so that it still clears the nearest hedge.
  height = 1.0 + camera.depth(place) * 0.6
  width = 0.16 + camera.depth(place) * 0.08
  middle = camera.project(place, height: height * 0.45)
  strength = min(camera.depth(place) - 0.3, 0.75)
  glow(stage.pen, middle, camera.scale(place) * width, flame, strength, squash: height / width)
  for spark in 0..26 {
    risen = (noise(spark) + stage.seconds * 0.09).floor_mod(1.0)
    drift = camera.right * ((stage.seconds * 0.8 + F64(spark) * 2.4).sin() * width * risen * 0.5)
    at = camera.project(place + drift, height: 0.3 + risen * height)
    disc(
      stage.pen,
      at,
      camera.focal * 0.003,
      "rgba(255,226,150,{(1.0 - risen * risen).round_to(2)})",
    )
  }
}
