// The sky is her compass. The moon stays in the north, and the last of the sunset in the west.
import browser
import math { pi, tau }

import ../rules/vector { Vector }
import ./brush { disc, glow, noise }
import ./color { hex }
import ./stage { Stage, mist }

// Each has its place and its radius, in moon radii.
const craters = [
  (-0.35, -0.3, 0.26), (0.3, 0.1, 0.3), (-0.15, 0.5, 0.17), (0.25, -0.55, 0.12), (-0.6, 0.2, 0.1),
]

pub fn draw(stage: Stage) {
  (pen, camera) = (stage.pen, stage.camera)
  dusk = pen.create_linear_gradient(0, camera.horizon - camera.focal * 0.85, 0, camera.horizon)
  dusk.add_color_stop(0, "#0d1030")
  dusk.add_color_stop(0.45, "#27235a")
  dusk.add_color_stop(0.8, "#6b4379")
  dusk.add_color_stop(1, mist.mix(hex(0xe08a7a), 0.7).css())
  pen.fill_style = dusk
  pen.fill_rect(0, 0, camera.size.x, camera.horizon + 1.0)

  if camera.project_sky(1.5 * pi, 0.08) is some(sunset) {
    glow(pen, sunset, camera.focal * 1.7, hex(0xff8a4a), 0.9, squash: 0.4)
  }

  draw_stars(stage)
  draw_moon(stage)
  draw_clouds(stage)
}

fn draw_stars(stage: Stage) {
  for star in 0..220 {
    elevation = 0.2 + 1.1 * noise(star * 3 + 1)
    at = stage.camera.project_sky(noise(star * 3) * tau, elevation) else continue
    twinkle = 0.7 + 0.3 * (stage.seconds * 1.3 + F64(star)).sin()
    radius = stage.camera.focal * (0.0008 + 0.0014 * noise(star * 3 + 2))
    disc(stage.pen, at, radius, hex(0xfff6e0).css(opacity: min(elevation * 1.6, 1.0) * twinkle))
  }
}

fn draw_moon(stage: Stage) {
  at = stage.camera.project_sky(0.04, 0.42) else return
  radius = stage.camera.focal * 0.075
  glow(stage.pen, at, radius * 5.5, hex(0xffd9a0), 0.55)
  disc(stage.pen, at, radius, "#ffedc2")
  for (x, y, size) in craters {
    disc(stage.pen, at + Vector { x, y } * radius, size * radius, "#f3d9a6")
  }
}

fn draw_clouds(stage: Stage) {
  for cloud in 0..9 {
    heading = F64(cloud) * tau / 9.0 + stage.seconds * 0.006
    at = stage.camera.project_sky(heading, 0.28 + 0.25 * noise(cloud + 900)) else continue
    glow(stage.pen, at, stage.camera.focal * 0.6, hex(0xc88aa8), 0.4, squash: 0.07)
  }
}
