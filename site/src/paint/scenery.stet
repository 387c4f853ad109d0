// Pumpkins and fireflies. The pumpkins never move, so they make landmarks where the hedges can't.
import math { tau }

import ../rules/grid { Cell }
import ../rules/vector { Vector }
import ./brush { disc, glow, noise, place_number }
import ./color { hex }
import ./cutout { Layer }
import ./stage { Stage }

const pumpkin = [
  Layer { color: 0x4a372c, path: "M-10 0 A10 1.8 0 0 0 10 0 A10 1.8 0 0 0 -10 0Z" },
  Layer { color: 0x66752f, path: "M-1.2 -10 Q-1 -14 1.6 -15 L2.8 -13.8 Q1 -13 1.2 -10Z" },
  Layer { color: 0xd1601f, path: "M0 -10.6 C-12 -15 -12 2 0 0 C12 2 12 -15 0 -10.6Z" },
  Layer { color: 0xf07c26, path: "M0 -10.8 C-8 -13 -8 1.4 0 .3 C8 1.4 8 -13 0 -10.8Z" },
  Layer { color: 0xff9a3a, path: "M0 -11 C-3.6 -11 -3.6 .5 0 .5 C3.6 .5 3.6 -11 0 -11Z" },
]

fn seed_of(cell: Cell) -> Int { 7_000 + place_number(cell.column, cell.row) * 5 }

// About a third of the cells have a pumpkin, near one of their corners.
pub fn pumpkin_in(cell: Cell) -> Vector? {
  if noise(seed_of(cell)) > 0.35 { return none }
  corner = (noise(seed_of(cell) + 1) * 4.0).floor() + 0.5
  Vector.middle_of(cell) + Vector.along(corner * tau / 4.0) * 0.46
}

pub fn draw_pumpkin(stage: Stage, cell: Cell, place: Vector) {
  cutout.draw(stage, pumpkin, place, size: 0.65 + 0.5 * noise(seed_of(cell) + 2))
}

// Each cell has a firefly, which wanders round its middle.
pub fn firefly_in(cell: Cell, seconds: F64) -> Vector {
  time = seconds + noise(seed_of(cell) + 3) * 100.0
  Vector.middle_of(cell) + Vector { x: (time * 0.37).sin(), y: (time * 0.29).cos() } * 0.33
}

pub fn draw_firefly(stage: Stage, cell: Cell, place: Vector) {
  time = stage.seconds + noise(seed_of(cell) + 4) * 100.0
  brightness = (time * 0.9).sin()
  if brightness <= 0.0 or stage.camera.depth(place) < 0.3 { return }

  at = stage.camera.project(place, height: 0.33 + 0.18 * (time * 0.5).sin())
  glow(stage.pen, at, stage.camera.scale(place) * 0.04, hex(0xd8ff7a), brightness * 0.8)
  disc(stage.pen, at, stage.camera.scale(place) * 0.004, hex(0xfcffd8).css(opacity: brightness))
}
