// A weathered board, whose grain shows through its paint.
import math { pi }

import ../rules/vector { Vector }
import ./brush { noise }
import ./color { Color, hex }
import ./facade { Facade, Shape, shadow }

const bare_wood = hex(0x64504a)
const grain_distance = 2.2

// It runs between two spots on a facade, and `tip` is how far its far end comes to a point.
pub data Board {
  from: Vector,
  to: Vector,
  width: F64,
  paint: Color,
  seed: Int,
  tip: F64 = 0.0,
  casts_shadow: Bool = false,
}

pub fn Board.draw(self, face: Facade) {
  point = @spot(1.0 + @tip / (@to - @from).length(), 0.5)
  whole: Shape = [@spot(0.0, 0.0), @spot(1.0, 0.0), point, @spot(1.0, 1.0), @spot(0.0, 1.0)]
  if @casts_shadow { face.fill([@strip(-0.22, 0.0)], shadow, opacity: 0.5) }
  face.fill_along(whole, @paint, @from, @to)

  // The grain is slow to paint, so it fades out with distance.
  detail = min(grain_distance - face.distance(), 1.0)
  if detail > 0.0 { @draw_grain(face, detail) }
}

fn Board.draw_grain(self, face: Facade, strength: F64) {
  middle = @spot(0.5, 0.5)
  gleam = face.shade(@paint * 1.6, middle)
  face.fill(@streaks(100, 3, 0.13, 0.03), face.shade(bare_wood, middle), opacity: 0.8 * strength)
  face.fill(@streaks(200, 3, 0.5, 0.03) + [@strip(0.94, 1.0)], gleam, opacity: 0.25 * strength)
  face.fill(@streaks(300, 8, 0.7, 0.014) + [@strip(0.0, 0.08)], shadow, opacity: 0.38 * strength)
  for size in [1.0, 0.5] { face.fill([@knot(size)], shadow, opacity: 0.3 * strength) }
}

// `along` and `across` each run from 0 to 1.
fn Board.spot(self, along: F64, across: F64) -> Vector {
  run = @to - @from
  @from + run * along + run.quarter_turn() * ((across - 0.5) * @width / run.length())
}

fn Board.strip(self, from: F64, to: F64) -> Shape {
  [@spot(0.0, from), @spot(1.0, from), @spot(1.0, to), @spot(0.0, to)]
}

fn Board.chance(self, which: Int) -> F64 { noise(@seed * 500 + which) }

// How far along the board its knot is, and how far across.
fn Board.knot_place(self) -> (F64, F64) { (0.15 + 0.7 * @chance(1), 0.35 + 0.3 * @chance(2)) }

fn Board.knot(self, size: F64) -> Shape {
  (along, across) = @knot_place()
  facade.oval(Vector { x: along, y: across }, size * 0.011 / (@to - @from).length(), size * 0.11)
    .map(it => @spot(it.x, it.y))
}

// Slivers that run with the grain, and bend round the knot. Their sizes are shares of the board's.
fn Board.streaks(self, first_seed: Int, count: Int, longest: F64, thickness: F64) -> List<Shape> {
  (knot_along, knot_across) = @knot_place()
  List.filled_by(count, index => {
    seed = first_seed + index * 4
    length = longest * (0.4 + 0.6 * @chance(seed))
    start = (1.0 - length) * @chance(seed + 1)
    lane = 0.5 + (0.84 - 2.0 * thickness) * ((F64(index) + @chance(seed + 2)) / F64(count) - 0.5)

    // Its outline goes up one side and down the other.
    List.filled_by(12, corner => {
      turn = F64(corner) / 6.0
      along = start + length * min(turn, 2.0 - turn)
      nearness =
        (-((along - knot_along) / 0.07).powi(2) - ((lane - knot_across) / 0.25).powi(2)).exp()
      bend = (lane - knot_across).sign() * 0.1 * nearness
        + 0.025 * (along * 17.0 + lane * 4.0 + F64(@seed)).sin()
      @spot(along, lane + bend + thickness * (turn * pi).sin())
    })
  })
}
