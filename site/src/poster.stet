// The scene behind the title: an avenue of corn, where a scarecrow stands between her and a
// lantern.
import math { pi }

import ./rules/field { Field }
import ./rules/grid { Cell, Edge }
import ./rules/maze { Maze }
import ./rules/plan { Plan }
import ./rules/walking { longest_step }

pub const lanterns = [
  Cell { column: 3, row: 4 },
  Cell { column: 0, row: 0 },
  Cell { column: 6, row: 0 },
]

pub fn arrange() -> Field {
  var hedges = Set<Edge>()
  for row in 0..7 {
    if row != 3 { hedges.add(Cell { column: 3, row }.edge(:west)) }
    if row < 5 {
      hedges.add(Cell { column: 3, row }.edge(:east))
    } else {
      hedges.add(Cell { column: 4, row }.edge(:east))
    }
  }

  hedges.add(Cell { column: 4, row: 5 }.edge(:north))
  hedges.swap_remove(Cell { column: 3, row: 1 }.edge(:east))
  var world = Field(Maze.from_plan(Plan { width: 7, hedges }) else panic("each side has a gap"))

  // She walks out, posts the scarecrow facing back the way she came, and returns.
  world.turn(0.45)
  for _ in 0..14 { world.step(longest_step) }
  world.turn(pi - 0.25)
  _ = world.post()
  world.turn(0.25)
  for _ in 0..14 { world.step(longest_step) }
  world.turn(pi - 0.4)
  world
}
