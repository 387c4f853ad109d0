// The scene behind the title: an avenue of corn, with a scarecrow and a lantern.
import math { pi }

import ./paint/scene { Scene }
import ./rules/field { Field }
import ./rules/grid { Cell }
import ./rules/maze { Maze }
import ./rules/plan { Plan }
import ./rules/walking { longest_step }

const lanterns = [
  Cell { column: 3, row: 4 },
  Cell { column: 0, row: 0 },
  Cell { column: 6, row: 0 },
]

// It runs north from the gate, and has a clearing on the right for the scarecrow.
fn avenue() -> Maze {
  var hedges = Set.of([Cell { column: 4, row: 5 }.edge(:north)])
  for row in [0, 1, 2, 4, 5, 6] { hedges.add(Cell { column: 3, row }.edge(:west)) }
  for row in [0, 2, 3, 4] { hedges.add(Cell { column: 3, row }.edge(:east)) }
  for row in [5, 6] { hedges.add(Cell { column: 4, row }.edge(:east)) }
  Maze.from_plan(Plan { width: 7, hedges }) else panic("each side has a gap")
}

pub fn arrange() -> Field {
  var world = Field(avenue())

  // She walks out, posts the scarecrow facing back the way she came, and returns.
  world.turn(0.45)
  for _ in 0..14 { world.step(longest_step) }
  world.turn(pi - 0.25)
  _ = world.post()
  world.turn(0.25)
  for _ in 0..14 { world.step(longest_step) }
  world.turn(pi - 0.4)
  world
}

// `arranged` is from `arrange`.
pub fn scene_at(arranged: Field, seconds: F64) -> Scene {
  Scene { world: arranged, husks: [], lost_lanterns: lanterns, seconds }
}
