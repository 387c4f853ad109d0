// Puts the state of a game into words.
import math { tau }

import ./rules/field { Field }
import ./rules/grid { Side }

// What the picture shows, for someone who can't see it.
pub fn surroundings(world: Field) -> Text {
  here = world.player.at.cell()
  side = Side.all[(world.player.heading / tau * 4.0).round().to_int_clamped(0, 4) % 4]
  ahead = if world.maze.plan.is_hedge(here.edge(side)) { "closed" } else { "open" }
  "Row {here.row + 1}, column {here.column + 1}, facing {side.name}. The way is {ahead}."
}
