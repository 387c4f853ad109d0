// Puts the state of a game into words.
import math { tau }

import ./rules/field { Field }
import ./rules/game { Game }
import ./rules/grid { Side }

// What the picture shows, for someone who can't see it.
pub fn surroundings(world: Field) -> Text {
  here = world.player.at.cell()
  side = Side.all[(world.player.heading / tau * 4.0).round().to_int_clamped(0, 4) % 4]
  ahead = if world.maze.plan.is_hedge(here.edge(side)) { "closed" } else { "open" }
  "Row {here.row + 1}, column {here.column + 1}, facing {side.name}. The way is {ahead}."
}

// A sentence to follow `surroundings`, if the picture or the mirror shows a Husk, or warns of one.
pub fn danger(state: Game) -> Text {
  if not state.is_haunted() { return "" }
  if state.haunt.is_stalking(state.field) { return " A Husk is near, and unwatched." }
  in_view = state.field.watchers().cells_watched_by(:her)
  if state.haunt.cells().any(cell => in_view.covers(cell)) { " A Husk is in sight." } else { "" }
}

pub fn goal(lanterns_lost: Int) -> Text {
  match lanterns_lost {
    0 => "Get back to the gate"
    1 => "Find the last lantern"
    else => "Find {lanterns_lost} lanterns"
  }
}

pub fn clock(seconds: F64) -> Text {
  whole = seconds.to_int_clamped()
  "{whole / 60}:{(whole % 60).zero_pad(2)}"
}

expect [0.0, 59.9, 60.0, 3_725.0].map(clock) == ["0:00", "0:59", "1:00", "62:05"]
