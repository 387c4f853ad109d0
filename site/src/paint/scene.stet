// The first-person picture, and the mirror's. Each draws only the edges that `look` reports, which
// are the ones that the rules hold still, so it has no way to show a hedge changing.
import browser

import ../rules/field { Field }
import ../rules/game { Game, lantern_count }
import ../rules/grid { Cell, Edge }
import ../rules/husk { Husk }
import ../rules/sight { look }
import ../rules/vector { Vector }
import ./brush { Pen }
import ./camera { Camera }
import ./corn
import ./figures { Figure }
import ./gate
import ./ground
import ./husk_figure
import ./lantern
import ./scarecrow
import ./sky
import ./stage { Stage }
import ./stalks { StalkShape }
import ./scenery

pub fn draw(
  pen: Pen,
  size: Vector,
  shapes: [StalkShape],
  world: Field,
  husks: [Husk],
  lost_lanterns: [Cell],
  seconds: F64,
  is_in_mirror: Bool = false,
) {
  her = world.player
  (camera, gaze) = if is_in_mirror {
    (Camera.in_mirror(her, size), her.mirror_gaze())
  } else {
    (Camera(her, size), her.gaze())
  }

  found = lantern_count - lost_lanterns.size
  stage = Stage {
    pen,
    camera,
    seconds,
    lamps: lost_lanterns.map(cell => Vector.middle_of(cell)),
    own_light: 0.7 + 0.2 * F64(found),
  }

  sky.draw(stage)
  for lamp in stage.lamps { lantern.draw_beacon(stage, lamp) }
  if lost_lanterns.is_empty() {
    lantern.draw_beacon(stage, Vector.of_edge(world.maze.plan.gate()))
  }

  seen = look(world.maze.plan, gaze).edges.keys()
  draw_ground(stage, world, seen)
  for figure in figures.back_to_front(stage, world, husks, seen) {
    draw_figure(stage, shapes, figure, found)
  }
}

// What she'd see if she turned around, with its left and right swapped.
pub fn draw_reflection(pen: Pen, size: Vector, shapes: [StalkShape], state: Game) {
  draw(
    pen,
    size,
    shapes,
    state.field,
    state.haunt.husks,
    state.lost_lanterns,
    state.seconds,
    is_in_mirror: true,
  )
  pen.set_transform(-1, 0, 0, 1, size.x, 0)
  pen.draw_image(pen.canvas, 0, 0)
  pen.reset_transform()
}

fn draw_ground(stage: Stage, world: Field, seen: [Edge]) {
  ground.draw(stage)
  for lamp in stage.lamps { lantern.draw_pool_of_light(stage, lamp) }
  for cell in figures.cells_before(seen, stage.camera) { ground.strew(stage, cell) }
  scarecrow.draw_frost(stage, world)
  for edge in seen {
    if world.maze.plan.is_hedge(edge) { corn.draw_shadow(stage, edge) }
  }
}

fn draw_figure(stage: Stage, shapes: [StalkShape], figure: Figure, lanterns_found: Int) {
  match figure.kind {
    :thicket(edge, season) => corn.draw_thicket(stage, edge, season)
    :gate => gate.draw(stage, figure.place, lanterns_found)
    :stalk(stalk) => corn.draw_stalk(stage, shapes, stalk)
    :scarecrow(heading) => scarecrow.draw(stage, figure.place, heading)
    :husk(standing, is_frosted) => husk_figure.draw(stage, figure.place, standing, is_frosted)
    :lantern => lantern.draw_lost(stage, figure.place)
    :pumpkin => scenery.draw_pumpkin(stage, figure.cell, figure.place)
    :firefly => scenery.draw_firefly(stage, figure.cell, figure.place)
  }
}
