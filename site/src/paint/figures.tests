import math { tau }
import random

import ../rules/planting
import ../rules/sight { look }

test "wherever she wanders, figures are drawn in just the cells that she watches" (seed: u32) {
  var rng = random.new(seed)
  var world = Field(planting.plant(5, edit rng))
  for _ in 0..100 {
    if rng.chance(0.2) { world.turn(rng.float() * tau) }
    world.step(0.1)
    plan = world.maze.plan
    for viewer in [world.player, world.player.in_mirror()] {
      drawn = cells_before(
        look(plan, viewer.gaze()).edges.keys(),
        Camera(viewer, Vector { x: 9.0, y: 6.0 }),
      )
      watch = Watch(plan, [viewer])
      expect drawn == Set.of(grid.cells(5).filter(cell => watch.covers(cell)))
    }
  }
}
