import math { tau }
import random

import ../rules/planting
import ../rules/sight { look }
import ../rules/watch { Watch }

test "wherever she wanders, figures are drawn in just the cells that she watches" (seed: u32) {
  var rng = random.new(seed)
  var world = Field(planting.plant(5, edit rng))
  for _ in 0..100 {
    if rng.chance(0.2) { world.turn(rng.float() * tau) }
    world.step(0.1)
    (plan, her, size) = (world.maze.plan, world.player, Vector { x: 9.0, y: 6.0 })
    for (gaze, eye) in [
      (her.gaze(), Camera(her, size)),
      (her.mirror_gaze(), Camera.in_mirror(her, size)),
    ] {
      drawn = cells_before(look(plan, gaze).edges.keys(), eye)
      watch = Watch(plan, [gaze])
      expect drawn == Set.of(grid.cells(5).filter(cell => watch.covers(cell)))
    }
  }
}
