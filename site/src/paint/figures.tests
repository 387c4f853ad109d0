import math { tau }
import random

import ../rules/planting
import ../rules/sight { look }

test "wherever she wanders, figures are drawn in just the cells that she watches" (seed: u32) {
  var rng = random.new(seed)
  var world = Field(planting.plant(5, edit rng))
  for _ in 0..100 {
    if rng.chance(0.2) { world.turn(rng.float() * tau) }
    world.step(0.1)
    (plan, player) = (world.maze.plan, world.player)
    drawn = cells_before(
      look(plan, player.gaze()).edges.keys(),
      Camera(player, Vector { x: 9.0, y: 6.0 }),
    )
    watch = Watch(plan, [player])
    expect drawn == Set.of(grid.cells(5).filter(cell => watch.covers(cell)))
  }
}
