import test_tabs { BrowserTab, TestColor, css, role, wait }

import ../pilot { Pilot }
import ../rules/autopilot
import ../rules/game { Game }
import ./camera { Camera }
import ../visits { enter_maze, hold, picture }

with test_tabs

fn walk_up_to_the_gate() -> BrowserTab {
  tab = enter_maze()
  tab.press("t")
  wait(500ms)
  hold(tab, "up", 300ms)
  tab
}

fn pixels_from(tab: BrowserTab, x: Int, y: Int, count: Int, step: Int = 1) -> List<TestColor> {
  List.filled_by(count, at => tab.color_at(picture, F64(x + at * step), F64(y)))
}

test "close up, the gate is dim painted wood, with grain, shade and iron hinges" {
  set_time_limit(120s)
  tab = walk_up_to_the_gate()
  expect pixels_from(tab, 80, 380, 28, step: 20).all(pixel => pixel.r < 125)

  // These cross a plank near the middle, and one near a post.
  lit = pixels_from(tab, 370, 340, 40).map(pixel => pixel.r)
  shaded = pixels_from(tab, 605, 340, 40).map(pixel => pixel.r)
  expect Set.of(lit).size > 8
  expect lit.sum() * 2 > shaded.sum() * 3

  (hinge, rail) = (tab.color_at(picture, 120.0, 159.0), tab.color_at(picture, 300.0, 159.0))
  expect hinge.g < 30 and rail.g > 60
}

fn is_brass(pixel: TestColor) -> Bool {
  pixel.r > 80 and pixel.g * 10 > pixel.r * 6 and pixel.g > pixel.b + 20
}

test "standing against the gate, she sees its padlock in any window, and nothing covers it" {
  set_time_limit(5m)
  tab = walk_up_to_the_gate()
  for (width, height) in [
    (320, 568), (568, 320), (640, 441), (667, 375), (1_000, 441), (1_280, 800),
  ] {
    tab.resize(width, height)
    wait(50ms)
    expect tab.is_visible("The gate won’t open without all three lanterns.")

    // These are on its body, which is at the height of her eyes.
    for (right, down) in [(-0.03, -0.025), (0.03, -0.025), (-0.025, 0.02), (0.025, 0.02)] {
      (x, y) = (F64(width) * (0.5 + right), F64(height) * 0.54 + F64(width) * down)
      expect is_brass(tab.color_at(picture, x, y))
      pixel = test_tabs.BoundingBox { x, y, width: 1.0, height: 1.0 }
      expect not tab.bounding_boxes(css(".hud .glass, .toast")).any(box => box.overlaps(pixel))
    }
  }
}

fn color_of_gate(player: Pilot, x: F64, height: F64) -> TestColor {
  (world, box) = (player.model.field, player.tab.bounding_box(picture))
  eye = Camera(world.player, Vector { x: box.width, y: box.height })
  at = eye.project(Vector.of_edge(world.maze.plan.gate()) + Vector { x }, height: height)
  player.tab.color_at(picture, at.x, at.y)
}

fn is_a_cell_from_the_gate(state: Game) -> Bool {
  to_gate = Vector.of_edge(state.field.maze.plan.gate()) - Vector.of_point(state.field.player.at)
  to_gate.x.abs() < 0.2
    and 1.0 < to_gate.y < 1.5
    and Vector.along(state.field.player.heading).y > 0.9
}

test "from a cell away, the padlock shows with two lanterns, and with three there's light instead" {
  set_time_limit(5m)

  // In these mazes she comes straight at the gate with that many.
  (maze, found) = each((45, 2), (23, 3))
  var player = Pilot(maze)
  while player.model.lanterns_found() != found or not is_a_cell_from_the_gate(player.model) {
    expect not player.model.is_won
    _ = player.play_frame(autopilot.steer(player.model))
  }

  for x in [-0.021, 0.021] {
    expect is_brass(color_of_gate(player, x, 0.36)) == (found == 2)
  }

  expect (color_of_gate(player, 0.0, 0.25).r > 150) == (found == 3)
}

// A panic in the painting would stop the frames, and so the clock.
test "the gate can be painted from every angle, even when part of it is behind her" {
  set_time_limit(120s)
  tab = walk_up_to_the_gate()
  hold(tab, "left", 3s)
  expect tab.texts(role(:timer)) == ["0:04"]
}
