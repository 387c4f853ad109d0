import test_tabs { TestColor }

import ../pilot { Pilot, one_cell_behind, wait_by_a_lantern }
import ../rules/autopilot
import ../rules/grid { Cell }
import ../rules/warden { Choice }
import ../visits { picture }
import ./camera { Camera }

with test_tabs

// `spot` is in the units of `husk_body`.
fn color_of(player: Pilot, cell: Cell, spot: Vector) -> TestColor {
  box = player.tab.bounding_box(picture)
  eye = Camera(player.model.field.player, Vector { x: box.width, y: box.height })
  at = eye.project(Vector.middle_of(cell) + eye.right * (spot.x / 100.0), height: -spot.y / 100.0)
  player.tab.color_at(picture, at.x, at.y)
}

const raised_eye = Vector { x: 1.6, y: -53.7 }
const raised_elbow = Vector { x: 17.5, y: -39.0 }
const hung_eye = Vector { x: 2.7, y: -43.4 }
const hung_wrist = Vector { x: 9.5, y: -15.5 }

fn is_straw(pixel: TestColor) -> Bool { pixel.r > 75 and pixel.r > pixel.g > pixel.b }

test "awake, it reaches for her with glowing eyes, keeps quite still, and takes a scarecrow's frost" {
  set_time_limit(5m)
  var player = wait_by_a_lantern()
  player.stand_until(7.8)
  _ = player.play_choice(Choice { turns_around: true })
  player.tab.resize(1_000, 700)
  player.stand_until(8.4)
  (eye, elbow) =
    (color_of(player, one_cell_behind, raised_eye), color_of(player, one_cell_behind, raised_elbow))
  expect eye.r > 240 and is_straw(elbow)

  player.stand_until(9.0)
  expect color_of(player, one_cell_behind, raised_eye) == eye
    and color_of(player, one_cell_behind, raised_elbow) == elbow

  _ = player.play_choice(Choice { posts: true })
  frozen = color_of(player, one_cell_behind, raised_elbow)
  expect frozen.b > frozen.r and frozen.b > elbow.b + 40
}

test "asleep, it hangs its head and arms, and its eyes are dark" {
  set_time_limit(5m)
  var player = Pilot(1, is_haunted: true)
  while player.model.seconds < 2.35 { _ = player.play_frame(autopilot.steer(player.model)) }
  player.tab.resize(1_000, 700)
  player.stand_until(2.5)
  corner = player.model.haunt.cells()[2]
  expect color_of(player, corner, hung_eye).r < 60 and color_of(player, corner, raised_eye).r < 200
  expect is_straw(color_of(player, corner, hung_wrist))
  expect not is_straw(color_of(player, corner, raised_elbow))
}

// The colors from its feet to above its head.
fn colors_up(player: Pilot, cell: Cell) -> List<TestColor> {
  List.filled_by(36, step => color_of(player, cell, Vector { x: 1.6, y: -2.0 * F64(step) }))
}

test "with a Husk just behind the hedge that she faces, the picture is as if there were none" {
  set_time_limit(5m)
  var player = Pilot(77, is_haunted: true)
  player.find_a_lantern()
  player.stand_until(5.3)
  (hidden, here) = (player.model.haunt.cells()[0], player.model.field.player.at.cell())
  expect hidden.steps_to(here) == 1
    and player.model.field.maze.plan.distances(here).get(hidden) == 9
  haunted = colors_up(player, hidden)
  player.tab.close()

  player = Pilot(77)
  player.find_a_lantern()
  player.stand_until(5.3)
  expect colors_up(player, hidden) == haunted
}
