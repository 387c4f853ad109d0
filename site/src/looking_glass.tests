import test_tabs { BrowserTab, TestColor, css, role, wait }

import ./pilot { Pilot }
import ./rules/game { Steering }
import ./rules/vector { Vector }
import ./visits { color_on, enter_maze, give_up, glass, hold, picture }

with test_tabs

fn is_up(tab: BrowserTab) -> Bool { tab.count(glass) == 1 }

// The color of a spot that's so many cells to her right, above the ground and behind her. This has
// its own perspective, of 60° across, so that it shares no mistake with the camera.
fn reflected(tab: BrowserTab, right: F64, height: F64, behind: F64) -> TestColor {
  box = tab.bounding_box(glass)
  scale = box.width * 0.866 / behind
  tab.color_at(glass, box.width / 2.0 + right * scale, box.height * 0.54 + (0.36 - height) * scale)
}

// The colors at 24 points that are spread over the glass.
fn sample(tab: BrowserTab) -> List<TestColor> {
  box = tab.bounding_box(glass)
  List.filled_by(
    24,
    at => tab.color_at(
      glass,
      box.width * F64(at % 8 + 1) / 9.0,
      box.height * F64(at / 8 + 1) / 4.0,
    ),
  )
}

test "at the start it shows the gate, chained and padlocked, and she still faces the moon" {
  set_time_limit(120s)
  tab = enter_maze()
  expect not is_up(tab)
  tab.press("q")
  wait(100ms)
  for right in [-0.018, 0.018] {
    (padlock, plank) = (reflected(tab, right, 0.35, 0.5), reflected(tab, right * 1.5, 0.22, 0.5))
    expect padlock.r > 80 and padlock.g * 10 > padlock.r * 6 and padlock.g > padlock.b + 20
    expect plank.r > 50 and plank.r > 2 * plank.g
  }

  // The chain is the only thing here that isn't red.
  for right in [-0.2, 0.2] {
    links = List.filled_by(12, step => reflected(tab, right, 0.34 + 0.005 * F64(step), 0.5))
    expect links.any(pixel => pixel.b > 45 and pixel.b >= pixel.r)
  }

  moon = tab.color_at(picture, 375.0, 100.0)
  expect moon.r > 220 and moon.g > 180 and tab.name_of(picture).contains("facing north")
}

fn is_up_at(edit player: Pilot, seconds: F64) -> Bool {
  player.stand_until(seconds)
  is_up(player.tab)
}

test "raised at 10 seconds, it's up until 12 and misted until 17, and presses in between are lost" {
  set_time_limit(5m)
  var player = Pilot(4)
  expect not is_up_at(edit player, 10.0)
  player.tab.press("q")
  expect is_up_at(edit player, 10.0) and is_up_at(edit player, 11.0)
  player.tab.press("q")
  expect is_up_at(edit player, 11.9) and not is_up_at(edit player, 12.0)
  expect not is_up_at(edit player, 16.0)
  player.tab.press("q")
  expect not is_up_at(edit player, 16.9) and player.tab.is_disabled("Mirror")
  expect not is_up_at(edit player, 17.1) and not player.tab.is_disabled("Mirror")
  expect not is_up_at(edit player, 17.2)
  player.tab.press("q")
  expect is_up_at(edit player, 19.1) and not is_up_at(edit player, 19.2)
}

test "if she keeps Q down from 10 seconds to 20, it rises only once" {
  set_time_limit(5m)
  var player = Pilot(4)
  player.stand_until(10.0)
  player.tab.key_down("q")
  for tenths in 101..=200 {
    expect is_up_at(edit player, F64(tenths) / 10.0) == (tenths < 120)
    player.tab.key_repeat("q")
  }
}

test "a pause stops its time, Q does nothing in the dialog, and a new game has it down and ready" {
  set_time_limit(5m)
  var player = Pilot(4)
  tab = player.tab
  tab.press("escape")
  tab.press("q")
  tab.click("Keep walking")
  expect not is_up(tab) and not tab.is_disabled("Mirror")

  player.stand_until(10.0)
  tab.press("q")
  player.stand_until(11.0)
  tab.press("escape")
  wait(1m)
  tab.press("q")
  tab.click("Keep walking")
  expect is_up_at(edit player, 11.9) and not is_up_at(edit player, 12.0)

  // She gives up first while it's misted, and then while it's up.
  player.stand_until(13.0)
  for _ in 0..2 {
    give_up(tab)
    expect not is_up(tab)
    tab.click("Same maze again")
    expect not is_up(tab)
    tab.press("q")
    expect is_up(tab)
  }
}

fn play(edit player: Pilot, steering: Steering, frames: Int) {
  for _ in 0..frames { _ = player.play_frame(steering) }
}

fn is_coat(pixel: TestColor) -> Bool { pixel.r > 90 and pixel.r > 2 * pixel.g }

// How much of a scarecrow's coat is in each half of a picture, at about the height of her eyes.
fn coat_in(tab: BrowserTab, canvas: Str) -> (Int, Int) {
  box = tab.bounding_box(canvas)
  row = List.filled_by(
    40,
    at => tab.color_at(canvas, box.width * (F64(at) + 0.5) / 40.0, box.height * 0.555),
  )
  (row[..20].count(is_coat), row[20..].count(is_coat))
}

test "a scarecrow behind her on her left is on its left, and then on her right when she turns" {
  set_time_limit(5m)
  var player = Pilot(2)
  tab = player.tab
  play(edit player, Steering { turn: -1.0 }, 1)
  tab.press("space")
  expect player.model.post_scarecrow()
  play(edit player, Steering { turn: 1.0 }, 2)
  play(edit player, Steering { walk: 1.0 }, 11)
  play(edit player, Steering { turn: -1.0 }, 1)
  world = player.model.field
  offset = Vector.of_point(world.scarecrows[0].at) - Vector.of_point(world.player.at)
  expect (offset - Vector { x: -0.25, y: 1.0 }).length() < 0.05
    and world.player.heading.cos() > 0.9999

  tab.resize(1_000, 700)
  tab.press("q")
  play(edit player, Steering {}, 1)
  (left, right) = coat_in(tab, glass)
  expect left >= 4 and right == 0 and is_coat(reflected(tab, offset.x + 0.07, 0.33, offset.y))

  tab.press("t")
  play(edit player, Steering {}, 5)
  (ahead_left, ahead_right) = coat_in(tab, picture)
  expect ahead_left == 0 and ahead_right >= 3 and coat_in(tab, glass) == (0, 0)
}

// She backs into the middle of the cell that's just east of the southwest corner, facing east.
fn back_toward_the_corner(maze: Int, is_haunted: Bool) -> BrowserTab {
  tab = Pilot(maze, is_haunted: is_haunted).tab
  tab.set_frame_rate(20)
  wait(125ms)
  hold(tab, "right", 650ms)
  hold(tab, "down", 800ms)
  expect tab.name_of(picture).starts_with("Row 5, column 2, facing east")
  tab
}

// The colors where a sleeping Husk has its hand, its hung head and its chest, and then where one
// that's awake would have its elbow and the top of its head.
fn glance_at_the_corner(maze: Int, is_haunted: Bool) -> List<TestColor> {
  tab = back_toward_the_corner(maze, is_haunted)
  tab.resize(1_400, 800)
  tab.press("q")
  wait(50ms)

  // Her keys leave the Husk 0.02 cells to the left of straight behind her.
  colors = [(-0.095, 0.155), (-0.027, 0.434), (0.0, 0.3), (-0.175, 0.39), (0.0, 0.62)].map(
    ((right, height)) => reflected(tab, right - 0.02, height, 1.0)
  )
  tab.close()
  colors
}

test "through a gap it shows the sleeping Husk, with its head hung" {
  set_time_limit(5m)
  (haunted, plain) = (glance_at_the_corner(0, true), glance_at_the_corner(0, false))
  expect haunted[0].r > 75 and haunted[0].r > haunted[0].g > haunted[0].b and haunted[1].r < 60
  expect List.filled_by(5, at => haunted[at] != plain[at]) == [true, true, true, false, false]
}

test "if there's a hedge it shows corn, and nothing of the Husk" {
  set_time_limit(5m)
  haunted = glance_at_the_corner(4, true)
  expect haunted == glance_at_the_corner(4, false) and haunted.all(pixel => pixel.g > pixel.b)
}

test "a stretch of the border that she first sees in it goes on her map" {
  set_time_limit(120s)
  tab = back_toward_the_corner(0, false)
  (map, border) = (css(".map canvas"), Vector { y: 4.5 })
  expect color_on(tab, map, 5, border) == TestColor { r: 0x57, g: 0x52, b: 0x6f, a: 255 }
  tab.press("q")
  wait(100ms)
  expect color_on(tab, map, 5, border) == TestColor { r: 0xb9, g: 0xd0, b: 0x5c, a: 255 }
}

// The frames go on in a pause, so a picture that was a frame behind would catch up in one.
test "it shows each frame as it's played, and not the one before" {
  set_time_limit(120s)
  var player = Pilot(4)
  tab = player.tab
  tab.press("q")
  var before = sample(tab)
  for _ in 0..3 {
    play(edit player, Steering { turn: 1.0 }, 1)
    shown = sample(tab)
    tab.press("escape")
    player.hold_keys(Steering {})
    wait(250ms)
    expect shown != before and shown == sample(tab)
    tab.click("Keep walking")
    before = shown
  }
}
