import test_tabs { BoundingBox, BrowserTab, css, wait }

import ./fit { expect_the_game_to_fit }
import ./pilot { Pilot }
import ./rules/autopilot
import ./rules/game { Steering }
import ./visits { glass, picture }

with test_tabs

fn expect_a_clear_caption(tab: BrowserTab, width: Int, height: Int) {
  expect_the_game_to_fit(tab, width, height)

  // Its list would cut off whatever didn't fit.
  expect tab.bounding_box(css(".toast")).height <= tab.bounding_box(css(".toasts")).height
  expect not tab.overflows_horizontally(css(".toasts, .toast"))
}

test "in a small window, neither a short caption nor the longest covers anything" {
  set_time_limit(5m)
  sizes = [(667, 375), (568, 320), (320, 568)]
  var player = Pilot(13)
  tab = player.tab
  tab.press("f")
  expect tab.texts(css(".toast")) == ["There’s no scarecrow within reach."]
  for (width, height) in sizes { expect_a_clear_caption(tab, width, height) }

  while not tab.is_visible("That way used to be open. Walk backward to keep a path in sight.") {
    expect not player.model.is_won
    _ = player.play_frame(autopilot.steer(player.model))
  }

  for (width, height) in sizes { expect_a_clear_caption(tab, width, height) }
}

// The corners of each layout's range, where it has the least room or the largest map.
const windows = [
  (320, 568), (568, 568), (640, 441), (640, 700),  // Narrow
  (568, 320), (640, 440),                          // Narrow and low
  (641, 320), (720, 440), (1_001, 320),            // Low
  (641, 441), (801, 441), (1_000, 441),            // Middling
  (1_001, 441), (1_001, 1_040),                    // Wide
]

// Returns the box of the mirror, which has to be up.
fn expect_a_clear_mirror(tab: BrowserTab, width: Int, height: Int) -> BoundingBox {
  expect_a_clear_caption(tab, width, height)
  (across, down) = (F64(width), F64(height))
  mirror = tab.bounding_box(css(".looking-glass"))
  middle_quarter = BoundingBox {
    x: across * 0.375,
    y: down * 0.375,
    width: across / 4.0,
    height: down / 4.0,
  }

  expect tab.bounding_box(glass).width >= 140.0 and not mirror.overlaps(middle_quarter)
  expect not tab.overflows_horizontally(css(".hud .glass"))
  mirror
}

// Where the mirror goes in each of the windows. That depends on nothing else, and it couldn't be up
// for every caption.
fn places_of_the_mirror(has_touch: Bool) -> List<BoundingBox> {
  tab = Pilot(7, has_touch: has_touch).tab
  tab.press("q")
  wait(125ms)
  places = windows.map(((width, height)) => expect_a_clear_mirror(tab, width, height))
  tab.close()
  places
}

// Returns the caption's text.
fn try_every_window(tab: BrowserTab, mirrors: [BoundingBox]) -> Text {
  for at, (width, height) in windows {
    expect_a_clear_caption(tab, width, height)
    covered = tab.bounding_boxes(css(".progress, .toast")).filter(box => box.overlaps(mirrors[at]))
    expect (width, height, covered) == (width, height, [])
  }

  // A small picture is quicker to play in.
  tab.resize(320, 320)
  tab.texts(css(".toast"))[0]
}

fn try_every_caption(has_touch: Bool) {
  mirrors = places_of_the_mirror(has_touch)
  var player = Pilot(7, has_touch: has_touch)
  tab = player.tab
  var tried = Set.of([try_every_window(tab, mirrors)])

  // She backs into the gate, and on her way round this maze then hears all of these.
  on_the_way =
    Remark.all.filter(it => it.kind != :refusal and it != :frost and not it.text.contains("Husk"))
  while not on_the_way.all(it => tried.has(it.text)) {
    expect not player.model.is_won
    is_starting = player.model.seconds < 0.15
    _ = player.play_frame(
      if is_starting { Steering { walk: -1.0 } } else { autopilot.steer(player.model) }
    )
    if tab.texts(css(".toast")).any(text => not tried.has(text)) {
      tried.add(try_every_window(tab, mirrors))
    }
  }

  for key in ["f", "space", "space", "space"] {
    tab.press(key)
    tried.add(try_every_window(tab, mirrors))
  }

  // In this haunted maze she hears all the rest before she's caught.
  tab.close()
  player = Pilot(211, is_haunted: true, has_touch: has_touch)
  while tried.size < Remark.all.size {
    expect not player.model.is_over()
    _ = player.play_frame(autopilot.steer(player.model))
    if player.tab.texts(css(".toast")).any(text => not tried.has(text)) {
      tried.add(try_every_window(player.tab, mirrors))
    }
  }

  expect Remark.all.all(remark => tried.has(remark.text)) and tried.size == Remark.all.size
}

test "with a mouse, every caption shows whole and covers nothing, in any window" {
  set_time_limit(10m)
  try_every_caption(has_touch: false)
}

test "by touch, every caption shows whole and covers nothing, in any window" {
  set_time_limit(10m)
  try_every_caption(has_touch: true)
}

test "on common screens, and on those of odd shapes, the mirror is wide enough and covers nothing" {
  set_time_limit(5m)
  tab = Pilot(7, has_touch: each(false, true)).tab
  tab.press("q")
  wait(125ms)
  for (width, height) in [
    (390, 844), (844, 390), (768, 1_024), (1_280, 720), (1_920, 1_080),
    (320, 1_200), (640, 640), (640, 639), (641, 440), (800, 441), (2_000, 320), (2_000, 441),
  ] {
    _ = expect_a_clear_mirror(tab, width, height)
  }
}

test "on the smallest phones she walks on with one finger, and raises the mirror with another" {
  set_time_limit(5m)
  (width, height) = each((320, 568), (568, 320))
  tab = Pilot(2, has_touch: true).tab
  tab.resize(width, height)
  tab.finger_down(css(".drag-area"), 260.0, 240.0)
  tab.finger_move(css(".drag-area"), 260.0, 180.0)
  wait(125ms)
  tab.finger_down("Mirror", 20.0, 20.0, finger: 2)
  tab.finger_up(finger: 2)
  expect tab.name_of(picture).starts_with("Row 5, column 3")

  wait(750ms)
  expect tab.name_of(picture).starts_with("Row 4, column 3") and tab.count(css(".stick")) == 1
  expect tab.is_visible(Remark.welcome.text)
  _ = expect_a_clear_mirror(tab, width, height)
}
