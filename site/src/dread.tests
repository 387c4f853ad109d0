import test_tabs { BrowserTab }

import ./pilot { wait_by_a_lantern }
import ./rules/warden { Choice }
import ./visits { picture }

test "a Husk that flickers in and out of sight makes no flash, and no flurry of beats" {
  var dread = Dread {}, beats = 0
  for frame in 1..=180 {
    before = dread.redness
    if dread.feel(frame % 4 < 2, F64(frame) / 60.0) { beats += 1 }
    expect (dread.redness - before).abs() < 0.05
  }

  expect beats == 6
}

// How much redder than blue the sky is, at the top of the picture.
fn redness(tab: BrowserTab) -> Int {
  pixel = tab.color_at(picture, 120.0, 1.0)
  pixel.r - pixel.b
}

test "the edges are a steady red while a Husk is near, until she looks at it" with test_tabs {
  set_time_limit(5m)
  var player = wait_by_a_lantern()
  tab = player.tab
  player.stand_until(6.3)
  calm = redness(tab)
  expect calm < 0 and not tab.name_of(picture).contains("Husk")
  player.stand_until(6.4)
  expect redness(tab) > calm + 15
    and tab.name_of(picture).ends_with("A Husk is near, and unwatched.")

  player.stand_until(6.8)
  red = redness(tab)
  for seconds in [6.9, 7.0, 7.1, 7.2, 7.3] {
    player.stand_until(seconds)
    expect redness(tab) == red and red > 60
  }

  _ = player.play_choice(Choice { turns_around: true })
  player.stand_until(8.3)
  expect redness(tab) < 0 and tab.name_of(picture).ends_with("open. A Husk is in sight.")
}
