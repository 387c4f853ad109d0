import test_tabs { css, open_tab, role, wait }

import ./pilot { Pilot, one_cell_behind, wait_by_a_lantern }
import ./rules/game { News }
import ./rules/warden { Warden }

with test_tabs

test "Haunted is off at first, and has best times of its own" {
  tab = open_tab("/")
  tab.store(:local, "best-times", `{"seconds": {"field": 45, "haunted-farm": 200}}`)
  expect not tab.is_checked(role(:switch, "Haunted"))
  expect tab.texts(css(".sizes button")) == ["Patch 5 × 5", "Field 7 × 7 Best 0:45", "Farm 11 × 11"]
  tab.click("Haunted")
  expect tab.texts(css(".sizes button")) == ["Patch 5 × 5", "Field 7 × 7", "Farm 11 × 11 Best 3:20"]
}

test "a Husk catches her on time despite a pause, saves no time, and is back in the same maze" {
  set_time_limit(5m)
  var player = wait_by_a_lantern()
  tab = player.tab
  for pause in [1m, 0s] {
    player.stand_until(7.3)
    tab.press("escape")
    wait(pause)
    tab.click("Keep walking")
    player.stand_until(8.4)
    expect player.model.haunt.cells()[0] == one_cell_behind
      and not tab.is_visible("A Husk caught you")
    player.stand_until(8.5)
    expect tab.texts(css("h1")) == ["A Husk caught you"]
    expect tab.texts(css("dd"))[..2] == ["0:08", "1 of 3"]
    expect tab.stored(:local, "best-times") is none

    wait(1s)
    player.start_over()
    player.find_a_lantern()
  }
}

test "a haunted win is kept apart from a best time that was saved before there were Husks" {
  set_time_limit(10m)
  var player = Pilot(325, size: :field, is_haunted: true, best_times: `{"seconds": {"field": 45}}`)
  var mind = Warden {}, news = News {}
  while not player.model.is_over() { news = player.play_choice(mind.choose(player.model, news)) }
  tab = player.tab
  expect tab.is_visible("You’re out!") and tab.texts(css("dd"))[0] == "1:10"

  tab.reload()
  expect tab.texts(css(".sizes [aria-pressed=true]")) == ["Field 7 × 7 Best 0:45"]
  tab.click("Haunted")
  expect tab.texts(css(".sizes [aria-pressed=true]")) == ["Field 7 × 7 Best 1:10"]
}

test "the pause dialog teaches her about Husks, but only in a haunted game" {
  is_haunted = each(false, true)
  tab = Pilot(21, is_haunted: is_haunted).tab
  tab.press("escape")
  for lesson in ["Look at a Husk", "walk backward to get away", "Post a scarecrow facing it"] {
    expect tab.has_text(role(:dialog), lesson) == is_haunted
  }
}

test "Space with Shift down posts nothing, and a refusal replaces the caption of a waking at once" {
  set_time_limit(5m)
  var player = Pilot(21, is_haunted: true)
  tab = player.tab
  tab.press("shift+space")
  expect tab.count(css(".hud .scarecrow.on")) == 2

  player.find_a_lantern()
  player.stand_until(4.3)
  expect tab.texts(css(".toast"))[0].starts_with("A Husk wakes in the northeast")
  tab.press("f")
  expect tab.texts(css(".toast")) == ["There’s no scarecrow within reach."]
}
