import random
import test_tabs { BrowserTab, css, open_tab }

import ./pilot { Pilot }
import ./rules/autopilot
import ./visits { open_title, picture }

with test_tabs

const stored_bests = `{"seconds": {"patch": -5, "field": 75}}`

fn sizes(tab: BrowserTab) -> List<Text> { tab.texts(css(".sizes button")) }

test "a stored time below zero isn't shown, and the other bests are" {
  tab = open_tab("/")
  tab.store(:local, "best-times", stored_bests)
  expect sizes(tab) == ["Patch 5 × 5", "Field 7 × 7 Best 1:15", "Farm 11 × 11"]
}

test "a win takes the place of a stored time below zero, and beats nothing" {
  set_time_limit(10m)
  var player = Pilot(4, best_times: stored_bests)
  tab = player.tab

  // She waits in the gate's cell, so as to get out at 0:30.
  while not player.model.is_won {
    world = copy player.model.field
    if player.model.lanterns_found() == 3
        and world.player.at.cell() == world.maze.plan.gate_cell() {
      player.stand_until(30.0)
    }

    _ = player.play_frame(autopilot.steer(player.model))
  }

  expect tab.is_visible("You’re out!") and not tab.is_visible("Your best time yet")
  tab.reload()
  expect sizes(tab) == ["Patch 5 × 5 Best 0:30", "Field 7 × 7 Best 1:15", "Farm 11 × 11"]
}

fn expect_the_bests(tab: BrowserTab, times: [Int]) {
  // One that's below zero can't be the game's own, so it needn't be whole.
  written = times.map(time => if time < 0 and time % 2 == 0 { "{time}.5" } else { "{time}" })
  tab.store(
    :local,
    "best-times",
    "\{\"seconds\": \{\"patch\": {written[0]}, \"field\": {written[1]}, \"farm\": {written[2]}}}",
  )
  buttons = sizes(tab)
  for at, time in times {
    (_, shown) = buttons[at].cut_text(" Best ")
    expect shown == if time < 0 { none } else { "{time / 60}:{(time % 60).zero_pad(2)}" }
  }
}

// The cases share a tab, since one takes seconds to open.
test "whatever times are stored, the title shows just those of zero or more" {
  set_time_limit(5m)
  tab = open_tab("/")
  tab.resize(320, 320)
  tab.set_frame_rate(1)
  expect_the_bests(tab, [-1, 0, 0])
  var dice = random.new(1)
  for limit in [2, 100, 4_000, 1_000_000_000] {
    for _ in 0..50 {
      expect_the_bests(tab, List.filled_by(3, _ => dice.below(2 * limit + 1) - limit))
    }
  }
}

test "a stored time of zero is a best, and each kind of game shows just its own" {
  tab = open_title(
    3,
    best_times: `{"seconds": {"patch": 0, "haunted-patch": -5, "haunted-field": 75}}`,
  )
  expect sizes(tab) == ["Patch 5 × 5 Best 0:00", "Field 7 × 7", "Farm 11 × 11"]
  tab.click("Haunted")
  expect sizes(tab) == ["Patch 5 × 5", "Field 7 × 7 Best 1:15", "Farm 11 × 11"]
}

test "if the stored text is nonsense there are no bests, and a game starts as usual" {
  tab = open_title(3, best_times: "nonsense")
  for _ in 0..2 {
    expect sizes(tab) == ["Patch 5 × 5", "Field 7 × 7", "Farm 11 × 11"]
    tab.click("Haunted")
  }

  tab.click("Enter the maze")
  expect tab.name_of(picture).starts_with("Row 7, column 4, facing north")
}

test "a stored time has to be a whole number, unless it's below zero" {
  read = ["75.0", "1e2", "-0", "-2.5", "75.5", "1e19"].map(
    time => read_times("\{\"seconds\": \{\"patch\": {time}, \"farm\": 9}}")?.seconds.values()
  )
  expect read == [some([75, 9]), some([100, 9]), some([0, 9]), some([9]), none, none]
}
