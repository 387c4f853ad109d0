import test_tabs { css, role, wait }

import ./pilot { Pilot }
import ./rules/autopilot
import ./rules/game { Steering }
import ./visits
import ./words

with test_tabs

// Presses the keys that win the game, and returns the figures that the last screen should show.
fn play_to_the_gate(edit player: Pilot) -> List<Text> {
  tab = player.tab
  var moves = 0, surprises = 0, goals = List<Text>()
  while not player.model.is_won {
    news = player.play_frame(autopilot.steer(player.model))
    if news.shift is not none { moves += 1 }
    surprises += news.surprises.size
    if news.found_lantern {
      goals.append(tab.texts(css(".progress [role=status]")))
      expect tab.count(css(".lantern.on")) == goals.size
      expect tab.has_text(
        css(".toasts"),
        ["Two are", "Just one more", "all three!"][goals.size - 1],
      )

      // The model takes no break, so the two stay in step only if a pause changes nothing.
      tab.press("escape")
      player.hold_keys(Steering {})
      wait(500ms)
      tab.click("Keep walking")
    }
  }

  expect goals == ["Find 2 lanterns", "Find the last lantern", "Get back to the gate"]
  [words.clock(player.model.seconds), "3 of 3", "{moves}", "{surprises}"]
}

test "a whole game ends at the gate, and a quicker time becomes the record" {
  set_time_limit(5m)
  var player = Pilot(4, best_times: `{"seconds": {"patch": 500, "farm": 754}}`)
  tab = player.tab
  figures = play_to_the_gate(edit player)
  expect tab.is_visible("You’re out!") and tab.texts(css("dd")) == figures
  expect tab.is_visible("Your best time yet")

  tab.reload()
  expect tab.texts(css(".sizes button"))
    == ["Patch 5 × 5 Best {figures[0]}", "Field 7 × 7", "Farm 11 × 11 Best 12:34"]
}

test "neither a slower time nor giving up changes the record" {
  set_time_limit(5m)
  var player = Pilot(4, best_times: `{"seconds": {"patch": 5}}`)
  tab = player.tab
  visits.give_up(tab)
  player.start_over()
  _ = play_to_the_gate(edit player)
  expect tab.is_visible("You’re out!") and not tab.is_visible("Your best time yet")
  wait(1s)
  tab.click("New maze")
  expect tab.is_visible("Best 0:05")
}
