import test_tabs { BrowserTab, css, open_blank_tab, role, wait }

import ./rules/autopilot
import ./rules/game { Game, Steering }
import ./words

with test_tabs

fn keys_for(steering: Steering) -> List<Text> {
  var keys = List<Text>()
  if steering.walk > 0.0 { keys.push("up") }
  if steering.turn < 0.0 { keys.push("left") }
  if steering.turn > 0.0 { keys.push("right") }
  keys
}

// At eight frames a second, each frame is cut to `longest_frame`, so a model can keep exact step.
fn enter_patch(best_times: Str) -> BrowserTab {
  tab = open_blank_tab()
  tab.resize(360, 400)
  tab.set_frame_rate(8)
  tab.store(:local, "best-times", best_times)
  tab.visit("/?maze=4")
  tab.click(css(".sizes button", showing: "Patch"))
  wait(250ms)
  tab.click("Enter the maze")
  tab
}

// Presses the keys that win the game, and returns the figures that the last screen should show.
fn play_to_the_gate(tab: BrowserTab) -> List<Text> {
  var model = Game(5, 4), held = List<Text>(), moves = 0, surprises = 0, goals = List<Text>()
  while not model.is_won {
    steering = autopilot.steer(model)
    wanted = keys_for(steering)
    for key in held.filter(it => not wanted.has(it)) { tab.key_up(key) }
    for key in wanted.filter(it => not held.has(it)) { tab.key_down(key) }
    held = wanted

    wait(125ms)
    news = model.advance(steering, game.longest_frame)
    if news.shift is not none { moves += 1 }
    surprises += news.surprises.size
    if news.found_lantern {
      goals.append(tab.texts(css(".progress [role=status]")))
      expect tab.count(css(".lantern.on")) == goals.size
      expect tab.has_text(
        css(".toasts"),
        ["Two are", "Just one more", "all three!"][goals.size - 1],
      )

      // The model takes no break, so the two stay in step only if a pause changes nothing.
      tab.press("escape")
      for key in held { tab.key_up(key) }
      held = []
      wait(500ms)
      tab.click("Keep walking")
    }
  }

  expect goals == ["Find 2 lanterns", "Find the last lantern", "Get back to the gate"]
  [words.clock(model.seconds), "3 of 3", "{moves}", "{surprises}"]
}

test "a whole game ends at the gate, and a quicker time becomes the record" {
  set_time_limit(5m)
  tab = enter_patch(`{"seconds": {"patch": 500, "farm": 754}}`)
  figures = play_to_the_gate(tab)
  expect tab.is_visible("You’re out!") and tab.texts(css("dd")) == figures
  expect tab.is_visible("Your best time yet")

  tab.reload()
  expect tab.texts(css(".sizes button"))
    == ["Patch 5 × 5 Best {figures[0]}", "Field 7 × 7", "Farm 11 × 11 Best 12:34"]
}

test "neither a slower time nor giving up changes the record" {
  set_time_limit(5m)
  tab = enter_patch(`{"seconds": {"patch": 5}}`)
  tab.click("Pause")
  tab.click("Give up and see the replay")
  tab.click("Same maze again")
  _ = play_to_the_gate(tab)
  expect tab.is_visible("You’re out!") and not tab.is_visible("Your best time yet")
  tab.click("New maze")
  expect tab.is_visible("Best 0:05")
}
