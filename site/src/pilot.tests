// Plays a game on the page by its keys, and keeps a model of that game in step.
import test_tabs { BrowserTab, css, open_blank_tab, wait }

import ./rules/game { Game, News, Steering }

// At eight frames a second, each frame is cut to `longest_frame`, so a model can keep exact step.
pub fn enter_patch(maze: Int, best_times: Str? = none, has_touch: Bool = false) -> BrowserTab {
  tab = open_blank_tab()
  if has_touch { tab.add_touch_screen() }
  tab.resize(360, 400)
  tab.set_frame_rate(8)
  tab.store(:local, "best-times", best_times)
  tab.visit("/?maze={maze}")
  tab.click(css(".sizes button", showing: "Patch"))
  wait(250ms)
  tab.click("Enter the maze")
  tab
}

pub data Pilot { tab: BrowserTab, model: Game, held: List<Text> = [] }

pub fn Pilot.play_frame(edit self, steering: Steering) -> News {
  @hold_keys(steering)
  wait(125ms)
  @model.advance(steering, game.longest_frame)
}

pub fn Pilot.hold_keys(edit self, steering: Steering) {
  wanted = keys_for(steering)
  for key in @held.filter(it => not wanted.has(it)) { @tab.key_up(key) }
  for key in wanted.filter(it => not @held.has(it)) { @tab.key_down(key) }
  @held = wanted
}

fn keys_for(steering: Steering) -> List<Text> {
  var keys = List<Text>()
  if steering.walk > 0.0 { keys.push("up") }
  if steering.walk < 0.0 { keys.push("down") }
  if steering.turn < 0.0 { keys.push("left") }
  if steering.turn > 0.0 { keys.push("right") }
  keys
}
