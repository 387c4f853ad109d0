// Plays a game on the page by its keys, and keeps a model of that game in step.
import test_tabs { BrowserTab, css, open_blank_tab, wait }

import ./rules/autopilot
import ./rules/game { Game, News, Steering }
import ./rules/sketches { cell }
import ./rules/warden { Choice }
import ./session { Acreage }

// At eight frames a second, each frame is cut to `longest_frame`, so a model can keep exact step.
fn open_title(maze: Int, size: Str, best_times: Str?, has_touch: Bool) -> BrowserTab {
  tab = open_blank_tab()
  if has_touch { tab.add_touch_screen() }
  tab.resize(360, 400)
  tab.set_frame_rate(8)
  tab.store(:local, "best-times", best_times)
  tab.visit("/?maze={maze}")
  tab.click(css(".sizes button", showing: size))
  wait(250ms)
  tab
}

pub fn enter_patch(maze: Int, best_times: Str? = none, has_touch: Bool = false) -> BrowserTab {
  tab = open_title(maze, "Patch", best_times, has_touch)
  tab.click("Enter the maze")
  tab
}

pub fn enter_haunted(
  maze: Int,
  size: Acreage = :patch,
  best_times: Str? = none,
  has_touch: Bool = false,
) -> Pilot {
  tab = open_title(maze, size.label, best_times, has_touch)
  tab.click("Haunted")
  tab.click("Enter the maze")
  Pilot { tab, model: Game(size.width, maze, is_haunted: true) }
}

pub const cell_c = cell(2, 2)
pub const cell_d = cell(1, 2)

// She finds a lantern after 2.3 seconds, and stops at the west end of the middle row, facing west.
// A Husk is three steps behind her at 6.4 seconds, in `cell_c` at 7.1, and in `cell_d` at 7.8.
pub fn wait_by_a_lantern() -> Pilot {
  var player = enter_haunted(21)
  player.find_a_lantern()
  player
}

pub data Pilot { tab: BrowserTab, model: Game, held: List<Text> = [] }

pub fn Pilot.play_frame(edit self, steering: Steering) -> News {
  @hold_keys(steering)
  wait(125ms)
  @model.advance(steering, game.longest_frame)
}

pub fn Pilot.play_choice(edit self, choice: Choice) -> News {
  if choice.posts { @tab.press("space") }
  if choice.turns_around { @tab.press("t") }
  @hold_keys(choice.steering)
  wait(125ms)
  warden.play_frame(edit @model, choice)
}

pub fn Pilot.find_a_lantern(edit self) {
  while not @play_frame(autopilot.steer(@model)).found_lantern { expect not @model.is_over() }
}

pub fn Pilot.stand_until(edit self, seconds: F64) {
  while @model.seconds < seconds - 0.05 {
    expect not @model.is_over()
    _ = @play_frame(Steering {})
  }
}

pub fn Pilot.hold_keys(edit self, steering: Steering) {
  wanted = keys_for(steering)
  for key in @held.filter(it => not wanted.has(it)) { @tab.key_up(key) }
  for key in wanted.filter(it => not @held.has(it)) { @tab.key_down(key) }
  @held = wanted
}

fn keys_for(steering: Steering) -> List<Text> {
  var keys = List<Text>()
  if steering.walk > 0.0 { keys.push("up") }
  if steering.walk < 0.0 { keys.push("down") }
  if steering.turn < 0.0 { keys.push("left") }
  if steering.turn > 0.0 { keys.push("right") }
  keys
}
