// Plays a game on the page by its keys, and keeps a model of that game in step.
import test_tabs { BrowserTab, css, wait }

import ./choices { Acreage }
import ./rules/autopilot
import ./rules/game { Game, News, Steering }
import ./rules/sketches { cell }
import ./rules/warden { Choice }
import ./visits { open_title }

// `planted` is the game as it was at the start.
pub data Pilot { tab: BrowserTab, planted: Game, model: Game, held: List<Text> = [] }

// Enters a maze, and plays no frame yet. At eight frames a second, each is cut to `longest_frame`,
// so the model can keep exact step.
pub fn Pilot.new(
  maze: Int,
  size: Acreage = :patch,
  is_haunted: Bool = false,
  best_times: Str? = none,
  has_touch: Bool = false,
) -> Pilot {
  tab = open_title(
    maze,
    width: 360,
    height: 400,
    frame_rate: 8,
    best_times: best_times,
    has_touch: has_touch,
  )
  tab.click(css(".sizes button", showing: size.label))
  wait(250ms)
  if is_haunted { tab.click("Haunted") }
  tab.click("Enter the maze")
  planted = Game(size.width, maze, is_haunted: is_haunted)
  Pilot { tab, planted, model: planted }
}

// She finds a lantern after 2.3 seconds, and stops at the west end of the middle row, facing west.
// A Husk is three cells behind her at 6.4 seconds, two at 7.1, and one at 7.8.
pub fn wait_by_a_lantern() -> Pilot {
  var player = Pilot(21, is_haunted: true)
  player.find_a_lantern()
  player
}

// These are behind her as she waits by that lantern.
pub const one_cell_behind = cell(1, 2)
pub const two_cells_behind = cell(2, 2)

pub fn Pilot.start_over(edit self) {
  @tab.click("Same maze again")
  @model = @planted
}

pub fn Pilot.play_frame(edit self, steering: Steering) -> News {
  @hold_keys(steering)
  wait(125ms)
  @model.advance(steering, game.longest_frame)
}

pub fn Pilot.play_choice(edit self, choice: Choice) -> News {
  if choice.posts { @tab.press("space") }
  if choice.turns_around { @tab.press("t") }
  @hold_keys(choice.steering)
  wait(125ms)
  warden.play_frame(edit @model, choice)
}

pub fn Pilot.find_a_lantern(edit self) {
  while not @play_frame(autopilot.steer(@model)).found_lantern { expect not @model.is_over() }
}

pub fn Pilot.stand_until(edit self, seconds: F64) {
  while @model.seconds < seconds - 0.05 {
    expect not @model.is_over()
    _ = @play_frame(Steering {})
  }
}

pub fn Pilot.hold_keys(edit self, steering: Steering) {
  wanted = keys_for(steering)
  for key in @held.filter(it => not wanted.has(it)) { @tab.key_up(key) }
  for key in wanted.filter(it => not @held.has(it)) { @tab.key_down(key) }
  @held = wanted
}

fn keys_for(steering: Steering) -> List<Text> {
  var keys = List<Text>()
  if steering.walk > 0.0 { keys.push("up") }
  if steering.walk < 0.0 { keys.push("down") }
  if steering.turn < 0.0 { keys.push("left") }
  if steering.turn > 0.0 { keys.push("right") }
  keys
}
