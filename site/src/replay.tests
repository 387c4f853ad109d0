import test_tabs { BrowserTab, css, role, wait }

import ./fit { expect_the_replay_to_fit, is_within, is_within_sideways, window_box }
import ./rules/game { Game, News, Steering }
import ./rules/grid
import ./rules/vector { Vector }
import ./visits { color_on, enter_maze, give_up, open_title, picture }

with test_tabs

const overhead_picture = css(".replay canvas")

// Stands still for four seconds, and then gives up. The replay is left paused at its start.
fn open_replay() -> BrowserTab {
  tab = enter_maze()
  wait(4s)
  give_up(tab)
  tab.type("Time in the replay", "0")
  tab
}

fn shows_the_hedges_of(tab: BrowserTab, state: Game) -> Bool {
  wait(150ms)
  plan = state.field.maze.plan
  gate = color_on(tab, overhead_picture, 7, Vector { x: 3.75, y: 6.9 })
  expect (gate.r, gate.g, gate.b) == (0xd0, 0x50, 0x3f)
  grid.edges(7).filter(edge => edge != plan.gate()).all(edge => {
    // A hedge is green or gold. Bare earth is purple, or brown under her gaze.
    pixel = color_on(tab, overhead_picture, 7, Vector.of_edge(edge) + Vector { x: 0.05, y: 0.05 })
    (pixel.g > 80 and pixel.g > pixel.b + 34 and pixel.g * 10 > pixel.r * 8) == plan.is_hedge(edge)
  })
}

test "stepping through the replay shows each hedge where it really was" {
  set_time_limit(120s)
  tab = open_replay()
  var model = Game(7, 3)
  expect shows_the_hedges_of(tab, model)

  while model.advance(Steering {}, 0.05).shift is none {}
  expect not shows_the_hedges_of(tab, model)
  tab.click("Next move")
  tab.click("Next move")
  tab.click("Previous move")
  expect tab.texts(css(".moves"))[0].starts_with("Move 1 of") and shows_the_hedges_of(tab, model)
}

test "the replay marks a move in its legend's colors, and shows her and the lanterns" {
  set_time_limit(120s)
  var model = Game(7, 3), news = News {}
  while news.shift is none { news = model.advance(Steering {}, 0.05) }
  shift = news.shift else panic("the loop waits for one")

  tab = open_replay()
  tab.click("Next move")
  wait(150ms)
  vanished = color_on(tab, overhead_picture, 7, Vector.of_edge(shift.opened))
  grown = color_on(tab, overhead_picture, 7, Vector.of_edge(shift.closed))
  expect vanished.r > vanished.b > vanished.g and grown.g > grown.b > grown.r
  expect color_on(tab, overhead_picture, 7, Vector { x: 3.5, y: 6.5 }).b == 255
  for (label, tint) in [("Just vanished", "255 122 168"), ("Just grew", "141 255 184")] {
    expect tab.attribute(css(".legend li", text: label), "style")?.contains(tint) == true
  }

  for cell in model.lost_lanterns {
    expect color_on(tab, overhead_picture, 7, Vector.middle_of(cell)).r == 255
  }
}

test "the replay plays at the chosen speed, stops at its end, and can start over" {
  set_time_limit(120s)
  tab = open_replay()
  expect tab.is_visible("The corn keeps you") and tab.texts(css("dd"))[..2] == ["0:04", "0 of 3"]
  expect tab.texts(css(".legend li"))
    == ["Held by your gaze", "Held by a scarecrow", "Just vanished", "Just grew"]
  tab.click("4×")
  tab.click("Play")
  wait(600ms)
  expect tab.texts(role(:timer)) == ["0:02"]
  wait(800ms)
  expect tab.texts(role(:timer)) == ["0:04"]
  tab.click("Play")
  expect tab.texts(role(:timer)) == ["0:00"] and tab.is_visible("Pause")
}

// Gives up in the very frame in which the corn makes this many moves.
fn give_up_at_move(count: Int) -> BrowserTab {
  var model = Game(7, 3), moves = 0, frames = 0
  while moves < count {
    if model.advance(Steering {}, 0.05).shift is not none { moves += 1 }
    frames += 1
  }

  // Entering the maze takes two frames.
  tab = enter_maze()
  wait(50ms * (frames - 2))
  give_up(tab)
  tab
}

test "the slider's right end shows a move that was made in the last frame" {
  set_time_limit(120s)
  tab = give_up_at_move(1)
  tab.press_in("Time in the replay", "end")
  expect tab.texts(css(".moves")) == ["Move 1 of 1"]
}

test "if she gives up just as the clock reaches 0:02, the replay's clock gets there too" {
  set_time_limit(120s)
  tab = open_title(12, frame_rate: 60)
  tab.click("Enter the maze")
  wait(1900ms)
  while tab.texts(role(:timer)) != ["0:02"] { wait(8ms) }
  give_up(tab)
  tab.click("8×")
  wait(500ms)
  expect tab.texts(css("dd"))[0] == "0:02" and tab.is_visible("Play")
  expect tab.texts(role(:timer)) == ["0:02"] and tab.texts(css(".moves")) == ["Move 1 of 1"]
}

test "the replay's end shows a post or a pick-up that came after the last frame" {
  set_time_limit(120s)
  is_picked_up = each(false, true)
  tab = enter_maze()
  tab.press("space")
  if is_picked_up {
    wait(200ms)
    tab.press("f")
  }

  give_up(tab)
  wait(500ms)
  hat = color_on(tab, overhead_picture, 7, Vector { x: 3.5, y: 5.8 })
  expect ((hat.r, hat.g, hat.b) == (0x43, 0x88, 0xb0)) == not is_picked_up
}

test "a game that's given up before its first frame shows the maze as it was planted" {
  set_time_limit(120s)
  tab = open_title(12, frame_rate: 60)
  tab.click("Enter the maze")
  give_up(tab)
  expect shows_the_hedges_of(tab, Game(7, 12))
  expect tab.texts(css("dd")) == ["0:00", "0 of 3", "0", "0"] and tab.is_visible("Move 0 of 0")
  expect tab.attribute("Time in the replay", "max") == "0"
  expect tab.stored(:local, "best-times") is none
}

type Way = key | pointer | steps | play

fn go_to_the_end(tab: BrowserTab, way: Way) {
  match way {
    :key => tab.press_in("Time in the replay", "end")
    :pointer => {
      tab.point_at("Time in the replay", tab.bounding_box("Time in the replay").width - 1.0, 8.0)
      tab.pointer_down()
      tab.pointer_up()
    }
    :steps => for _ in 0..4 { tab.click("Next move") }
    :play => {
      tab.click("8×")
      tab.click("Play")
      wait(600ms)
    }
  }
}

test "every way to the end of the replay shows its last move, and Play then starts over" {
  set_time_limit(5m)
  moves = each(1..=3)
  tab = give_up_at_move(moves)
  for way in Way.all {
    tab.type("Time in the replay", "0")
    go_to_the_end(tab, way)
    expect tab.texts(css(".moves")) == ["Move {moves} of {moves}"]
    tab.click("Play")
    expect tab.texts(css(".moves")) == ["Move 0 of {moves}"]
  }
}

test "on a phone that's on its side, the whole maze is in view" {
  set_time_limit(120s)
  tab = enter_maze()
  tab.resize(740, 360)
  give_up(tab)
  expect is_within(tab.bounding_box(overhead_picture), window_box(740, 360))
}

test "in any window, the replay opens on the whole maze, and its controls fit beside or below it" {
  set_time_limit(5m)
  lengths = [320, 375, 480, 568, 667, 700, 760, 844, 1_280]
  tab = enter_maze()
  give_up(tab)
  for width in lengths {
    for height in lengths {
      expect_the_replay_to_fit(tab, width, height)
      maze = tab.bounding_box(overhead_picture)
      expect is_within(maze, window_box(width, height))
      expect maze.width == maze.height and maze.width >= F64(min(width, height)) / 2.0
    }
  }
}

test "on a small phone, the replay's controls are inside their panel, and its figures stand apart" {
  set_time_limit(120s)
  (width, height) = each((320, 568), (344, 700))
  tab = enter_maze(has_touch: true)
  tab.resize(width, height)
  give_up(tab)
  expect not tab.overflows_horizontally(css("html, .replay"))

  panel = tab.bounding_box(css(".transport"))
  for box in tab.bounding_boxes(css(".transport :is(button, input)")) {
    expect is_within_sideways(box, panel)
  }

  figures = tab.bounding_boxes(css(".figures > div"))
  for at in 1..figures.size {
    (before, after) = (figures[at - 1], figures[at])
    expect after.x >= before.x + before.width + 16.0 or after.y >= before.y + before.height
  }
}

test "a second game starts afresh, with a replay of its own" {
  set_time_limit(120s)
  tab = open_replay()
  tab.click("Next move")
  tab.click("Same maze again")
  expect tab.name_of(picture).starts_with("Row 7, column 4, facing north")
  give_up(tab)
  wait(200ms)
  expect tab.texts(css("dd")) == ["0:00", "0 of 3", "0", "0"] and tab.is_visible("Move 0 of 0")
  tab.click("New maze")
  expect tab.is_visible("Enter the maze")
}

test "a replay plays from its start at once, at 2× or else the speed that she last chose" {
  set_time_limit(120s)
  tab = enter_maze()
  wait(4400ms)
  give_up(tab)
  expect tab.texts(css(".speeds [aria-pressed=true]")) == ["2×"]
  wait(1250ms)
  expect tab.texts(role(:timer)) == ["0:02"]

  tab.click("4×")
  tab.click("Same maze again")
  wait(6500ms)
  give_up(tab)
  expect tab.texts(role(:timer)) == ["0:00"]
  expect tab.texts(css(".speeds [aria-pressed=true]")) == ["4×"]
  wait(1100ms)
  expect tab.texts(role(:timer)) == ["0:04"]
}
