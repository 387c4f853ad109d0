import test_tabs { BrowserTab, TestColor, css, role, wait }

import ./rules/game { Game, Steering }
import ./rules/vector { Vector }
import ./visits { color_on, enter_maze, hold, picture }

with test_tabs

fn carried(tab: BrowserTab) -> Int { tab.count(css(".hud .scarecrow.on")) }

test "the goal and the time are shown" {
  tab = enter_maze()
  wait(2200ms)
  expect tab.is_visible("Find 3 lanterns") and tab.count(css(".lantern.on")) == 0
  expect tab.texts(role(:timer)) == ["0:02"]
}

test "a scarecrow frosts the ground that it faces, until it's picked up" {
  tab = enter_maze()
  bare = tab.color_at(picture, 410.0, 380.0)
  tab.click("Post scarecrow")
  wait(100ms)
  expect carried(tab) == 1 and tab.color_at(picture, 410.0, 380.0).b > bare.b + 50
  tab.click("Pick it up")
  wait(100ms)
  expect carried(tab) == 2 and tab.color_at(picture, 410.0, 380.0) == bare
}

// How much bluer than green the corn ahead is, on average.
fn blueness(tab: BrowserTab) -> Int {
  var total = 0
  for x in 200..260 by 6 {
    pixel = tab.color_at(picture, F64(x), 300.0)
    total += pixel.b - pixel.g
  }

  total / 10
}

test "the corn is green until a scarecrow faces it" {
  tab = enter_maze()
  expect blueness(tab) < 5
  tab.press("space")
  wait(100ms)
  expect blueness(tab) > 20
}

test "the Mirror button counts down the seconds until it's ready" {
  set_time_limit(120s)
  tab = enter_maze()
  expect not tab.is_disabled("Mirror") and tab.count(css(".token.mirror")) == 1
  tab.click("Mirror")
  wait(500ms)
  for seconds in reverse 1..=7 {
    expect tab.is_disabled("Mirror") and tab.texts(css(".readiness")) == ["{seconds}s"]
    expect tab.attribute("Mirror", "aria-description")?.starts_with("Ready in {seconds} second")
      == true
    wait(1s)
  }

  expect not tab.is_disabled("Mirror") and tab.count(css(".token.mirror")) == 1
}

test "the keys still work when the Mirror button that has the focus is disabled" {
  tab = enter_maze()
  tab.press_in("Mirror", "enter")
  wait(100ms)
  hold(tab, "left", 650ms)
  expect tab.is_disabled("Mirror") and tab.name_of(picture).contains("facing west")
}

test "holding Space posts just one scarecrow, and a third is refused" {
  tab = enter_maze()
  tab.key_down("space")
  tab.key_repeat("space")
  tab.key_up("space")
  expect carried(tab) == 1
  tab.press("space")
  tab.press("space")
  expect carried(tab) == 0 and tab.is_disabled("Post scarecrow")
  expect tab.has_text(css(".toasts"), "Both scarecrows are posted.")
}

test "after a click on another button, Space still posts a scarecrow and does nothing else" {
  tab = enter_maze()
  tab.click("Turn around")
  if each(false, true) { tab.focus("Turn around") }
  wait(600ms)
  tab.press("space")
  wait(600ms)
  expect carried(tab) == 1 and tab.name_of(picture).contains("facing south")
}

test "a scarecrow that's been left behind can't be picked up" {
  tab = enter_maze()
  hold(tab, "up", 500ms)
  tab.press("space")
  hold(tab, "down", 1s)
  tab.press("f")
  expect carried(tab) == 1 and tab.is_disabled("Pick it up")
  expect tab.has_text(css(".toasts"), "no scarecrow within reach")
}

fn on_map(tab: BrowserTab, x: F64, y: F64) -> TestColor {
  color_on(tab, css(".map canvas"), 7, Vector { x, y })
}

test "the map has the hedges that she's seen, and they fade once she looks away" {
  set_time_limit(120s)
  tab = enter_maze()
  expect on_map(tab, 3.5, 5.0) == TestColor { r: 0xb9, g: 0xd0, b: 0x5c, a: 255 }

  // The middle of the field has hedges, but she hasn't seen any of them.
  for x in [2.0, 3.0, 4.0] {
    expect on_map(tab, x, 2.5).a == 0 and on_map(tab, x + 0.5, 3.0).a == 0
  }

  tab.press("t")
  wait(3s)
  expect 215 < on_map(tab, 3.5, 5.0).a < 235
}

test "the map shows a scarecrow's hedges in frost" {
  tab = enter_maze()
  tab.press("space")
  tab.press("t")
  wait(1s)
  expect on_map(tab, 3.5, 5.0) == TestColor { r: 0x9f, g: 0xe3, b: 0xff, a: 255 }
}

test "a second finger can press a button while the first one steers" {
  tab = enter_maze()
  tab.finger_down(css(".drag-area"), 100.0, 260.0)
  tab.finger_move(css(".drag-area"), 100.0, 200.0)
  tab.finger_down("Post scarecrow", 20.0, 20.0, finger: 2)
  tab.finger_up(finger: 2)
  expect carried(tab) == 1
}

test "a second finger can pause the game while the first one steers" {
  tab = enter_maze()
  tab.finger_down(css(".drag-area"), 100.0, 260.0)
  tab.finger_move(css(".drag-area"), 100.0, 200.0)
  tab.finger_down("Pause", 20.0, 20.0, finger: 2)
  tab.finger_up(finger: 2)
  expect tab.is_visible("The corn is waiting")
}

test "after a click on Pause, Enter goes on with the game" {
  tab = enter_maze()
  tab.click("Pause")
  expect tab.is_visible("The corn is waiting")
  tab.press("enter")
  expect not tab.is_visible("The corn is waiting")
}

test "a tap or Enter on the button posts one scarecrow" {
  tab = enter_maze()
  tab.tap("Post scarecrow")
  expect carried(tab) == 1
  tab.press_in("Post scarecrow", "enter")
  expect carried(tab) == 0
}

test "the map doesn't give away a hedge that has gone behind her back" {
  set_time_limit(120s)
  tab = enter_maze()
  tab.press("t")
  var model = Game(7, 3)
  for _ in 0..2 { _ = model.advance(Steering {}, 0.05) }
  model.turn_around()
  loop {
    wait(50ms)
    shift = model.advance(Steering {}, 0.05).shift else continue
    if model.memory.glimpses.get(shift.opened)?.is_hedge != true { continue }
    wait(200ms)
    gone = Vector.of_edge(shift.opened)
    expect on_map(tab, gone.x, gone.y).a > 150
    return
  }
}

test "a hedge that she saw at the start is faint on the map at 0:20, and gone at 0:26" {
  set_time_limit(5m)
  tab = enter_maze()
  tab.press("t")
  tab.set_frame_rate(10)
  wait(20s)
  expect tab.texts(role(:timer)) == ["0:20"] and 30 < on_map(tab, 3.5, 5.0).a < 70
  wait(6s)
  expect tab.texts(role(:timer)) == ["0:26"] and on_map(tab, 3.5, 5.0).a == 0
}

test "a right click on Post scarecrow posts nothing" {
  tab = enter_maze()
  tab.right_click("Post scarecrow")
  expect carried(tab) == 2
}
