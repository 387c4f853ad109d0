import test_tabs { css, wait }

import ./visits { enter_maze, hold, picture }

with test_tabs

const at_start = "Row 7, column 4, facing north. The way is open."
const at_hedge = "Row 6, column 4, facing north. The way is closed."

test "the keys walk forward, backward and round" {
  set_time_limit(120s)
  (forward, back, left, right) = each(("up", "down", "left", "right"), ("w", "s", "a", "d"))
  tab = enter_maze()
  hold(tab, forward, 1500ms)
  expect tab.name_of(picture) == at_hedge
  hold(tab, back, 1s)
  expect tab.name_of(picture) == at_start
  hold(tab, left, 650ms)
  expect tab.name_of(picture).contains("facing west")
  hold(tab, right, 1300ms)
  expect tab.name_of(picture).contains("facing east")
}

test "dragging up walks, and dragging sideways turns until it's let go" {
  tab = enter_maze()
  tab.point_at(css(".drag-area"), 300.0, 260.0)
  tab.pointer_down()
  tab.point_at(css(".drag-area"), 305.0, 160.0)
  wait(1s)
  expect tab.name_of(picture) == at_hedge
  tab.point_at(css(".drag-area"), 400.0, 260.0)
  wait(650ms)
  tab.pointer_up()
  wait(1s)
  expect tab.name_of(picture).starts_with("Row 6, column 4, facing east")
}

test "a second finger doesn't take over, and an interrupted touch lets go" {
  tab = enter_maze()
  tab.finger_down(css(".drag-area"), 300.0, 260.0)
  tab.finger_down(css(".drag-area"), 400.0, 260.0, finger: 2)
  tab.finger_move(css(".drag-area"), 400.0, 160.0, finger: 2)
  wait(1s)
  tab.finger_up(finger: 2)
  expect tab.name_of(picture) == at_start and tab.count(css(".stick")) == 1
  tab.cancel_touch()
  expect tab.count(css(".stick")) == 0
}

test "opposite keys cancel out, and a key that's held with Ctrl, Alt or Meta doesn't steer" {
  set_time_limit(120s)
  tab = enter_maze()
  tab.key_down("up")
  tab.key_down("s")
  wait(2s)
  expect tab.name_of(picture) == at_start
  tab.key_up("s")
  wait(1s)
  expect tab.name_of(picture) == at_hedge
  tab.key_up("up")

  for modifier in ["ctrl", "alt", "meta"] {
    tab.key_down(modifier)
    hold(tab, "a", 1s)
    tab.key_up(modifier)
    expect tab.name_of(picture) == at_hedge
  }
}

test "a short drag doesn't turn her, and none turns her faster than one of 56 pixels" {
  set_time_limit(120s)
  tab = enter_maze()
  for (pixels, time, facing) in [
    (10.0, 5s, "north"),
    (56.0, 650ms, "east"),
    (300.0, 650ms, "south"),
  ] {
    tab.point_at(css(".drag-area"), 300.0, 260.0)
    tab.pointer_down()
    tab.point_at(css(".drag-area"), 300.0 + pixels, 260.0)
    wait(time)
    tab.pointer_up()
    wait(300ms)
    expect tab.name_of(picture).starts_with("Row 7, column 4, facing {facing}")
  }
}
