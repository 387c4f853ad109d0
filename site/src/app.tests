import test_tabs { css, open_tab, role, wait }

import ./visits { enter_maze, picture }

with test_tabs

test "the chosen size is the one that's planted" {
  (size, start) = each(("Patch", "Row 5, column 3"), ("Farm", "Row 11, column 6"))
  tab = open_tab("/?maze=nonsense")
  tab.click(css(".sizes button", showing: size))
  expect tab.texts(css(".sizes [aria-pressed=true] b")) == [size]
  tab.click("Enter the maze")
  expect tab.name_of(picture).starts_with(start)
}

test "Space enters the maze without posting a scarecrow" {
  tab = open_tab("/")
  tab.press("space")
  expect tab.count(css(".hud .scarecrow.on")) == 2
}

test "a pause stops the clock and the keys, and forgets a key that was held" {
  tab = enter_maze()
  tab.key_down("up")
  tab.press("escape")
  expect tab.is_visible("The corn is waiting")
  tab.key_up("up")
  tab.press("t")
  wait(2s)
  expect tab.texts(role(:timer)) == ["0:00"]

  tab.press("escape")
  wait(1s)
  expect not tab.is_visible("The corn is waiting") and tab.texts(role(:timer)) == ["0:01"]
  expect tab.name_of(picture).starts_with("Row 7, column 4, facing north")
}

test "going to another tab pauses the game" {
  tab = enter_maze()
  tab.hide()
  tab.show()
  expect tab.is_visible("The corn is waiting")
}
