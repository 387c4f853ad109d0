import test_tabs { css, open_tab, role, wait }

import ./fit { expect_the_game_to_fit }
import ./visits { enter_maze, give_up, open_title, picture }

with test_tabs

test "the chosen size is the one that's planted" {
  (size, start) = each(("Patch", "Row 5, column 3"), ("Farm", "Row 11, column 6"))
  tab = open_tab("/?maze=nonsense")
  tab.click(css(".sizes button", showing: size))
  expect tab.texts(css(".sizes [aria-pressed=true] b")) == [size]
  tab.click("Enter the maze")
  expect tab.name_of(picture).starts_with(start)
}

test "Space enters the maze without posting a scarecrow" {
  tab = open_tab("/")
  tab.press("space")
  expect tab.count(css(".hud .scarecrow.on")) == 2
}

test "a pause stops the clock and the keys, and forgets a key that was held" {
  tab = enter_maze()
  tab.key_down("up")
  tab.press("escape")
  expect tab.is_visible("The corn is waiting")
  tab.key_up("up")
  tab.press("t")
  wait(2s)
  expect tab.texts(role(:timer)) == ["0:00"]

  tab.press("escape")
  wait(1s)
  expect not tab.is_visible("The corn is waiting") and tab.texts(role(:timer)) == ["0:01"]
  expect tab.name_of(picture).starts_with("Row 7, column 4, facing north")
}

test "the pause dialog tells her about the mirror, and its key" {
  tab = enter_maze()
  tab.press("escape")
  for lesson in ["Raise your mirror for two seconds", "misted for five"] {
    expect tab.has_text(role(:dialog), lesson)
  }

  expect (tab.texts(css("dialog dt"))[3], tab.texts(css("dialog dd"))[3]) == ("Mirror", "Q")
}

test "a long press of Escape leaves the game paused" {
  tab = enter_maze()
  tab.key_down("escape")
  tab.key_repeat("escape")
  tab.key_up("escape")
  expect tab.is_visible("The corn is waiting")
}

test "going to another tab pauses the game" {
  tab = enter_maze()
  tab.hide()
  tab.show()
  expect tab.is_visible("The corn is waiting")
}

test "every screen fits a phone, held either way, and no caption gets in a finger's way" {
  set_time_limit(120s)
  (width, height) = each((360, 740), (740, 360))
  tab = open_title(3, width: width, height: height, has_touch: true)
  expect not tab.overflows_horizontally(css(".title"))
  tab.tap("Enter the maze")
  tab.tap("Post scarecrow")
  wait(100ms)
  expect tab.texts(css(".toast")) == ["Frosted corn can’t move while the scarecrow watches it."]
  expect_the_game_to_fit(tab, width, height)

  give_up(tab, by: :finger)
  expect not tab.overflows_horizontally(css(".replay"))
  tab.tap("New maze")
}

test "random clicks and keys break nothing" {
  set_time_limit(5m)
  tab = enter_maze()
  tab.set_frame_rate(2)
  tab.run_random_steps(30)
}
