// Plays the first game that README.md shows.
import test_tabs { BrowserTab, css, role, wait }

import ./visits { hold, open_title, picture }

with test_tabs

fn caption(tab: BrowserTab) -> Text { tab.texts(css(".toast"))[0] }

test "the README's first game goes as shown, whether or not she stops to read each step" {
  set_time_limit(5m)
  reading = each(0s, 8s)
  tab = open_title(38, width: 360, height: 400, frame_rate: 10)
  tab.click(css(".sizes button", showing: "Patch"))
  tab.click("Enter the maze")
  wait(200ms + reading)

  tab.press("space")
  wait(200ms)
  expect caption(tab) == "Frosted corn can’t move while the scarecrow watches it."
  wait(reading)

  hold(tab, "up", 3s)
  expect caption(tab) == "You found a lantern. Two are still lost."
  wait(reading)

  tab.press("t")
  wait(600ms + reading)
  hold(tab, "up", 3s)
  expect caption(tab) == "The gate won’t open without all three lanterns."
  expect tab.name_of(picture).starts_with("Row 5, column 3, facing south")
  wait(reading)

  tab.press("escape")
  tab.click("Give up and see the replay")
  expect tab.texts(role(:heading)) == ["The corn keeps you"]
  (lanterns, hedges_moved) = (tab.texts(css("dd"))[1], tab.texts(css("dd"))[2])
  expect lanterns == "1 of 3" and hedges_moved != "0"
}
