import test_tabs { css, open_tab, role }

import ./visits { give_up }

with test_tabs

const chosen_size = css(".sizes [aria-pressed=true] b")

test "the title opens on the Field, and keeps her choices for a new maze" {
  set_time_limit(120s)
  tab = open_tab("/")
  expect tab.texts(chosen_size) == ["Field"]
  expect tab.texts(css(".lead")) == ["The hedges move whenever nobody is looking."]
  tab.click(css(".sizes button", showing: "Farm"))
  tab.click("Haunted")
  expect tab.texts(css(".lead")) == ["Three Husks hunt whenever nobody is looking."]

  tab.click("Enter the maze")
  give_up(tab)
  tab.click("New maze")
  expect tab.texts(chosen_size) == ["Farm"] and tab.is_checked(role(:switch, "Haunted"))
}
