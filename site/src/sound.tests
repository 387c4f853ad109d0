import test_tabs { BrowserTab, css, open_tab }

import ./rules/geometry { Point }
import ./visits { enter_maze, give_up }

test "facing south, a hedge to the east is heard on the left, and a far one is quieter" {
  listener = Pose { at: Point { x: 20_000, y: 20_000 }, heading: pi }
  (near_volume, near_pan) = heard_from(listener, Vector { x: 3.0, y: 2.0 })
  (far_volume, far_pan) = heard_from(listener, Vector { x: 0.0, y: 2.0 })
  expect near_pan.is_near(-1.0, 1e-9) and far_pan.is_near(1.0, 1e-9)
  expect (near_volume, far_volume) == (0.5, 0.2)
}

test "turning the sound off lasts through a reload" with test_tabs {
  tab = enter_maze()
  expect tab.attribute("Sound", "aria-pressed") == "true"
  tab.press("m")
  tab.reload()
  tab.click("Enter the maze")
  expect tab.attribute("Sound", "aria-pressed") == "false"
  tab.click("Sound")
  expect tab.attribute("Sound", "aria-pressed") == "true"
}

// Each has a control that can take the focus.
table Screen | selector: Str | control: Str {
  title      | ".title"      | "Enter the maze"
  paused     | "dialog"      | "Keep walking"
  replay     | ".replay"     | "Time in the replay"
}

fn open_screen(screen: Screen) -> BrowserTab {
  if screen == :title { return open_tab("/") }
  tab = enter_maze()
  if screen == :paused { tab.press("escape") } else { give_up(tab) }
  tab
}

test "on every screen, M and the Sound button each switch the sound once" with test_tabs {
  set_time_limit(120s)
  screen = Screen.all[each(0..Screen.all.size)]
  (tab, button) = (open_screen(screen), css("{screen.selector} [aria-label=Sound]"))
  expect tab.attribute(button, "aria-pressed") == "true"
  for way in 0..5 {
    match way {
      0 => {
        tab.key_down("m")
        tab.key_repeat("m")
        tab.key_up("m")
      }
      1 => tab.press_in(screen.control, "m")
      2 => tab.click(button)
      3 => tab.tap(button)
      else => tab.press_in(button, "space")
    }

    is_on = way % 2 == 1
    expect tab.attribute(button, "aria-pressed") == "{is_on}"
    expect tab.stored(:local, "muted") == "{not is_on}"
  }
}
