#!/usr/bin/env python3
# A page test's zoom ends when its fingers lift, so this pinches the built site.
import sys

sys.dont_write_bytecode = True
from device.chromium import Tab, run_tests

# What she presses to come to each screen, and then to walk.
screens = {
    "title": ([], ".enter"),
    "pause": ([".enter", "[aria-label=Pause]"], "dialog .primary"),
    "replay": ([".enter", "[aria-label=Pause]", "dialog .glass:not(.sound)"], ".again .glass"),
}

is_all_on_screen = """drawn().then(() => all(".hud .glass").length == 8 && all(".hud .glass").every(it => {
  const [box, seen] = [it.getBoundingClientRect(), visualViewport]
  return box.left >= seen.offsetLeft && box.right <= seen.offsetLeft + seen.width
    && box.top >= seen.offsetTop && box.bottom <= seen.offsetTop + seen.height
}))"""


def zoom(tab):
    return tab.run("drawn().then(() => visualViewport.scale)")


def pinch(tab, start, end):
    x, y = tab.width / 2, tab.height * 0.4
    for step in range(7):
        apart = start + (end - start) * step / 6
        tab.touch(thumb=(x - apart / 2, y), finger=(x + apart / 2, y))
    tab.lift("thumb", "finger")


def middle_of(tab, label):
    return tab.run(f"""{{
      const [box, seen] = [one('[aria-label="{label}"]').getBoundingClientRect(), visualViewport]
      ;[(box.x + box.width / 2 - seen.offsetLeft) * seen.scale, (box.y + box.height / 2 - seen.offsetTop) * seen.scale]
    }}""")


def place(tab):
    return tab.run("one('.first-person').ariaLabel")


def walk_and_raise_the_mirror(tab):
    tab.touch(thumb=(100, 500))
    tab.touch(thumb=(100, 420))
    tab.touch(finger=middle_of(tab, "Mirror"))
    tab.touch(thumb=(100, 380))
    tab.lift("finger")
    assert place(tab).startswith("Row 5, column 3"), "she isn't at the gate"
    tab.play(8)
    assert place(tab).startswith("Row 4, column 3") and tab.run("all('.stick').length"), "she has stopped"
    assert tab.run("all('.looking-glass').length") and zoom(tab) == 1, "there's no mirror, or it zoomed"


def after_a_zoom_she_gets_the_whole_game_back(browser, screen, is_phone):
    way_there, way_back = screens[screen]
    with Tab(browser, 390, 844, is_phone=is_phone) as tab:
        tab.click(".sizes button", *way_there)
        tab.run("drawn()")
        pinch(tab, 80, 240)
        assert zoom(tab) > 1.5, "it doesn't zoom"
        tab.click(way_back)
        if zoom(tab) > 1:
            pinch(tab, 320, 40)
        assert tab.run(is_all_on_screen), "part of the game is off the screen"
        walk_and_raise_the_mirror(tab)


run_tests(
    (after_a_zoom_she_gets_the_whole_game_back, [(screen, True) for screen in screens]),
)
