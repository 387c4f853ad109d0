#!/usr/bin/env python3
# A page test's zoom ends when its fingers lift, so this pinches the built site.
import itertools
import sys

sys.dont_write_bytecode = True
from device.chromium import Tab, run_tests

# What she presses to come to each screen, and then to walk.
screens = {
    "title": ([], ".enter"),
    "pause": ([".enter", "[aria-label=Pause]"], "dialog .primary"),
    "replay": ([".enter", "[aria-label=Pause]", "dialog .glass:not(.sound)"], ".again .glass"),
}

is_all_on_screen = """drawn().then(() => all(".hud .glass").length == 8 && all(".hud .glass").every(it => {
  const [box, seen] = [it.getBoundingClientRect(), visualViewport]
  return box.left >= seen.offsetLeft && box.right <= seen.offsetLeft + seen.width
    && box.top >= seen.offsetTop && box.bottom <= seen.offsetTop + seen.height
}))"""


def zoom(tab):
    return tab.run("drawn().then(() => visualViewport.scale)")


def pinch(tab, start, end):
    x, y = tab.width / 2, tab.height * 0.4
    for step in range(7):
        apart = start + (end - start) * step / 6
        scale = zoom(tab)
        tab.touch(thumb=((x - apart / 2) / scale, y / scale), finger=((x + apart / 2) / scale, y / scale))
    tab.lift("thumb", "finger")


def middle_of(tab, label):
    return tab.run(f"""{{
      const [box, seen] = [one('[aria-label="{label}"]').getBoundingClientRect(), visualViewport]
      ;[box.x + box.width / 2 - seen.offsetLeft, box.y + box.height / 2 - seen.offsetTop]
    }}""")


def walk_and_raise_the_mirror(tab):
    tab.touch(thumb=(100, 500))
    tab.touch(thumb=(100, 420))
    tab.touch(finger=middle_of(tab, "Mirror"))
    tab.touch(thumb=(100, 380))
    tab.lift("finger")
    assert tab.place().startswith("Row 5, column 3"), "she isn't at the gate"
    tab.play(8)
    assert tab.place().startswith("Row 4, column 3") and tab.run("all('.stick').length"), "she has stopped"
    assert tab.run("all('.looking-glass').length") and zoom(tab) == 1, "there's no mirror, or it zoomed"


def after_a_zoom_she_gets_the_whole_game_back(browser, screen, is_phone):
    way_there, way_back = screens[screen]
    with Tab(browser, 390, 844, is_phone=is_phone) as tab:
        tab.click(".sizes button", *way_there)
        tab.run("drawn()")
        pinch(tab, 80, 240)
        assert zoom(tab) > 1.5, "it doesn't zoom"
        tab.click(way_back)
        if not is_phone:
            pinch(tab, 320, 40)
        assert tab.run(is_all_on_screen), "part of the game is off the screen"
        walk_and_raise_the_mirror(tab)


# This zoom stands for any that the page didn't see coming, such as a trackpad's.
def zoom_in(tab):
    tab.call("Emulation.setPageScaleFactor", pageScaleFactor=1.1)
    assert zoom(tab) > 1, "it doesn't zoom"


def she_can_undo_a_zoom_that_comes_while_she_walks(browser):
    with Tab(browser, 390, 844, is_phone=False) as tab:
        tab.click(".sizes button", ".enter")
        zoom_in(tab)
        pinch(tab, 320, 40)
        assert tab.run(is_all_on_screen), "part of the game is off the screen"


def two_fingers_on_the_game_never_zoom_it_or_stop_her(browser, is_phone, is_zoomed):
    with Tab(browser, 390, 844, is_phone=is_phone) as tab:
        tab.click(".sizes button", ".enter")
        if is_zoomed:
            zoom_in(tab)

        # While it's zoomed, the places are those still on the screen, and two on the picture are a pinch.
        scale = zoom(tab)
        labels = tab.run("all('.hud button').map(it => it.ariaLabel).filter(it => it != 'Pause')")
        places = {"picture": (200, 400)} | {label: middle_of(tab, label) for label in labels}
        if is_zoomed:
            places = {"picture": (200, 400), "Sound": places["Sound"]}
        else:
            places["sky"] = (60, 250)

        for first, second in itertools.permutations(places, 2):
            (x, y), (other_x, other_y) = places[first], places[second]
            tab.touch(thumb=(x, y))
            tab.touch(finger=(other_x, other_y))
            for apart in [0.3, 0.6]:
                tab.touch(thumb=(x + (x - other_x) * apart, y + (y - other_y) * apart))
            is_steering = tab.run("drawn().then(() => all('.stick').length == 1)")
            tab.lift("thumb", "finger")
            assert zoom(tab) == scale, f"fingers on {first} and {second} zoom it"
            assert is_steering or first != "picture", f"a finger on {second} stops her"


def while_it_is_zoomed_she_can_still_steer_and_tap_the_picture(browser):
    with Tab(browser, 390, 844, is_phone=False) as tab:
        tab.click(".sizes button", ".enter")
        zoom_in(tab)
        scale = zoom(tab)
        tab.touch(thumb=(100, 500))
        tab.touch(thumb=(100, 420))
        tab.touch(finger=(300, 600))
        tab.touch(thumb=(100, 300))
        tab.lift("finger")
        tab.play(8)
        assert tab.place().startswith("Row 4, column 3") and zoom(tab) == scale, "she has stopped, or it zoomed"


# A laptop's touch screen takes no notice of the page's viewport tag, and nor may a phone's.
run_tests(
    (after_a_zoom_she_gets_the_whole_game_back, itertools.product(screens, [True, False])),
    (she_can_undo_a_zoom_that_comes_while_she_walks, [()]),
    (while_it_is_zoomed_she_can_still_steer_and_tap_the_picture, [()]),
    (two_fingers_on_the_game_never_zoom_it_or_stop_her, [(True, False), (False, False), (False, True)]),
)
