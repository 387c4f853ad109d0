#!/usr/bin/env python3
# A page test has only a US keyboard, so this presses the keys of others on the built site.
import sys

sys.dont_write_bytecode = True
from device.chromium import Tab, run_tests


def state(tab):
    return tab.run("""({
      carried: all(".hud .scarecrow.on").length,
      facing: one(".first-person").ariaLabel.match(/facing (\\w+)/)[1],
      has_mirror: all(".looking-glass").length == 1,
      has_sound: one(".switches .sound").ariaPressed == "true",
    })""")


def every_action_key_works_in_russian(browser):
    with Tab(browser, 720, 480, has_touch=False) as tab:
        tab.click(".enter")
        expected = state(tab)
        for code, key, change in [
            ("Space", " ", {"carried": 1}),
            ("KeyF", "а", {"carried": 2}),
            ("KeyT", "е", {"facing": "south"}),
            ("KeyQ", "й", {"has_mirror": True}),
            ("KeyM", "ь", {"has_sound": False}),
        ]:
            tab.press(code, key)
            tab.play(8)
            expected |= change
            assert state(tab) == expected, f"after {code}, it's {state(tab)}"


def the_french_q_only_turns_her_left(browser):
    with Tab(browser, 720, 480, has_touch=False) as tab:
        tab.click(".enter")
        expected = state(tab) | {"facing": "west"}
        tab.key("keyDown", "KeyA", "q")
        tab.play(8)
        assert state(tab) == expected, f"it's {state(tab)}"


run_tests((every_action_key_works_in_russian, [()]), (the_french_q_only_turns_her_left, [()]))
