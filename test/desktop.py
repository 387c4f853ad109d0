#!/usr/bin/env python3
# A page test can't drag with the right button, or take the focus from a window that stays in view.
import sys

sys.dont_write_bytecode = True
from device.chromium import Tab, run_tests

at_start = "Row 7, column 4, facing north. The way is open."


def enter_maze_3(browser):
    tab = Tab(browser, 720, 480, has_touch=False, is_phone=False, address="/?maze=3")
    tab.click(".enter")
    tab.play(2)
    return tab


def only_a_drag_with_the_left_button_turns_her(browser, button, facing):
    with enter_maze_3(browser) as tab:
        for kind, x in [("mousePressed", 300), ("mouseMoved", 400)]:
            tab.call("Input.dispatchMouseEvent", type=kind, x=x, y=260, button=button, clickCount=1)
        tab.run("drawn()")
        tab.play(7)
        assert f"facing {facing}" in tab.place(), f"she's at {tab.place()}"


def losing_the_focus_pauses_the_game_and_forgets_a_held_key(browser):
    with enter_maze_3(browser) as tab:
        tab.key("keyDown", "ArrowUp", "ArrowUp")
        tab.run("dispatchEvent(new FocusEvent('blur')), settled()")
        assert tab.run("!document.hidden && one('dialog h2')?.textContent") == "The corn is waiting", "there's no pause"
        tab.play(20)
        assert tab.run("one('[role=timer]').textContent") == "0:00", "the clock has run"

        tab.click("dialog .primary")
        tab.play(15)
        assert tab.run("one('[role=timer]').textContent") == "0:01", "the game hasn't gone on"
        assert tab.place() == at_start, f"she's at {tab.place()}"


run_tests(
    (only_a_drag_with_the_left_button_turns_her, [("left", "east"), ("right", "north")]),
    (losing_the_focus_pauses_the_game_and_forgets_a_held_key, [()]),
)
