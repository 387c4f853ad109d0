#!/usr/bin/env python3
# A page test can't change the browser's fonts, so this checks how the built site fits in each.
import itertools
import random
import re
import sys
from pathlib import Path

sys.dont_write_bytecode = True
from device.chromium import Tab, run_tests

families = ["Liberation", "DejaVu"]
mouse_and_touch = [False, True]

# Each side of each length at which the layout changes, and the least that a window may have. At 525
# the longest goal only just fits beside a map that has begun to grow.
widths = [320, 525, 568, 640, 641, 760, 761, 800, 801, 1000, 1001, 1500, 1501]
heights = [320, 440, 441, 568, 640, 1040]


def is_allowed(window):
    return min(window) >= 320 and max(window) >= 568


# The corners of every layout at the least and greatest font size, and then windows drawn at each size.
def settings(seed):
    draw = random.Random(seed)
    for size in range(16, 25):
        corners = itertools.product(widths, heights) if size in [16, 24] else []
        drawn = [tuple(round(320 * 6 ** draw.random()) for _ in "xy") for _ in range(10)]
        yield size, filter(is_allowed, [*corners, *drawn])


def check_everywhere(tab, family, settings, script):
    faults = []
    for size, windows in settings:
        tab.set_font(family, size)
        for window in windows:
            tab.resize(*window)
            faults += [f"{size} at {window}: {it}" for it in tab.run(script)]
    assert not faults, "\n  ".join([f"{len(faults)} faults", *faults[:20]])


def texts_in(file, pattern):
    return re.findall(pattern, Path("site/src", file).read_text(encoding="utf-8"))


# Each letter is a frame's key, where q is w with a. The route is the autopilot's, to a lantern.
def raise_the_mirror_as_a_husk_wakes(tab):
    tab.click(".sizes button", ".haunted input", ".enter")
    tab.play(1)
    for letter in "wwwwwwwwwwaaaqqwwqwwwww.":
        tab.key("keyDown" if letter in "qw" else "keyUp", "KeyW", "w")
        tab.key("keyDown" if letter in "qa" else "keyUp", "KeyA", "a")
        tab.play(1)

    tab.play(20)
    tab.press("KeyQ", "q")
    assert tab.run("one('.toast').innerText").startswith("A Husk wakes in the northeast"), "no Husk has woken"


def the_first_waking_and_the_mirror_cover_nothing(browser, family, has_touch):
    with Tab(browser, 568, 320, has_touch, is_phone=False) as tab:
        raise_the_mirror_as_a_husk_wakes(tab)
        windows = [(568, 320), (844, 390), (320, 568), (1024, 768)]
        check_everywhere(tab, family, [(size, windows) for size in [16, 20, 24]], "faultsInTheGame()")


def nothing_covers_anything_whatever_the_game_says(browser, family, has_touch):
    captions = texts_in("remarks.stet", r'\| :\w+ +\| "(.*)"') + texts_in("session.stet", r'toasts.show\("(.*)"')
    goals = [it.replace("{lanterns_lost}", "3") for it in texts_in("words.stet", r'=> "(.*)"')]
    assert len(captions) >= 16 and len(goals) >= 3, "the game's words have moved"
    with Tab(browser, 568, 320, has_touch, is_phone=False) as tab:
        raise_the_mirror_as_a_husk_wakes(tab)
        check_everywhere(tab, family, settings(f"{family}{has_touch}"), f"faultsWithAnyWords({captions}, {goals})")


def the_replay_of_a_long_game_fits(browser, family, has_touch):
    with Tab(browser, 568, 320, has_touch, is_phone=False) as tab:
        raise_the_mirror_as_a_husk_wakes(tab)
        tab.play(100)
        assert tab.run("one('h1')?.textContent") == "A Husk caught you", "she hasn't been caught"
        tab.run("""
          all(".figures dd").forEach((it, at) => (it.textContent = ["62:05", "3 of 3", "3400", "250"][at]))
          one(".transport [role=timer]").textContent = "62:05"
          one(".moves").textContent = "Move 3400 of 3400"
        """)
        check_everywhere(tab, family, settings(f"{family}{has_touch}"), "faultsInTheReplay()")


def the_pause_dialog_opens_on_its_heading_and_buttons(browser, family, has_touch):
    with Tab(browser, 568, 320, has_touch, is_phone=False) as tab:
        tab.click(".haunted input", ".enter")
        check_everywhere(tab, family, settings(f"{family}{has_touch}"), "faultsInThePause()")


devices = list(itertools.product(families, mouse_and_touch))
run_tests(
    (the_first_waking_and_the_mirror_cover_nothing, devices),
    (nothing_covers_anything_whatever_the_game_says, devices),
    (the_replay_of_a_long_game_fits, devices),
    (the_pause_dialog_opens_on_its_heading_and_buttons, devices),
)
