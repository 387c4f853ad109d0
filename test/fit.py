#!/usr/bin/env python3
# A page test can't change the browser's fonts, so this checks how the built site fits in each.
import itertools
import sys

sys.dont_write_bytecode = True
from device.chromium import Tab, run_tests

families = ["Liberation", "DejaVu"]
mouse_and_touch = [False, True]


# Each letter is a frame's key, where q is w with a. The route is the autopilot's, to a lantern.
def raise_the_mirror_as_a_husk_wakes(tab):
    tab.click(".sizes button", ".haunted input", ".enter")
    tab.play(1)
    for letter in "wwwwwwwwwwaaaqqwwqwwwww.":
        tab.key("keyDown" if letter in "qw" else "keyUp", "KeyW", "w")
        tab.key("keyDown" if letter in "qa" else "keyUp", "KeyA", "a")
        tab.play(1)

    tab.play(20)
    tab.press("KeyQ", "q")
    assert tab.run("one('.toast').innerText").startswith("A Husk wakes in the northeast"), "no Husk has woken"


def the_first_waking_and_the_mirror_cover_nothing(browser, family, has_touch):
    with Tab(browser, 568, 320, has_touch, is_phone=False) as tab:
        raise_the_mirror_as_a_husk_wakes(tab)
        faults = []
        for size, window in itertools.product([16, 20, 24], [(568, 320), (844, 390), (320, 568), (1024, 768)]):
            tab.set_font(family, size)
            tab.resize(*window)
            faults += [f"{size} at {window}: {it}" for it in tab.run("faultsInTheGame()")]
        assert not faults, "\n  ".join(["", *faults])


run_tests(
    (the_first_waking_and_the_mirror_cover_nothing, itertools.product(families, mouse_and_touch)),
)
