#!/usr/bin/env python3
# This checks the replay and the pause dialog, as fit_game.py does the game.
import sys

sys.dont_write_bytecode = True
from device.chromium import Tab, run_tests
from device.fitting import check_everywhere, devices, raise_the_mirror_as_a_husk_wakes, settings


def the_replay_of_a_long_game_fits(browser, family, has_touch):
    with Tab(browser, 568, 320, has_touch, is_phone=False) as tab:
        raise_the_mirror_as_a_husk_wakes(tab)
        tab.play(100)
        assert tab.run("one('h1')?.textContent") == "A Husk caught you", "she hasn't been caught"
        tab.run("""
          all(".figures dd").forEach((it, at) => (it.textContent = ["62:05", "3 of 3", "3400", "250"][at]))
          one(".transport [role=timer]").textContent = "62:05"
          one(".moves").textContent = "Move 3400 of 3400"
        """)
        check_everywhere(tab, family, settings(f"{family}{has_touch}"), "faultsInTheReplay()")


def the_pause_dialog_opens_on_its_heading_and_buttons(browser, family, has_touch):
    with Tab(browser, 568, 320, has_touch, is_phone=False) as tab:
        tab.click(".haunted input", ".enter")
        check_everywhere(tab, family, settings(f"{family}{has_touch}"), "faultsInThePause()")


run_tests(
    (the_replay_of_a_long_game_fits, devices),
    (the_pause_dialog_opens_on_its_heading_and_buttons, devices),
)
