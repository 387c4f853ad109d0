#!/usr/bin/env python3
# A page test can't change the browser's fonts, so this checks how the built site's game fits in each.
import re
import sys
from pathlib import Path

sys.dont_write_bytecode = True
from device.chromium import Tab, run_tests
from device.fitting import check_everywhere, devices, raise_the_mirror_as_a_husk_wakes, settings


def texts_in(file, pattern):
    return re.findall(pattern, Path("site/src", file).read_text(encoding="utf-8"))


def the_first_waking_and_the_mirror_cover_nothing(browser, family, has_touch):
    with Tab(browser, 568, 320, has_touch, is_phone=False) as tab:
        raise_the_mirror_as_a_husk_wakes(tab)
        windows = [(568, 320), (844, 390), (320, 568), (1024, 768)]
        check_everywhere(tab, family, [(size, windows) for size in [16, 20, 24]], "faultsInTheGame()")


def nothing_covers_anything_whatever_the_game_says(browser, family, has_touch):
    captions = texts_in("remarks.stet", r'\| :\w+ +\| "(.*)"')
    goals = [it.replace("{lanterns_lost}", "3") for it in texts_in("words.stet", r'=> "(.*)"')]
    assert len(captions) >= 16 and len(goals) >= 3, "the game's words have moved"
    with Tab(browser, 568, 320, has_touch, is_phone=False) as tab:
        raise_the_mirror_as_a_husk_wakes(tab)
        check_everywhere(tab, family, settings(f"{family}{has_touch}"), f"faultsWithAnyWords({captions}, {goals})")


run_tests(
    (the_first_waking_and_the_mirror_cover_nothing, devices),
    (nothing_covers_anything_whatever_the_game_says, devices),
)
