#!/usr/bin/env python3
# A page test has no ears, so this runs the tests in listen/ on the built site, in Chromium.
import sys

sys.dont_write_bytecode = True
from device.chromium import Browser, Tab, run_tests


def with_the_tests(browser, script):
    with Tab(browser, 720, 480, has_touch=False, is_phone=False, address="/test/listen/") as tab:
        return tab.run(f"import('/test/listen/tests.js').then(({{ tests }}) => {script})")


def listening(browser, title):
    with_the_tests(browser, f"tests.get({title!r})()")


with Browser() as browser:
    titles = with_the_tests(browser, "[...tests.keys()]")

run_tests((listening, [(title,) for title in titles]))
