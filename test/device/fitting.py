# The windows, fonts and game in which the scripts check how the page fits.
import itertools
import random

# Each is a family of fonts, and whether there's a touch screen.
devices = list(itertools.product(["Liberation", "DejaVu"], [False, True]))

# Each side of each length at which the layout changes, and the least that a window may have. At 525
# the longest goal only just fits beside a map that has begun to grow.
widths = [320, 525, 568, 640, 641, 760, 761, 800, 801, 1000, 1001, 1500, 1501]
heights = [320, 440, 441, 568, 640, 1040]


def is_allowed(window):
    return min(window) >= 320 and max(window) >= 568


# The corners of every layout at the least and greatest font size, and then windows drawn at each size.
def settings(seed):
    draw = random.Random(seed)
    for size in range(16, 25):
        corners = itertools.product(widths, heights) if size in [16, 24] else []
        drawn = [tuple(round(320 * 6 ** draw.random()) for _ in "xy") for _ in range(10)]
        yield size, filter(is_allowed, [*corners, *drawn])


def check_everywhere(tab, family, settings, script):
    faults = []
    for size, windows in settings:
        tab.set_font(family, size)
        for window in windows:
            tab.resize(*window)
            faults += [f"{size} at {window}: {it}" for it in tab.run(script)]
    assert not faults, "\n  ".join([f"{len(faults)} faults", *faults[:20]])


def raise_the_mirror_as_a_husk_wakes(tab):
    tab.click(".sizes button", ".haunted input", ".enter")
    tab.run("follow(routeToALantern)")
    tab.play(20)
    tab.press("KeyQ", "q")
    assert tab.run("one('.toast').innerText").startswith("A Husk wakes in the northeast"), "no Husk has woken"
