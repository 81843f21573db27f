#!/usr/bin/env python3
"""Photographs one cell of a grid in each of its states, and fails if two of them look the same.

Page tests can't compare pictures, so this drives Chromium itself, through its debugging pipe.
"""
import functools, itertools, sys

from chromium import browser_and_site, element
from switchboard import HINT_BUTTON

# In the first notebook, call 1 needs just this cord.
CELL = "#cell-red-6-4"
TICK, CROSS = ("click", CELL), ("contextmenu", CELL)
EXPLAINED_HINT = [("click", HINT_BUTTON)] * 2
ANOTHER_CALL = ("click", "#call-2")

# The steps that bring the cell to each state from a blank sheet.
STATES = {
    "blank": [],
    "ruled out": [("click", "#cell-red-1-4")],
    "ticked": [TICK, ANOTHER_CALL],
    "ticked and on the call's route": [TICK],
    "ticked and blamed": [TICK, ("click", "#cell-red-4-1"), ANOTHER_CALL],
    "crossed": [CROSS, ("contextmenu", "#cell-blue-1-6"), ANOTHER_CALL],
    "crossed and blamed": [CROSS],
    "hinted": EXPLAINED_HINT,
    "hinted as a mistake": [CROSS, *EXPLAINED_HINT],
}

# Each theme's value for the media feature forced-colors.
THEMES = {"the page's own colors": "none", "a high-contrast theme": "active"}


def photograph(browser):
    box = browser.evaluate(f"{element(CELL)}.getBoundingClientRect().toJSON()")
    corner = {"x": box["x"] - 2, "y": box["y"] - 2}
    size = {"width": box["width"] + 4, "height": box["height"] + 4, "scale": 1}
    return browser.ask("Page.captureScreenshot", clip={**corner, **size})["data"]


def pictures_of(browser, origin, forced_colors, steps):
    """The cell after the steps, without the focus and then with it."""
    browser.open_afresh(origin, forced_colors)
    for event, selector in steps:
        browser.act(selector, f"dispatchEvent(new MouseEvent('{event}', {{bubbles: true}}))")
    plain = photograph(browser)
    browser.act(CELL, "focus({focusVisible: true})")
    focused = photograph(browser)
    browser.close_all_tabs()
    return plain, focused


def faults(browser, origin, forced_colors):
    play = functools.partial(pictures_of, browser, origin, forced_colors)
    pictures = {state: play(steps) for state, steps in STATES.items()}

    # If pictures differed by chance, the comparisons below would prove nothing.
    if play(STATES["hinted"]) != pictures["hinted"]:
        yield "the same state gave two different pictures"
    for first, second in itertools.combinations(STATES, 2):
        if pictures[first][0] == pictures[second][0]:
            yield f"a cell that's {first} looks like one that's {second}"
    unfocused = [plain for plain, _ in pictures.values()]
    for state, (_, focused) in pictures.items():
        if focused in unfocused:
            yield f"the focus doesn't show on a cell that's {state}"


def main():
    with browser_and_site() as (browser, origin):
        found = [
            f"In {theme}, {fault}."
            for theme, forced_colors in THEMES.items()
            for fault in faults(browser, origin, forced_colors)
        ]
    sys.exit("\n".join(found) or 0)


main()
