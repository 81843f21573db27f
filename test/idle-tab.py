#!/usr/bin/env python3
"""Plays in one tab while another, which is never touched, checks 3,000 earlier games.

In a page test, tabs hear of each other's saves at once. In Chromium they're a moment behind.
"""
import json, sys, time

from chromium import browser_and_site, element
from switchboard import HINT_BUTTON, STRAIGHT_ACROSS, TOTALS

SHEETS = {f"evening-{number}": STRAIGHT_ACROSS for number in range(1, 3001)}
SAVE = json.dumps({"recent": [], "sheets": {**SHEETS, "day-2": "o......o......o".ljust(108, ".")}})

LOGBOOK, EVENING = "[aria-label=Logbook]", "[role=tab]:nth-child(2)"
ROWS = """[...document.querySelectorAll('.entries tr:has(.row-link) td:not(:last-child)')]
  .map(it => it.textContent).join(', ')"""


def wait_until(browser, condition):
    deadline = time.monotonic() + 120
    while not browser.evaluate(condition):
        if time.monotonic() > deadline:
            sys.exit(f"This never came true: {condition}")
        time.sleep(0.05)


def click(browser, selector):
    wait_until(browser, f"!!{element(selector)}")
    browser.act(selector, "click()")


def faults(browser, origin):
    idle_tab = browser.open_afresh(origin)
    browser.evaluate(f"localStorage.setItem('progress', {json.dumps(SAVE)})")
    tabs = {"night": idle_tab, "day": browser.open_tab()}

    # Both load at once, as when a browser restores a session.
    for shift, tab in tabs.items():
        browser.turn_to(tab)
        browser.set_out_for(f"{origin}/?shift={shift}&notebook=1")
    browser.turn_to(tabs["day"])
    browser.wait_for_page()

    click(browser, HINT_BUTTON)
    for cord in ["1-3", "2-1", "3-2", "4-6", "5-5"]:
        click(browser, f"#cell-red-{cord}")
        time.sleep(0.6)
    for selector in [LOGBOOK, "#give-up-2", "[role=alertdialog] button:last-child", EVENING]:
        click(browser, selector)
    wait_until(browser, f"{TOTALS} == '0 0 3,000'")

    for shift, tab in tabs.items():
        browser.turn_to(tab)
        browser.visit(f"{origin}/?shift={shift}&notebook=1")
        for selector in [LOGBOOK, EVENING]:
            click(browser, selector)
        if (totals := browser.evaluate(TOTALS)) != "0 0 3,000":
            yield f"In the {shift} tab, the evening's totals were {totals}."
        click(browser, "[role=tab]:first-child")
        wait_until(browser, f"{TOTALS} != '0 0 3,000'")
        if (rows := browser.evaluate(ROWS)) != "No. 1, 5 of 18 cords, 1 hint":
            yield f"In the {shift} tab, the day shift listed: {rows}"
    browser.close_all_tabs()


def main():
    with browser_and_site() as (browser, origin):
        found = [fault for _ in range(2) for fault in faults(browser, origin)]
    sys.exit("\n".join(found) or 0)


main()
