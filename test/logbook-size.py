#!/usr/bin/env python3
"""Times the logbook with thousands of notebooks, in the built site and on a real clock."""
import json, sys, time

from chromium import browser_and_site, element
from switchboard import STRAIGHT_ACROSS, TOTALS

TWO_TICKS = "o......o".ljust(108, ".")

# Gives the milliseconds from the click to the frame after the one that drew the logbook.
OPEN_LOGBOOK = f"""(async () => {{
  const start = performance.now()
  {element("[aria-label=Logbook]")}.click()
  while (!{element(".totals")}) await new Promise(requestAnimationFrame)
  await new Promise(requestAnimationFrame)
  return performance.now() - start
}})()"""

# Gives up the first row, and gives the milliseconds from confirming until the totals have changed.
GIVE_UP = f"""(async () => {{
  {element(".give-up")}.click()
  while (!{element("[role=alertdialog]")}) await new Promise(requestAnimationFrame)
  const [before, start] = [{TOTALS}, performance.now()]
  {element("[role=alertdialog] button:last-child")}.click()
  while ({TOTALS} == before && performance.now() - start < 5000) await new Promise(requestAnimationFrame)
  await new Promise(requestAnimationFrame)
  return performance.now() - start
}})()"""


def save(shifts, count, letters, record=None):
    keys = [f"{shift}-{number}" for shift in shifts for number in range(1, count + 1)]
    records = {"records": dict.fromkeys(keys, record)} if record else {}
    return json.dumps({"sheets": dict.fromkeys(keys, letters), **records}, separators=(",", ":"))


# Each save, with the solved, unaided and begun notebooks that the day shift should show.
SAVES = {
    "3,000 begun before the logbook": (save(["day"], 3000, TWO_TICKS), "0 0 3,000"),
    "3,000 full before the logbook": (save(["day"], 3000, STRAIGHT_ACROSS), "0 0 3,000"),
    "all 29,997 solved": (
        save(["day", "evening", "night"], 9999, STRAIGHT_ACROSS, {"hints": 12, "solved": True}),
        "9,999 0 0",
    ),
}


def faults(browser, origin, saved, totals):
    browser.open_afresh(origin)
    browser.evaluate(f"localStorage.setItem('progress', {json.dumps(saved)})")
    browser.visit(origin)

    # The best of three, since other scripts and tests may be running.
    times = []
    for _ in range(3):
        if times:
            browser.act(".logbook header button", "click()")
        times.append(round(browser.evaluate(OPEN_LOGBOOK)))
    print(f"The logbook opened in {times} ms.")
    if min(times) > 1000:
        yield f"the logbook took {min(times)} ms to open"

    deadline = time.monotonic() + 120
    while (shown := browser.evaluate(TOTALS)) != totals and time.monotonic() < deadline:
        time.sleep(0.25)
    if shown != totals:
        yield f"the totals were {shown}, and not {totals}"

    if not totals.endswith(" 0"):
        times = [round(browser.evaluate(GIVE_UP)) for _ in range(3)]
        print(f"Giving up took {times} ms.")
        if min(times) > 1000:
            yield f"giving up took {min(times)} ms"
    browser.close_all_tabs()


def main():
    with browser_and_site() as (browser, origin):
        found = [
            f"With {name}, {fault}."
            for name, (saved, totals) in SAVES.items()
            for fault in faults(browser, origin, saved, totals)
        ]
    sys.exit("\n".join(found) or 0)


main()
