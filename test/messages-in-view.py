#!/usr/bin/env python3
"""Brings up each kind of message in windows of many sizes, with the pressed cell at either edge.

It asks Chromium what's on top at each point, which a page test can't.
"""
import collections, json, random, sys

from chromium import browser_and_site, element
from switchboard import FIRST_ANSWER, HINT_BUTTON

# Both sides of each size at which the layout changes, and then some that are drawn by lot.
EDGES = [(width, height) for width in (320, 640, 641, 1120, 1121) for height in (320, 575, 576)]
EDGES += [(1121, 544), (1121, 545), (1121, 660)]
LOT = random.Random(1)
DRAWN = [(LOT.randint(320, 1400), LOT.randint(320, 800)) for _ in range(6)]


def ticks(*cords):
    return [("click", f"#cell-{cord}") for cord in cords]


SOLVE = ticks(*FIRST_ANSWER)
FOLLOW_HINT = [("click", HINT_BUTTON)] + [("click", ".actions button")] * 2
LONG_ALARM = [*ticks("blue-1-3", "green-4-2"), ("click", "#call-12")]
LONG_ALARM += [("contextmenu", f"#cell-red-1-{output}") for output in range(1, 6)]
ALARM, HINT, WIN = "Crossed wires!", "Hint.", "The switchboard is mapped!"

# The steps lead up to a press of the mouse on the cell, and the keys follow it.
Scene = collections.namedtuple("Scene", "shift number steps cell button keys title is_full")
SCENES = {
    "a contradiction": Scene("day", 1, [], "red-6-3", "left", "", ALARM, False),
    "a long contradiction": Scene("night", 1, LONG_ALARM, "red-1-6", "right", "", ALARM, False),
    "a hint and full storage": Scene("day", 1, [], "blue-3-3", "left", "th", HINT, True),
    "a long hint": Scene("night", 2, FOLLOW_HINT * 2, "green-6-6", "left", "thh", HINT, False),
    "a win": Scene("day", 1, SOLVE[:-1], FIRST_ANSWER[-1], "left", "", WIN, False),
    "a win and full storage": Scene("day", 1, SOLVE[1:], FIRST_ANSWER[0], "left", "", WIN, True),
}

HELPERS = """
window.$ = selector => document.querySelector(selector)
window.all = selector => [...document.querySelectorAll(selector)]
window.drawn = async () => { for (const _ of [1, 2]) await new Promise(requestAnimationFrame) }

window.shows = (part, box = part.getBoundingClientRect()) => [box.top + 1, box.bottom - 1]
  .every(y => part.contains(document.elementFromPoint(box.x + box.width / 2, y)))

// Scrolls the page as little or as far as it can go with all of this part showing.
window.scrollToShow = (part, isFar) => {
  const top = Math.ceil(scrollY + part.getBoundingClientRect().top)
  for (let step = 0; step <= innerHeight; step += 2) {
    scrollTo({top: isFar ? top - step : top - innerHeight + step, behavior: 'instant'})
    if (shows(part)) return true
  }
  return false
}

window.isUsable = part => {
  part.scrollIntoView({block: 'center', behavior: 'instant'})
  const box = part.getBoundingClientRect()
  return shows(part, new DOMRect(box.x, box.y + 4, box.width, box.height - 8)) || scrollToShow(part, true)
}

window.fillStorage = () => {
  let filler = ''
  for (let size = 1 << 23; size >= 1; size >>= 1) {
    try { localStorage.filler = filler + 'x'.repeat(size); filler = localStorage.filler } catch {}
  }
}
"""


def set_up(browser, origin, scene):
    browser.open_afresh(f"{origin}/?shift={scene.shift}&notebook={scene.number}")
    browser.evaluate(HELPERS)
    if scene.is_full:
        browser.evaluate("fillStorage()")
    for event, selector in scene.steps:
        browser.act(selector, f"dispatchEvent(new MouseEvent('{event}', {{bubbles: true}}))")


def faults(browser, scene, is_far):
    cell = f"$('#cell-{scene.cell}')"
    if not browser.evaluate(f"scrollToShow({cell}, {json.dumps(is_far)})"):
        yield "the cell can't be reached"
    box = browser.evaluate(f"{cell}.getBoundingClientRect().toJSON()")
    for kind in ["mousePressed", "mouseReleased"]:
        point = {"x": box["x"] + 5, "y": box["y"] + 5}
        browser.ask("Input.dispatchMouseEvent", type=kind, button=scene.button, clickCount=1, **point)
    for key in scene.keys:
        browser.ask("Input.dispatchKeyEvent", type="keyDown", key=key)
    browser.evaluate("drawn()")

    heading = "$('.message strong')"
    must_hold = {
        "it's another message": f"{heading}.textContent == '{scene.title}'",
        "its title is out of sight": f"shows($('.message p'), {heading}.getClientRects()[0])",
        "its words can't all be read": "shows($('.message p'))",
        "a button is out of sight": "all('.actions button').every(it => shows(it))",
        "the cell has moved": f"{cell}.getBoundingClientRect().y == {box['y']}",
        "the cell is covered": f"shows({cell})",
        "the page scrolls sideways": "document.documentElement.scrollWidth <= innerWidth",
        "a cell or a call can't be used": "all('.cell, .entry').every(isUsable)",
    }
    for fault, condition in must_hold.items():
        if not browser.evaluate(condition):
            yield fault

    way_back = '[aria-label="Close the hint"]' if scene.title == HINT else "[aria-label=Undo]"
    browser.evaluate(f"{element(way_back)}.click()")


def main():
    found = []
    with browser_and_site() as (browser, origin):
        for name, scene in SCENES.items():
            set_up(browser, origin, scene)
            for width, height in EDGES + DRAWN:
                browser.resize(width, height)
                browser.evaluate("drawn()")
                for is_far, edge in [(False, "bottom"), (True, "top")]:
                    where = f"At {width}×{height}, with {name} and the cell at the {edge}"
                    found += [f"{where}, {fault}." for fault in faults(browser, scene, is_far)]
            browser.close_all_tabs()
    sys.exit("\n".join(found) or 0)


main()
