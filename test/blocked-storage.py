#!/usr/bin/env python3
"""Solves a notebook in a browser that refuses the page any storage, which a page test can't do."""
import sys

from chromium import browser_and_site, element
from switchboard import FIRST_ANSWER

# This is what Chromium does when a site's cookies and data are blocked.
BLOCK = """for (const name of ['localStorage', 'sessionStorage']) Object.defineProperty(window, name, {
  get() { throw new DOMException('Access is denied for this document.', 'SecurityError') }
})"""


def main():
    with browser_and_site() as (browser, origin):
        browser.open_afresh(origin)
        browser.ask("Page.enable")
        browser.ask("Page.addScriptToEvaluateOnNewDocument", source=BLOCK)
        browser.visit(origin)
        for cord in FIRST_ANSWER:
            browser.act(f"#cell-{cord}", "click()")
        message = browser.evaluate(f"{element('.message p')}.textContent")
        browser.close_all_tabs()
    if not message.endswith("calls. Solved unaided, but that couldn’t be saved on this device."):
        sys.exit(f"The winning message was: {message}")


main()
