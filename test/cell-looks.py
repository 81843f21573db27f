#!/usr/bin/env python3
"""Photographs one cell of a grid in each of its states, and fails if two of them look the same.

Page tests can't compare pictures, so this drives Chromium itself, through its debugging pipe.
"""
import functools, http.server, itertools, json, os, subprocess, sys, tempfile, threading, time

# In the first notebook, call 1 needs just this cord.
CELL = "#cell-red-6-4"
TICK, CROSS = ("click", CELL), ("contextmenu", CELL)
EXPLAINED_HINT = [("click", ".tools > button:last-child")] * 2
ANOTHER_CALL = ("click", "#call-2")

# The steps that bring the cell to each state from a blank sheet.
STATES = {
    "blank": [],
    "ruled out": [("click", "#cell-red-1-4")],
    "ticked": [TICK, ANOTHER_CALL],
    "ticked and on the call's route": [TICK],
    "ticked and blamed": [TICK, ("click", "#cell-red-4-1"), ANOTHER_CALL],
    "crossed": [CROSS, ("contextmenu", "#cell-blue-1-6"), ANOTHER_CALL],
    "crossed and blamed": [CROSS],
    "hinted": EXPLAINED_HINT,
    "hinted as a mistake": [CROSS, *EXPLAINED_HINT],
}

# Each theme's value for the media feature forced-colors.
THEMES = {"the page's own colors": "none", "a high-contrast theme": "active"}


def element(selector):
    return f"document.querySelector('{selector}')"


class Browser:
    def __init__(self, profile):
        program = os.environ.get("CHROME_PATH") or os.environ.get("CHROME") or "chromium"
        flags = ["--headless", "--remote-debugging-pipe", f"--user-data-dir={profile}"]

        # Chromium's sandbox can't start under root.
        if os.geteuid() == 0:
            flags.append("--no-sandbox")

        # It reads requests from descriptor 3, and answers on 4.
        self.process = subprocess.Popen(
            ["sh", "-c", 'exec "$@" 3<&0 4>&1 >/dev/null 2>&1', "sh", program, *flags],
            stdin=subprocess.PIPE,
            stdout=subprocess.PIPE,
        )
        self.numbers, self.unread, self.session = itertools.count(1), b"", {}

    def ask(self, method, **params):
        request = {"id": next(self.numbers), "method": method, "params": params, **self.session}
        self.process.stdin.write(json.dumps(request).encode() + b"\0")
        self.process.stdin.flush()
        while True:
            while b"\0" not in self.unread:
                self.unread += self.process.stdout.read1() or sys.exit("Chromium has gone.")
            text, self.unread = self.unread.split(b"\0", 1)
            reply = json.loads(text)
            if reply.get("id") == request["id"]:
                return reply["result"] if "result" in reply else sys.exit(f"{method}: {reply}")

    def evaluate(self, code):
        reply = self.ask("Runtime.evaluate", expression=code, awaitPromise=True, returnByValue=True)
        if "exceptionDetails" in reply:
            sys.exit(f"{code}: {reply}")
        return reply["result"].get("value")

    def act(self, selector, code):
        self.evaluate(f"{element(selector)}.{code}")
        for _ in range(2):
            self.evaluate("new Promise(requestAnimationFrame)")

    def open_afresh(self, origin, forced_colors):
        """Opens the page in a new tab that has no saved marks, and no animations."""
        self.context = self.ask("Target.createBrowserContext")
        target = self.ask("Target.createTarget", url="about:blank", **self.context)
        self.session = self.ask("Target.attachToTarget", flatten=True, **target)
        window = {"width": 1280, "height": 800, "deviceScaleFactor": 1, "mobile": False}
        self.ask("Emulation.setDeviceMetricsOverride", **window)
        self.ask("Emulation.setFocusEmulationEnabled", enabled=True)
        media = [
            {"name": "prefers-reduced-motion", "value": "reduce"},
            {"name": "forced-colors", "value": forced_colors},
        ]
        self.ask("Emulation.setEmulatedMedia", features=media)
        self.ask("Page.navigate", url=origin)
        for _ in range(600):
            if self.evaluate(f"document.readyState == 'complete' && !!{element(CELL)}"):
                return
            time.sleep(0.05)
        sys.exit("The page didn't load.")

    def photograph(self):
        box = self.evaluate(f"{element(CELL)}.getBoundingClientRect().toJSON()")
        corner = {"x": box["x"] - 2, "y": box["y"] - 2}
        size = {"width": box["width"] + 4, "height": box["height"] + 4, "scale": 1}
        return self.ask("Page.captureScreenshot", clip={**corner, **size})["data"]

    def close_tab(self):
        self.session = {}
        self.ask("Target.disposeBrowserContext", **self.context)

    def close(self):
        self.process.stdin.close()
        self.process.wait()


def pictures_of(browser, origin, forced_colors, steps):
    """The cell after the steps, without the focus and then with it."""
    browser.open_afresh(origin, forced_colors)
    for event, selector in steps:
        browser.act(selector, f"dispatchEvent(new MouseEvent('{event}', {{bubbles: true}}))")
    plain = browser.photograph()
    browser.act(CELL, "focus({focusVisible: true})")
    focused = browser.photograph()
    browser.close_tab()
    return plain, focused


def faults(browser, origin, forced_colors):
    play = functools.partial(pictures_of, browser, origin, forced_colors)
    pictures = {state: play(steps) for state, steps in STATES.items()}

    # If pictures differed by chance, the comparisons below would prove nothing.
    if play(STATES["hinted"]) != pictures["hinted"]:
        yield "the same state gave two different pictures"
    for first, second in itertools.combinations(STATES, 2):
        if pictures[first][0] == pictures[second][0]:
            yield f"a cell that's {first} looks like one that's {second}"
    unfocused = [plain for plain, _ in pictures.values()]
    for state, (_, focused) in pictures.items():
        if focused in unfocused:
            yield f"the focus doesn't show on a cell that's {state}"


class QuietFiles(http.server.SimpleHTTPRequestHandler):
    def log_message(self, *_):
        pass


def main():
    files = functools.partial(QuietFiles, directory=os.environ["SITE"])
    server = http.server.ThreadingHTTPServer(("127.0.0.1", 0), files)
    threading.Thread(target=server.serve_forever, daemon=True).start()
    origin = f"http://127.0.0.1:{server.server_port}"
    with tempfile.TemporaryDirectory(ignore_cleanup_errors=True) as profile:
        browser = Browser(profile)
        try:
            found = [
                f"In {theme}, {fault}."
                for theme, forced_colors in THEMES.items()
                for fault in faults(browser, origin, forced_colors)
            ]
        finally:
            browser.close()
    sys.exit("\n".join(found) or 0)


main()
