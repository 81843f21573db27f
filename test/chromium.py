"""Drives Chromium through its debugging pipe, for the scripts beside this."""
import contextlib, functools, http.server, itertools, json, os, subprocess, sys, tempfile, threading, time


def element(selector):
    return f"document.querySelector('{selector}')"


class Browser:
    def __init__(self, profile):
        program = os.environ.get("CHROME_PATH") or os.environ.get("CHROME") or "chromium"
        flags = ["--headless", "--remote-debugging-pipe", f"--user-data-dir={profile}"]

        # Chromium's sandbox can't start under root.
        if os.geteuid() == 0:
            flags.append("--no-sandbox")

        # It reads requests from descriptor 3, and answers on 4.
        self.process = subprocess.Popen(
            ["sh", "-c", 'exec "$@" 3<&0 4>&1 >/dev/null 2>&1', "sh", program, *flags],
            stdin=subprocess.PIPE,
            stdout=subprocess.PIPE,
        )
        self.numbers, self.unread, self.session = itertools.count(1), b"", {}

    def ask(self, method, **params):
        request = {"id": next(self.numbers), "method": method, "params": params, **self.session}
        self.process.stdin.write(json.dumps(request).encode() + b"\0")
        self.process.stdin.flush()
        while True:
            while b"\0" not in self.unread:
                self.unread += self.process.stdout.read1() or sys.exit("Chromium has gone.")
            text, self.unread = self.unread.split(b"\0", 1)
            reply = json.loads(text)
            if reply.get("id") == request["id"]:
                return reply["result"] if "result" in reply else sys.exit(f"{method}: {reply}")

    def evaluate(self, code):
        reply = self.ask("Runtime.evaluate", expression=code, awaitPromise=True, returnByValue=True)
        if "exceptionDetails" in reply:
            sys.exit(f"{code}: {reply}")
        return reply["result"].get("value")

    def act(self, selector, code):
        self.evaluate(f"{element(selector)}.{code}")
        for _ in range(2):
            self.evaluate("new Promise(requestAnimationFrame)")

    def open_afresh(self, origin, forced_colors="none"):
        """Opens the page in a new tab that has no saved marks, and no animations. Gives the tab."""
        self.context = self.ask("Target.createBrowserContext")
        tab = self.open_tab(forced_colors)
        self.visit(origin)
        return tab

    def open_tab(self, forced_colors="none"):
        """Opens a blank tab beside the last, and turns to it. Gives the tab, for `turn_to`."""
        self.session = {}
        target = self.ask("Target.createTarget", url="about:blank", newWindow=True, **self.context)
        self.session = self.ask("Target.attachToTarget", flatten=True, **target)
        self.resize(1280, 800)
        self.ask("Emulation.setFocusEmulationEnabled", enabled=True)
        media = [
            {"name": "prefers-reduced-motion", "value": "reduce"},
            {"name": "forced-colors", "value": forced_colors},
        ]
        self.ask("Emulation.setEmulatedMedia", features=media)
        return self.session

    def turn_to(self, tab):
        """Sends all that follows to this tab."""
        self.session = tab

    def resize(self, width, height):
        window = {"width": width, "height": height, "deviceScaleFactor": 1, "mobile": False}
        self.ask("Emulation.setDeviceMetricsOverride", **window)

    def visit(self, address):
        self.set_out_for(address)
        self.wait_for_page()

    def set_out_for(self, address):
        self.evaluate("document.body.replaceChildren()")
        self.ask("Page.navigate", url=address)

    def wait_for_page(self):
        for _ in range(600):
            if self.evaluate(f"document.readyState == 'complete' && !!{element('.cell')}"):
                return
            time.sleep(0.05)
        sys.exit("The page didn't load.")

    def close_all_tabs(self):
        """Closes every tab since `open_afresh`, and drops what they saved."""
        self.session = {}
        self.ask("Target.disposeBrowserContext", **self.context)

    def close(self):
        self.process.stdin.close()
        self.process.wait()


class QuietFiles(http.server.SimpleHTTPRequestHandler):
    def log_message(self, *_):
        pass


@contextlib.contextmanager
def browser_and_site():
    """Starts a browser, and serves the built site. Gives the browser and the site's address."""
    files = functools.partial(QuietFiles, directory=os.environ["SITE"])
    server = http.server.ThreadingHTTPServer(("127.0.0.1", 0), files)
    threading.Thread(target=server.serve_forever, daemon=True).start()
    with tempfile.TemporaryDirectory(ignore_cleanup_errors=True) as profile:
        browser = Browser(profile)
        try:
            yield browser, f"http://127.0.0.1:{server.server_port}"
        finally:
            browser.close()
