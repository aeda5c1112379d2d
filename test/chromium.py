"""Drives the built site in Chromium through DevTools, for what a page test can't do."""
import contextlib
import functools
import http.server
import itertools
import json
import os
import pathlib
import shutil
import signal
import subprocess
import sys
import tempfile
import threading
import time


class Tab:
    def __init__(self, commands, replies):
        self.commands, self.replies = commands, replies
        self.ids = itertools.count(1)
        self.fingers = {}
        self.session = None
        target = self.send("Target.createTarget", url="about:blank")["targetId"]
        self.session = self.send("Target.attachToTarget", targetId=target, flatten=True)["sessionId"]

    def send(self, method, **params):
        command = {"id": next(self.ids), "method": method, "params": params}
        if self.session and not method.startswith("Browser."):
            command["sessionId"] = self.session
        self.commands.write(json.dumps(command).encode() + b"\0")
        reply = next(reply for reply in self.replies if reply.get("id") == command["id"])
        if "error" in reply:
            sys.exit(f"{method} failed: {reply['error']}")
        return reply["result"]

    def evaluate(self, script):
        reply = self.send("Runtime.evaluate", expression=script, returnByValue=True, awaitPromise=True)
        if "exceptionDetails" in reply:
            sys.exit(f"{script} failed: {reply['result']['description']}")
        return reply["result"].get("value")

    def settle(self):
        self.evaluate("new Promise(done => requestAnimationFrame(() => requestAnimationFrame(done)))")

    def texts(self, selector):
        return self.evaluate(f"[...document.querySelectorAll({selector!r})].map(it => it.textContent)")

    def wait_for(self, selector):
        expect_soon(f"{selector} to appear", lambda: self.texts(selector))
        self.settle()

    def box(self, selector):
        """An element's left, top, width and height, from the corner of the part that's zoomed to."""
        return self.evaluate(f"""(({{ x, y, width, height }}) =>
            [x - visualViewport.offsetLeft, y - visualViewport.offsetTop, width, height]
        )(document.querySelector({selector!r}).getBoundingClientRect())""")

    def middle(self, selector):
        x, y, width, height = self.box(selector)
        return x + width / 2, y + height / 2

    def cell(self, column, row):
        x, y, width, height = self.box(".map")
        return x + (column + 0.5) * width / 96, y + (row + 0.5) * height / 60

    def press(self, label):
        """Presses the button whose name has these words, without moving the pointer or the page."""
        button = f"""[...document.querySelectorAll("button")]
            .find(it => (it.ariaLabel ?? it.textContent).includes({label!r}))"""
        expect_soon(f"a button for {label}", lambda: self.evaluate(f"{button} !== undefined"))
        self.evaluate(f"{button}.click()")
        self.settle()

    def pause_on(self, day):
        """Waits for the year, and moves its slider to this day."""
        self.wait_for("[aria-label=Day]")
        self.evaluate(f"""(slider => {{
            slider.value = {day};
            slider.dispatchEvent(new Event("input", {{ bubbles: true }}));
        }})(document.querySelector("[aria-label=Day]"))""")
        self.settle()

    def touch(self, change, fingers, **details):
        points = [{"id": finger, "x": x, "y": y} for finger, (x, y) in fingers.items()]
        self.send("Input.dispatchTouchEvent", type=change, touchPoints=points, **details)

    def land(self, finger, point):
        self.fingers[finger] = point
        self.touch("touchStart", self.fingers)

    def slide(self, goals):
        """Slides these fingers, together, each to its own point."""
        for steps_left in range(8, 0, -1):
            for finger, (to_x, to_y) in goals.items():
                x, y = self.fingers[finger]
                self.fingers[finger] = x + (to_x - x) / steps_left, y + (to_y - y) / steps_left
            self.touch("touchMove", self.fingers)
        time.sleep(0.1)  # Fingers that have come to rest don't leave the page coasting.

    def lift(self, *fingers):
        self.touch("touchEnd", {finger: self.fingers.pop(finger) for finger in fingers})
        self.settle()

    def swipe(self, start, end):
        self.land(1, start)
        self.slide({1: end})
        self.lift(1)


def expect(what, found, wanted):
    if found != wanted:
        sys.exit(f"{what}: expected {wanted}, but found {found}")


def expect_soon(what, condition):
    deadline = time.monotonic() + 30
    while not condition():
        if time.monotonic() > deadline:
            sys.exit(f"expected {what}")
        time.sleep(0.05)


class Handler(http.server.SimpleHTTPRequestHandler):
    """Serves the built site."""

    def log_message(self, *_):
        pass


def messages_from(pipe):
    pending = b""
    while chunk := pipe.read(1 << 16):
        *whole, pending = (pending + chunk).split(b"\0")
        yield from map(json.loads, whole)


@contextlib.contextmanager
def open_tab(width, height, is_phone=False, handler=Handler):
    """Opens the site in a browser of its own, which has nothing saved."""
    chromium = os.environ.get("CHROME_PATH") or shutil.which("chromium")
    if not chromium:
        pathlib.Path(os.environ["SKIP_FILE"]).write_text("Chromium wasn't found")
        sys.exit(0)

    serve_site = functools.partial(handler, directory=os.environ["SITE"])
    server = http.server.ThreadingHTTPServer(("127.0.0.1", 0), serve_site)
    threading.Thread(target=server.serve_forever, daemon=True).start()
    with tempfile.TemporaryDirectory(ignore_cleanup_errors=True) as profile:
        flags = ["--headless", "--remote-debugging-pipe", f"--user-data-dir={profile}"]
        if os.geteuid() == 0:
            flags.append("--no-sandbox")  # Chromium won't start as root without it.

        # DevTools reads its commands from descriptor 3, and replies on 4.
        browser = subprocess.Popen(
            ["sh", "-c", 'exec "$@" 3<&0 4>&1 >/dev/null 2>&1', "sh", chromium, *flags],
            stdin=subprocess.PIPE,
            stdout=subprocess.PIPE,
            bufsize=0,
            start_new_session=True,
        )
        try:
            tab = Tab(browser.stdin, messages_from(browser.stdout))
            screen = {"width": width, "height": height, "deviceScaleFactor": 1, "mobile": is_phone}
            tab.send("Emulation.setDeviceMetricsOverride", **screen)
            tab.send("Emulation.setTouchEmulationEnabled", enabled=is_phone, maxTouchPoints=5)
            tab.send("Page.navigate", url=f"http://127.0.0.1:{server.server_port}/")
            tab.wait_for(".fencing")
            yield tab
        finally:
            os.killpg(browser.pid, signal.SIGKILL)
            browser.wait()
            server.shutdown()
