#!/usr/bin/env python3
"""Plays the largest dig on the built site, in Chromium.

A page test has no real worker, so only this shows that a season's desert and a whole year get
into one and back.
The worker's script is out of reach at first, so it also shows that the player can try again.
It reads back two styles as well, which a page test can't do.
"""
import functools
import http.server
import json
import os
import pathlib
import queue
import shutil
import signal
import subprocess
import sys
import tempfile
import threading

PLAYER = """
const texts = selector => [...document.querySelectorAll(selector)].map(node => node.textContent);

async function element(selector, label) {
  for (;;) {
    const found = [...document.querySelectorAll(selector)]
      .find(node => (node.ariaLabel ?? node.textContent).includes(label));
    if (found) return found;
    await new Promise(resolve => setTimeout(resolve, 10));
  }
}

const button = label => element("button", label);

(await button("The Temple of Two Winds")).click();
(await button("Ask the foreman")).click();
await button("Remove fence 1");
(await button("Start the seasons")).click();
await element("[data-kind=error]", "The winds couldn't be loaded.");
(await button("Winter")).click();
const retry = await button("Try again");
await fetch("/reconnect");
retry.click();
const eve = (await element(".so-far summary", "discovered")).textContent;

const started = performance.now();
(await button("Start the seasons")).click();
const skip = await button("Skip to the end");
const seconds = (performance.now() - started) / 1000;
skip.click();
await button("Replay");
const rooms = texts(".rooms .discovered small");

(await button("Plan of the city")).click();
const street = getComputedStyle(await element(".legend li", "Street"), "::before").backgroundColor;
(await button("Where the sand went")).click();
const backing = getComputedStyle(await element("#sand-map ~ .scale", "10 m")).backgroundColor;
const styles = { street, backing };
await fetch("/report", { method: "POST", body: JSON.stringify({ eve, rooms, seconds, styles }) });
"""

EXPECTED = [f"found on day {day}" for day in (287, 144, 339, 277)]

# The legend's street is the color that finds.tests reads from the plan.
STYLES = {"street": "rgb(120, 116, 140)", "backing": "rgba(251, 245, 230, 0.88)"}

site = pathlib.Path(os.environ["SITE"])
reports = queue.Queue()
reconnected = threading.Event()


class Handler(http.server.SimpleHTTPRequestHandler):
    def do_GET(self):
        if self.path == "/":
            page = (site / "index.html").read_text()
            self.reply("text/html", page + '<script type="module" src="/player.js"></script>')
        elif self.path == "/player.js":
            self.reply("text/javascript", PLAYER)
        elif self.path == "/reconnect":
            reconnected.set()
            self.reply("text/plain", "")
        elif "worker" in self.path and not reconnected.is_set():
            self.send_error(503)
        else:
            super().do_GET()

    def do_POST(self):
        report = json.loads(self.rfile.read(int(self.headers["Content-Length"])))
        self.reply("text/plain", "")
        reports.put(report)

    def reply(self, kind, text):
        self.send_response(200)
        self.send_header("Content-Type", f"{kind}; charset=utf-8")
        self.end_headers()
        self.wfile.write(text.encode())

    def log_message(self, *_):
        pass


def play(chromium):
    handler = functools.partial(Handler, directory=site)
    server = http.server.ThreadingHTTPServer(("127.0.0.1", 0), handler)
    threading.Thread(target=server.serve_forever, daemon=True).start()
    with tempfile.TemporaryDirectory(ignore_cleanup_errors=True) as profile:
        flags = ["--headless", f"--user-data-dir={profile}"]
        if os.geteuid() == 0:
            flags.append("--no-sandbox")  # Chromium won't start as root without it.
        browser = subprocess.Popen(
            [chromium, *flags, f"http://127.0.0.1:{server.server_port}/"],
            stdout=subprocess.DEVNULL,
            stderr=subprocess.DEVNULL,
            start_new_session=True,
        )
        try:
            return reports.get(timeout=120)
        except queue.Empty:
            if not reconnected.is_set():
                sys.exit("the page didn't say that the winds couldn't be loaded")
            sys.exit("the year didn't reach its end")
        finally:
            os.killpg(browser.pid, signal.SIGKILL)
            browser.wait()


chromium = os.environ.get("CHROME_PATH") or shutil.which("chromium")
if not chromium:
    pathlib.Path(os.environ["SKIP_FILE"]).write_text("Chromium wasn't found")
    sys.exit(0)

report = play(chromium)
print(f"the year took {report['seconds']:.2f} s")
if report["eve"] != "1 of 13 rooms discovered":
    sys.exit(f"expected one room before winter, but the page shows {report['eve']}")
if report["rooms"] != EXPECTED:
    sys.exit(f"expected {EXPECTED}, but the page shows {report['rooms']}")
if report["styles"] != STYLES:
    sys.exit(f"expected {STYLES}, but the page has {report['styles']}")
