#!/usr/bin/env python3
"""Plays the largest dig on the built site.

A page test has no real worker, so only this shows that a season's desert and a whole year get
into one and back.
The worker's script is out of reach at first, so it also shows that the player can try again.
"""
import threading
import time

from chromium import Handler, expect, open_tab

reconnected = threading.Event()


class LateWorker(Handler):
    def do_GET(self):
        if "worker" in self.path and not reconnected.is_set():
            self.send_error(503)
        else:
            super().do_GET()


with open_tab(1280, 800, handler=LateWorker) as tab:
    tab.press("The Temple of Two Winds")
    tab.press("Ask the foreman")
    tab.wait_for(".fences li")
    tab.press("Start the seasons")
    tab.wait_for("[data-kind=error]")
    message = tab.texts("[data-kind=error]")[0]
    expect(f"the cause in {message!r}", "The winds couldn't be loaded." in message, True)

    tab.press("Winter")
    tab.wait_for(".trouble")
    reconnected.set()
    tab.press("Try again")
    tab.wait_for(".so-far")
    expect("the rooms before winter", tab.texts(".so-far summary"), ["1 of 13 rooms discovered"])

    started = time.monotonic()
    tab.press("Start the seasons")
    tab.press("Skip to the end")
    print(f"the year took {time.monotonic() - started:.2f} s")
    found = [f"found on day {day}" for day in (287, 144, 339, 277)]
    expect("the year's rooms", tab.texts(".rooms .discovered small"), found)
    expect("the button at the year's end", tab.texts(".play"), ["Replay"])
