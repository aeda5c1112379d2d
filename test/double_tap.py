#!/usr/bin/env python3
"""Double taps Remove on a phone, which has to count once. A page test has no double tap."""
import time

from chromium import expect, open_tab


def double_tap(tab, point):
    """Each touch says when it was made, so that a slow machine can't part the taps."""
    start = time.time()
    for step, change in enumerate(["touchStart", "touchEnd"] * 2):
        tab.touch(change, {1: point}, timestamp=start + 0.06 * step)
        time.sleep(0.06)
    tab.settle()


with open_tab(390, 800, is_phone=True) as tab:
    for column, last_row in [(10, 15), (30, 17), (50, 19)]:
        tab.swipe(tab.cell(column, 5), tab.cell(column, last_row))
    double_tap(tab, tab.middle(".fences button"))
    expect("the list after a double tap", tab.texts(".fences .meters"), ["12 m", "14 m"])
    expect("the cart", tab.texts(".reed-left"), ["24 of 50 m"])
    tab.press("Undo")
    expect("the list after Undo", tab.texts(".fences .meters"), ["10 m", "12 m", "14 m"])
