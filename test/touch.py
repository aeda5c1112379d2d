#!/usr/bin/env python3
"""Pinches and double taps the built site on a phone. A page test has no lasting zoom, and no double tap."""
import json
import time

from chromium import expect, open_tab


def zoom(tab):
    return tab.evaluate("visualViewport.scale")


def pinch(tab, gap_before, gap_after):
    x, y = tab.middle(".map")
    tab.land(1, (x - gap_before / 2, y))
    tab.land(2, (x + gap_before / 2, y))
    tab.slide({1: (x - gap_after / 2, y), 2: (x + gap_after / 2, y)})
    tab.lift(1, 2)


def double_tap(tab, point):
    """Each touch says when it was made, so that a slow machine can't part the taps."""
    start = time.time()
    for step, change in enumerate(["touchStart", "touchEnd"] * 2):
        tab.touch(change, {1: point}, timestamp=start + 0.06 * step)
        time.sleep(0.06)
    tab.settle()


def saved_fences(tab):
    saved = json.loads(tab.evaluate("localStorage.expedition") or "{}")
    fences = saved.get("digs", {}).get("inn", {}).get("fences", [])
    return [tuple((fence[end]["x"], fence[end]["y"]) for end in ("from", "to")) for fence in fences]


with open_tab(390, 800, is_phone=True) as tab:
    pinch(tab, 40, 160)
    expect("the fences after a pinch", saved_fences(tab), [])
    expect("that the page has zoomed in", zoom(tab) > 1, True)
    expect("the messages", tab.texts("[data-kind]"), [])
    expect("the cart", tab.texts(".reed-left"), ["50 of 50 m"])
    expect("Undo to be disabled", tab.texts("[aria-label=Undo]:enabled"), [])

    tab.swipe(tab.cell(44, 20), tab.cell(44, 32))
    expect("the fences after a drag", saved_fences(tab), [((44, 20), (44, 32))])

    pinch(tab, 200, 20)
    expect("the zoom", zoom(tab), 1)
    expect("the fences after zooming out", saved_fences(tab), [((44, 20), (44, 32))])
    expect("the list", tab.texts(".fences .meters"), ["12 m"])

with open_tab(390, 800, is_phone=True) as tab:
    for column, last_row in [(10, 15), (30, 17), (50, 19)]:
        tab.swipe(tab.cell(column, 5), tab.cell(column, last_row))
    double_tap(tab, tab.middle(".fences button"))
    expect("the list after a double tap", tab.texts(".fences .meters"), ["12 m", "14 m"])
    expect("the cart", tab.texts(".reed-left"), ["24 of 50 m"])
    tab.press("Undo")
    expect("the list after Undo", tab.texts(".fences .meters"), ["10 m", "12 m", "14 m"])
