#!/usr/bin/env python3
"""Pinches the map on a phone, and plants a fence while zoomed in. A page test has no lasting zoom."""
import json

from chromium import expect, open_tab


def zoom(tab):
    return tab.evaluate("visualViewport.scale")


def pinch(tab, gap_before, gap_after):
    x, y = tab.middle(".map")
    tab.land(1, (x - gap_before / 2, y))
    tab.land(2, (x + gap_before / 2, y))
    tab.slide({1: (x - gap_after / 2, y), 2: (x + gap_after / 2, y)})
    tab.lift(1, 2)


def saved_fences(tab):
    saved = json.loads(tab.evaluate("localStorage.expedition") or "{}")
    fences = saved.get("digs", {}).get("inn", {}).get("fences", [])
    return [tuple((fence[end]["x"], fence[end]["y"]) for end in ("from", "to")) for fence in fences]


with open_tab(390, 800, is_phone=True) as tab:
    pinch(tab, 40, 160)
    expect("the fences after a pinch", saved_fences(tab), [])
    expect("that the page has zoomed in", zoom(tab) > 1, True)
    expect("the messages", tab.texts("[data-kind]"), [])
    expect("the cart", tab.texts(".reed-left"), ["50 of 50 m"])
    expect("Undo to be disabled", tab.texts("[aria-label=Undo]:enabled"), [])

    tab.swipe(tab.cell(44, 20), tab.cell(44, 32))
    expect("the fences after a drag", saved_fences(tab), [((44, 20), (44, 32))])

    pinch(tab, 200, 20)
    expect("the zoom", zoom(tab), 1)
    expect("the fences after zooming out", saved_fences(tab), [((44, 20), (44, 32))])
    expect("the list", tab.texts(".fences .meters"), ["12 m"])
