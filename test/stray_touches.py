#!/usr/bin/env python3
"""Tries each way of touching the map, and checks that only one finger's drag on it changes the plan."""
import itertools

from chromium import expect, open_tab

# These are cells, and the foreman's fence runs from (24, 14) to (24, 30).
ON_MAP = {"the sand": (34, 6), "a fence": (24, 22)}
OFF_MAP = {"the margin beside the map": (-2, 30), "the heading": (30, -40)}


def spread(tab):
    (x1, y1), (x2, y2) = tab.fingers[1], tab.fingers[2]
    tab.slide({2: (x2 + (x2 - x1) * 0.7, y2 + (y2 - y1) * 0.7)})
    tab.lift(1, 2)


def nudge(tab, finger):
    x, y = tab.fingers[finger]
    tab.slide({finger: (x + 10, y - 30)})


def go_on_with_first(tab):
    tab.lift(2)
    nudge(tab, 1)
    tab.lift(1)


def go_on_with_third(tab):
    tab.lift(1)
    tab.land(3, tab.cell(40, 40))
    tab.lift(2)
    nudge(tab, 3)
    tab.lift(3)


def plan(tab):
    return tab.evaluate("localStorage.expedition"), tab.texts(".reed-left, .fences li, [data-kind]")


def put_page_back(tab):
    tab.send("Emulation.setPageScaleFactor", pageScaleFactor=1)
    tab.evaluate("scrollTo(0, 0)")
    tab.settle()


with open_tab(390, 800, is_phone=True) as tab:
    tab.press("Ask the foreman")
    before = plan(tab)

    # A second finger that's off the map counts only if it pinches.
    seconds = [((60, 30), ending) for ending in (spread, go_on_with_first, go_on_with_third)]
    seconds.append(((50, 75), spread))
    for first, has_slid, (second, ending) in itertools.product(ON_MAP | OFF_MAP, (False, True), seconds):
        what = f"from {first}, {'after sliding, ' if has_slid else ''}with {second}, then {ending.__name__}"
        tab.land(1, tab.cell(*(ON_MAP | OFF_MAP)[first]))
        if has_slid:
            nudge(tab, 1)
        tab.land(2, tab.cell(*second))
        ending(tab)
        expect(f"the plan {what}", plan(tab), before)
        expect(f"a zoom {what}", tab.evaluate("visualViewport.scale > 1"), ending is spread)
        put_page_back(tab)

    for place, cell in OFF_MAP.items():
        x, y = tab.cell(*cell)
        tab.swipe((x, y), (x, y - 40))
        expect(f"the plan after a swipe on {place}", plan(tab), before)
        expect(f"a scroll after a swipe on {place}", tab.evaluate("scrollY > 0"), True)
        put_page_back(tab)

    tab.swipe(tab.cell(60, 40), tab.cell(60, 20))
    expect("the fences after a drag", tab.texts(".fences .meters"), ["16 m", "20 m"])
    expect("the scroll after a drag", tab.evaluate("scrollY"), 0)
