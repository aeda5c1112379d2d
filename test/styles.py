#!/usr/bin/env python3
"""Reads back the colors that the style sheet gives the built site, which a page test can't do."""
from chromium import expect, open_tab


def rgb(code):
    return f"rgb({code >> 16}, {code >> 8 & 255}, {code & 255})"


def styles(tab, selector, name, part=""):
    return tab.evaluate(f"""[...document.querySelectorAll({selector!r})]
        .map(it => getComputedStyle(it, {part!r}).getPropertyValue({name!r}))""")


def swatches(tab, selector):
    return styles(tab, selector, "background-color", "::before")


def color_on_plan(tab, column, row):
    return tab.evaluate(f"""(plan => {{
        const [x, y] = [{column + 0.5} * plan.width / 96, {row + 0.5} * plan.height / 60];
        return `rgb(${{plan.getContext("2d").getImageData(x, y, 1, 1).data.slice(0, 3).join(", ")}})`;
    }})(document.querySelector("#site-plan"))""")


# Each entry of the plan's legend, with a cell that's of that kind on day 180.
LEGEND = {
    "Never bare": (5, 5),
    "Open ground": (53, 15),
    "Wall": (46, 17),
    "Street": (53, 25),
    "Floor glimpsed": (61, 21),
    "Room discovered": (46, 21),
}

# ledger.tests reads these from the dots. Sand that's over the border has none.
DOTS = [rgb(0xC98A1B), rgb(0xD6402B), rgb(0x2A64B8), "rgba(0, 0, 0, 0)"]

with open_tab(1280, 800) as tab:
    tab.press("Ask the foreman")
    tab.press("Start the seasons")
    tab.pause_on(180)
    tab.press("Plan of the city")
    expect("the legend", tab.texts(".legend li"), list(LEGEND))
    on_plan = [color_on_plan(tab, *cell) for cell in LEGEND.values()]
    expect("the legend's swatches", swatches(tab, ".legend li"), on_plan)

    tab.press("Where the sand went")
    expect("the ledger's swatches", swatches(tab, ".whereabouts div"), DOTS)
    expect("the scale's backing", styles(tab, ".scale", "background-color"), ["rgba(251, 245, 230, 0.88)"])

# This fence buries the camp on day 128.
with open_tab(1280, 800, is_phone=True) as tab:
    tab.swipe(tab.cell(34, 38), tab.cell(34, 58))
    tab.press("Start the seasons")
    for day, is_red in [(0, False), (128, True)]:
        tab.pause_on(day)
        figure = styles(tab, ".camp-depth", "color")
        expect(f"a red figure for the camp on day {day}", figure == [rgb(0xF0705A)], is_red)
