#!/usr/bin/env python3
"""Restarts Chromium's graphics process under the built site, and compares what the page then shows."""
from chromium import expect, expect_soon, open_tab


def plant(tab):
    # The wisps of sand would otherwise make every picture different.
    still = {"name": "prefers-reduced-motion", "value": "reduce"}
    tab.send("Emulation.setEmulatedMedia", features=[still])
    tab.press("Ask the foreman")


def picture_of_map(tab):
    x, y, width, height = tab.box(".map")
    clip = {"x": x, "y": y, "width": width, "height": height, "scale": 1}
    return tab.send("Page.captureScreenshot", clip=clip)["data"]


def reset_graphics(tab):
    """Returns once the canvases have been lost, so that a picture can't be one from before."""
    tab.evaluate("""window.is_lost = false;
        addEventListener("contextlost", () => is_lost = true, { capture: true, once: true })""")
    tab.send("Browser.crashGpuProcess")
    expect_soon("the canvases to be lost", lambda: tab.evaluate("is_lost"))


def expect_map_to_come_back(tab, what, leave=lambda: None, go_back=lambda: None):
    """The page may leave this map before the reset, and go back to it while the graphics are away."""
    before = picture_of_map(tab)
    leave()
    reset_graphics(tab)
    go_back()
    expect_soon(f"the map of {what} to come back", lambda: picture_of_map(tab) == before)


def play_from(tab, day):
    tab.pause_on(day)
    tab.press("Play")


LENSES = ["Time-lapse", "Plan of the city", "Where the sand went"]

for place, lens in enumerate(LENSES):
    with open_tab(1280, 800) as tab:
        plant(tab)
        tab.press("Start the seasons")
        tab.pause_on(187)
        tab.press(lens)
        expect_map_to_come_back(tab, f"day 187 in {lens}")
        expect_map_to_come_back(tab, f"day 187 in {lens}, after a second reset,")
        expect_map_to_come_back(tab, lens, lambda: tab.press(LENSES[place - 1]), lambda: tab.press(lens))
        tab.pause_on(360)
        expect_map_to_come_back(tab, f"the year's end in {lens}", lambda: play_from(tab, 335))

with open_tab(1280, 800) as tab:
    plant(tab)
    expect_map_to_come_back(tab, "spring")
    tab.press("Autumn")
    tab.wait_for(".so-far")
    expect_map_to_come_back(tab, "autumn")
    expect_map_to_come_back(tab, "autumn", lambda: tab.press("Summer"), lambda: tab.press("Autumn"))
    expect(
        "the figures",
        tab.texts(".eve, .so-far summary, .camp-depth, .reed-left"),
        ["Evening of day 180", "3 of 10 rooms discovered", "2.1 of 10 slabs", "34 of 50 m"],
    )
