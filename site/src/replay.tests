import test_tabs { BrowserTab, css, open_tab, wait }
import ./helpers {
  color_of, drag, fence_lengths, heading, is_fence_drawn, plan_season, press_keys, reed_left,
  run_to, season_shown, text_of,
}

with test_tabs

fn slider_day(tab: BrowserTab) -> Int {
  tab.value("Day").to_int() else panic("the slider has a day")
}

test "the time-lapse plays at its pace, pauses, stops at the end and replays" {
  set_time_limit(120s)
  tab = open_tab("/")
  tab.set_frame_rate(5)
  run_to(tab, 100)
  tab.click("Play")
  wait(2s)
  tab.click("Pause")
  paused_at = slider_day(tab)
  expect 125 <= paused_at <= 130
  wait(1s)
  expect heading(tab) == "Day {paused_at}"

  tab.type("Pace", "fast")
  tab.click("Play")
  wait(5s)
  expect heading(tab) == "Day 360"
  tab.click("Replay")
  expect heading(tab) == "Day 0" and tab.is_visible("Pause")
}

test "the map shows the day that's chosen, and going back keeps the fences" {
  set_time_limit(120s)
  tab = open_tab("/")
  drag(tab, 22, 16, 22, 38)
  run_to(tab, 170)
  expect color_of(tab, "#dunes", 47, 29).a == 0
  expect tab.texts(css(".seasons [aria-pressed=true] b")) == ["Summer"]
  tab.click("Spring: Strong west wind")
  expect heading(tab) == "Day 1" and color_of(tab, "#dunes", 47, 29).a == 255

  tab.type("Day", "170")
  tab.click("Change the fences")
  expect fence_lengths(tab) == ["22 m"] and color_of(tab, "#dunes", 47, 29).a == 255
}

test "fences can't be planted once the seasons have started" {
  set_time_limit(120s)
  tab = open_tab("/")
  run_to(tab, 10)
  drag(tab, 22, 16, 22, 38)
  tab.click("Change the fences")
  expect tab.count(css(".fences li")) == 0
}

test "the slider can't go past the day when the camp was buried" {
  set_time_limit(120s)
  tab = open_tab("/")
  drag(tab, 24, 14, 24, 46)
  run_to(tab, 350)
  expect heading(tab) == "Day 282"
  tab.type("Day", "340")
  expect slider_day(tab) == 282
}

// The year is worked out from the fences as they were, so a change wouldn't be in it.
test "nothing can change the fences while the wind is rising" {
  set_time_limit(240s)
  tab = open_tab("/")
  drag(tab, 10, 10, 10, 15)
  live_controls = css(".fencing, :is(.toolbar, .fences) button:not([inert] *)")
  expect tab.count(live_controls) == 5
  tab.click("Start the seasons")
  expect tab.is_visible("The wind is rising…") and tab.count(live_controls) == 0
}

test "a fence that's still in hand when the seasons start is dropped" {
  set_time_limit(240s)
  tab = open_tab("/")
  tab.focus(css(".fencing"))
  press_keys(tab, "enter shift+down")
  expect reed_left(tab) == "45 of 50 m"
  tab.press("s")
  expect reed_left(tab) == "50 of 50 m"
}

test "while the wind is rising, the season stays on show, without its shelter or its labels" {
  set_time_limit(240s)
  tab = open_tab("/")
  drag(tab, 24, 14, 24, 30)
  plan_season(tab, "Autumn")
  expect count_dots(tab) > 0 and text_of(tab, ".fence-length") == "16 m"
  tab.click("Start the seasons")
  expect tab.is_visible("The wind is rising…")
  expect season_shown(tab) == "Planning autumn; Evening of day 180"
  expect tab.is_visible("3 of 10 rooms discovered") and is_fence_drawn(tab, 24, 14)
  expect count_dots(tab) == 0 and text_of(tab, ".fence-length") == ""
}

// Counts the shelter's dots just south of the fence's end, where nothing else is drawn.
fn count_dots(tab: BrowserTab) -> Int {
  [33, 34, 35, 36].count(y => color_of(tab, "#marks", 24, y).a > 0)
}
