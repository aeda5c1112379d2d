import test_tabs { open_tab, role, wait }
import ./helpers { drag, fence_lengths, heading, press_keys }

with test_tabs

test "the guide opens by its button or its key, and closes" {
  tab = open_tab("/")
  tab.click("How to play")
  expect tab.is_visible("How to dig with no shovel")
  expect tab.is_visible("Planning season by season")
  expect tab.has_text(role(:dialog), "press Keep up")
  tab.click("Close")
  expect not tab.is_visible("How to dig with no shovel")
  tab.press("?")
  expect tab.count(role(:dialog)) == 1
  tab.press("escape")
  expect tab.count(role(:dialog)) == 0
}

test "each key that the guide lists does its job, and none changes the fences once the year is on" {
  set_time_limit(120s)
  tab = open_tab("/")
  drag(tab, 10, 10, 10, 15)
  tab.press("ctrl+z")
  expect fence_lengths(tab) == []
  tab.press("ctrl+shift+z")
  tab.press("s")
  tab.press("ctrl+z")
  wait(20ms)
  press_keys(tab, "p , . . . , ctrl+z")
  expect heading(tab) == "Day 2"
  tab.press("p")
  expect tab.is_visible("Pause")
  tab.click("Change the fences")
  expect fence_lengths(tab) == ["5 m"]
}
