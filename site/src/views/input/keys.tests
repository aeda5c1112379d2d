import test_tabs { css, open_tab }
import ../../helpers {
  drag, drag_and_hold, fence_lengths, fence_list, messages, point_at_cell, press_keys, reed_left,
  text_of, wait_for_desert,
}

with test_tabs

test "each arrow moves the cursor its own way, and it stops at the map's edge" {
  tab = open_tab("/")
  tab.focus(css(".fencing"))
  for (keys, place) in [
    ("right", "21 m east, 10 m south"),
    ("shift+left", "16 m east, 10 m south"),
    ("down", "16 m east, 11 m south"),
    ("shift+up shift+up", "16 m east, 1 m south"),
    ("shift+up", "16 m east, 0 m south"),
  ] {
    press_keys(tab, keys)
    expect tab.texts(css(".cursor")) == [place]
  }
}

test "a fence can be planted and removed by keyboard" {
  tab = open_tab("/")
  tab.focus(css(".fencing"))
  press_keys(tab, "enter shift+down down down enter")
  expect fence_lengths(tab) == ["7 m"]
  tab.press("delete")
  expect fence_lengths(tab) == []
}

test "a season is chosen and planned by keyboard" {
  set_time_limit(120s)
  tab = open_tab("/")
  tab.focus(css(".fencing"))
  press_keys(tab, "enter shift+down enter tab tab enter")
  wait_for_desert(tab)
  press_keys(tab, "shift+tab shift+tab enter down enter")
  expect fence_list(tab) == ["6 m, summer to winter"]
  tab.press("delete")
  expect fence_list(tab) == []
  press_keys(tab, "tab enter")
  expect fence_list(tab) == ["5 m, spring only"]
}

test "Escape drops the fence in hand" {
  tab = open_tab("/")
  drag_and_hold(tab, 10, 10, 10, 30)
  expect reed_left(tab) == "30 of 50 m"
  tab.press("escape")
  point_at_cell(tab, 10, 35)
  tab.pointer_up()
  expect fence_lengths(tab) == [] and reed_left(tab) == "50 of 50 m"
}

test "Delete removes the fence in hand, and not one that it's held over" {
  tab = open_tab("/")
  drag(tab, 10, 10, 10, 18)
  drag(tab, 20, 10, 20, 15)
  press_keys(tab, "up up enter shift+left shift+left delete")
  expect fence_lengths(tab) == ["8 m"]
}

test "whatever is in hand and wherever it's held, Delete removes that and no other" {
  tab = open_tab("/")
  drag(tab, 10, 10, 10, 18)
  drag(tab, 20, 10, 20, 15)

  // The hand takes one fence by its end, the other by its middle, or starts a new one.
  (x, y, kept) = each((10, 10, "5 m"), (20, 13, "8 m"), (40, 5, "8 m, 5 m"))
  (over_x, over_y) = each((10, 14), (20, 12), (30, 14))
  drag_and_hold(tab, x, y, over_x, over_y)
  tab.press("delete")
  tab.pointer_up()
  expect fence_lengths(tab).join(", ") == kept
}

test "Space and Backspace do as Enter and Delete do, and Tab lets go of the fence in hand" {
  tab = open_tab("/")
  tab.focus(css(".fencing"))
  press_keys(tab, "space shift+down space")
  expect fence_list(tab) == ["5 m, all year"]
  press_keys(tab, "space shift+down")
  expect reed_left(tab) == "40 of 50 m"
  tab.press("tab")
  expect text_of(tab, ".fence-length") == "5 m" and fence_list(tab) == ["5 m, all year"]
  expect reed_left(tab) == "45 of 50 m" and messages(tab) == []
  press_keys(tab, "shift+tab shift+up backspace")
  expect fence_list(tab) == []
}
