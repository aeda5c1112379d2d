import test_tabs { css, open_tab }
import ./helpers {
  color_of, drag, drag_and_hold, drag_finger, fence_lengths, is_fence_drawn, land_finger,
  open_touch_screen, plan_season, point_at_cell, press_keys, reed_left, slide_finger,
}

with test_tabs

test "a drag plants a fence where it was drawn, and takes reed from the cart" {
  tab = open_tab("/")
  drag(tab, 10, 10, 16, 18)
  expect fence_lengths(tab) == ["10 m"] and reed_left(tab) == "40 of 50 m"
  expect is_fence_drawn(tab, 13, 14) and color_of(tab, "#marks", 10, 18).a == 0

  drag(tab, 13, 14, 13, 34)
  expect fence_lengths(tab) == ["10 m"]
  expect is_fence_drawn(tab, 13, 34) and color_of(tab, "#marks", 13, 14).a == 0
}

test "a fence stops when the cart is empty, and removing it gives the reed back" {
  tab = open_tab("/")
  drag(tab, 5, 5, 90, 5)
  expect fence_lengths(tab) == ["50 m"] and reed_left(tab) == "0 of 50 m"
  drag(tab, 5, 20, 15, 20)
  expect tab.is_visible("The cart is out of reed. Shorten or remove a fence first.")
  tab.click("Remove fence 1, of 50 m")
  expect fence_lengths(tab) == [] and reed_left(tab) == "50 of 50 m"
}

test "a click, or a fence through the camp, is refused with a reason" {
  tab = open_tab("/")
  drag(tab, 5, 5, 5, 5)
  expect tab.is_visible("Drag out a fence at least 2 m long.")
  drag(tab, 20, 48, 40, 48)
  expect tab.is_visible("A fence can't run through the camp.")
  expect fence_lengths(tab) == [] and tab.is_disabled("Undo")
}

test "Escape drops the fence in hand" {
  tab = open_tab("/")
  drag_and_hold(tab, 10, 10, 10, 30)
  expect reed_left(tab) == "30 of 50 m"
  tab.press("escape")
  point_at_cell(tab, 10, 35)
  tab.pointer_up()
  expect fence_lengths(tab) == [] and reed_left(tab) == "50 of 50 m"
}

test "a fence can be planted and removed by keyboard" {
  tab = open_tab("/")
  tab.focus(css(".fencing"))
  press_keys(tab, "enter shift+down down down enter")
  expect fence_lengths(tab) == ["7 m"]
  tab.press("delete")
  expect fence_lengths(tab) == []
}

test "a finger plants a fence, and picks one up from a little way off" {
  tab = open_touch_screen(1280, 800)
  drag_finger(tab, 10, 10, 10, 22)
  expect fence_lengths(tab) == ["12 m"]

  drag_finger(tab, 13, 23, 10, 30)
  expect fence_lengths(tab) == ["20 m"]
}

test "Undo and Redo step through the changes, including Clear" {
  tab = open_tab("/")
  tab.click("Ask the foreman")
  drag(tab, 5, 5, 9, 5)
  tab.click("Clear")
  tab.click("Undo")
  expect fence_lengths(tab) == ["16 m", "4 m"]
  tab.click("Undo")
  expect fence_lengths(tab) == ["16 m"]
  tab.click("Redo")
  expect fence_lengths(tab) == ["16 m", "4 m"]
}

test "a fence's lee is shown for the season that's picked" {
  tab = open_tab("/")
  drag(tab, 10, 10, 20, 20)
  expect color_of(tab, "#marks", 22, 18).a > 0 and color_of(tab, "#marks", 12, 18).a == 0

  // It would be buried by autumn, so it goes up then instead.
  tab.click("Clear")
  plan_season(tab, "Autumn")
  drag(tab, 10, 10, 20, 20)
  expect color_of(tab, "#marks", 22, 18).a == 0 and color_of(tab, "#marks", 12, 18).a > 0
  expect tab.attribute(css(".breeze"), "style") is some(style) and style.contains("90deg")
}

test "a touch that the browser cancels plants nothing" {
  tab = open_touch_screen(1280, 800)
  land_finger(tab, 10, 10)
  slide_finger(tab, 10, 22)
  expect reed_left(tab) == "38 of 50 m" and fence_lengths(tab) == []
  tab.cancel_touch()
  expect reed_left(tab) == "50 of 50 m" and fence_lengths(tab) == []
}

test "each arrow moves the cursor its own way, and it stops at the map's edge" {
  tab = open_tab("/")
  tab.focus(css(".fencing"))
  for (keys, place) in [
    ("right", "21 m east, 10 m south"),
    ("shift+left", "16 m east, 10 m south"),
    ("down", "16 m east, 11 m south"),
    ("shift+up shift+up", "16 m east, 1 m south"),
    ("shift+up", "16 m east, 0 m south"),
  ] {
    press_keys(tab, keys)
    expect tab.texts(css(".cursor")) == [place]
  }
}

test "Undo drops the fence in hand, since it may be the one that's undone" {
  tab = open_tab("/")
  drag(tab, 10, 10, 10, 15)
  drag_and_hold(tab, 10, 15, 10, 30)
  expect reed_left(tab) == "30 of 50 m"
  tab.press("ctrl+z")
  tab.pointer_up()
  expect fence_lengths(tab) == [] and reed_left(tab) == "50 of 50 m"
}

test "a right click picks nothing up" {
  tab = open_tab("/")
  tab.right_click(css(".fencing"))
  expect not tab.is_visible("Drag out a fence at least 2 m long.")
  tab.click(css(".fencing"))
  expect tab.is_visible("Drag out a fence at least 2 m long.")
}

test "Delete removes the fence in hand, and not one that it's held over" {
  tab = open_tab("/")
  drag(tab, 10, 10, 10, 18)
  drag(tab, 20, 10, 20, 15)
  press_keys(tab, "up up enter shift+left shift+left delete")
  expect fence_lengths(tab) == ["8 m"]
}

test "whatever is in hand and wherever it's held, Delete removes that and no other" {
  tab = open_tab("/")
  drag(tab, 10, 10, 10, 18)
  drag(tab, 20, 10, 20, 15)

  // The hand takes one fence by its end, the other by its middle, or starts a new one.
  (x, y, kept) = each((10, 10, "5 m"), (20, 13, "8 m"), (40, 5, "8 m, 5 m"))
  (over_x, over_y) = each((10, 14), (20, 12), (30, 14))
  drag_and_hold(tab, x, y, over_x, over_y)
  tab.press("delete")
  tab.pointer_up()
  expect fence_lengths(tab).join(", ") == kept
}

test "the last two meters of reed can be planted on a slant" {
  tab = open_tab("/")
  drag(tab, 5, 5, 53, 5)
  drag(tab, 10, 20, 20, 25)
  expect fence_lengths(tab) == ["48 m", "2 m"]
}
