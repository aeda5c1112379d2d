import test_tabs { css, open_tab }
import ./helpers { color_of, drag, drag_and_hold, fence_lengths, plan_season, reed_left }

with test_tabs

test "a fence stops when the cart is empty, and removing it gives the reed back" {
  tab = open_tab("/")
  drag(tab, 5, 5, 90, 5)
  expect fence_lengths(tab) == ["50 m"] and reed_left(tab) == "0 of 50 m"
  drag(tab, 5, 20, 15, 20)
  expect tab.is_visible("The cart is out of reed. Shorten or remove a fence first.")
  tab.click("Remove fence 1, of 50 m")
  expect fence_lengths(tab) == [] and reed_left(tab) == "50 of 50 m"
}

test "Undo and Redo step through the changes, including Clear" {
  tab = open_tab("/")
  tab.click("Ask the foreman")
  drag(tab, 5, 5, 9, 5)
  tab.click("Clear")
  tab.click("Undo")
  expect fence_lengths(tab) == ["16 m", "4 m"]
  tab.click("Undo")
  expect fence_lengths(tab) == ["16 m"]
  tab.click("Redo")
  expect fence_lengths(tab) == ["16 m", "4 m"]
}

test "a fence's lee is shown for the season that's picked" {
  tab = open_tab("/")
  drag(tab, 10, 10, 20, 20)
  expect color_of(tab, "#marks", 22, 18).a > 0 and color_of(tab, "#marks", 12, 18).a == 0

  // It would be buried by autumn, so it goes up then instead.
  tab.click("Clear")
  plan_season(tab, "Autumn")
  drag(tab, 10, 10, 20, 20)
  expect color_of(tab, "#marks", 22, 18).a == 0 and color_of(tab, "#marks", 12, 18).a > 0
  expect tab.attribute(css(".breeze"), "style") is some(style) and style.contains("90deg")
}

test "Undo drops the fence in hand, since it may be the one that's undone" {
  tab = open_tab("/")
  drag(tab, 10, 10, 10, 15)
  drag_and_hold(tab, 10, 15, 10, 30)
  expect reed_left(tab) == "30 of 50 m"
  tab.press("ctrl+z")
  tab.pointer_up()
  expect fence_lengths(tab) == [] and reed_left(tab) == "50 of 50 m"
}

test "the last two meters of reed can be planted on a slant" {
  tab = open_tab("/")
  drag(tab, 5, 5, 53, 5)
  drag(tab, 10, 20, 20, 25)
  expect fence_lengths(tab) == ["48 m", "2 m"]
}
