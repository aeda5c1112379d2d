import test_tabs { TestColor, css, open_tab }
import ../../helpers {
  color_of, drag, drag_and_hold, fence_lengths, fence_list, is_fence_drawn, messages, point_at_cell,
  reed_left,
}

with test_tabs

test "a drag plants a fence where it was drawn, and takes reed from the cart" {
  tab = open_tab("/")
  drag(tab, 10, 10, 16, 18)
  expect fence_lengths(tab) == ["10 m"] and reed_left(tab) == "40 of 50 m"
  expect is_fence_drawn(tab, 13, 14) and color_of(tab, "#marks", 10, 18).a == 0

  drag(tab, 13, 14, 13, 34)
  expect fence_lengths(tab) == ["10 m"]
  expect is_fence_drawn(tab, 13, 34) and color_of(tab, "#marks", 13, 14).a == 0
}

test "a click, or a fence through the camp, is refused with a reason" {
  tab = open_tab("/")
  drag(tab, 5, 5, 5, 5)
  expect tab.is_visible("Drag out a fence at least 2 m long.")
  drag(tab, 20, 48, 40, 48)
  expect tab.is_visible("A fence can't run through the camp.")
  expect fence_lengths(tab) == [] and tab.is_disabled("Undo")
}

test "a right click picks nothing up" {
  tab = open_tab("/")
  tab.right_click(css(".fencing"))
  expect not tab.is_visible("Drag out a fence at least 2 m long.")
  tab.click(css(".fencing"))
  expect tab.is_visible("Drag out a fence at least 2 m long.")
}

test "the fence in hand is red while it crosses the camp, and can be drawn back" {
  tab = open_tab("/")
  drag_and_hold(tab, 20, 48, 40, 48)
  expect color_of(tab, "#marks", 22, 48) == TestColor { r: 0xc2, g: 0x2f, b: 0x22, a: 255 }
  expect reed_left(tab) == "30 of 50 m"
  point_at_cell(tab, 26, 48)
  expect color_of(tab, "#marks", 22, 48) == TestColor { r: 0x3d, g: 0x2a, b: 0x14, a: 255 }
  tab.pointer_up()
  expect fence_list(tab) == ["6 m, all year"] and messages(tab) == []
}
