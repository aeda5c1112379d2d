import test_tabs { BrowserTab, css, open_blank_tab, open_tab }
import ./helpers { plan_season, color_of, drag, pixel_of, point_at_cell }

with test_tabs

fn fence_list(tab: BrowserTab) -> List<Text> { tab.texts(css(".fences .meters")) }
fn cart(tab: BrowserTab) -> Text { tab.texts(css(".reed-left")).join("") }

test "a drag plants a fence where it was drawn, and takes reed from the cart" {
  tab = open_tab("/")
  drag(tab, 10, 10, 16, 18)
  expect fence_list(tab) == ["10 m"] and cart(tab) == "40 of 50 m"
  expect color_of(tab, "#marks", 13, 14).a == 255 and color_of(tab, "#marks", 10, 18).a == 0

  drag(tab, 13, 14, 13, 34)
  expect fence_list(tab) == ["10 m"]
  expect color_of(tab, "#marks", 13, 34).a == 255 and color_of(tab, "#marks", 13, 14).a == 0
}

test "a fence stops when the cart is empty, and removing it gives the reed back" {
  tab = open_tab("/")
  drag(tab, 5, 5, 90, 5)
  expect fence_list(tab) == ["50 m"] and cart(tab) == "0 of 50 m"
  drag(tab, 5, 20, 15, 20)
  expect tab.is_visible("The cart is out of reed. Shorten or remove a fence first.")
  tab.click("Remove fence 1, of 50 m")
  expect fence_list(tab) == [] and cart(tab) == "50 of 50 m"
}

test "a click, or a fence through the camp, is refused with a reason" {
  tab = open_tab("/")
  drag(tab, 5, 5, 5, 5)
  expect tab.is_visible("Drag out a fence at least 2 m long.")
  drag(tab, 20, 48, 40, 48)
  expect tab.is_visible("A fence can't run through the camp.")
  expect fence_list(tab) == [] and tab.is_disabled("Undo")
}

test "Escape drops the fence in hand" {
  tab = open_tab("/")
  point_at_cell(tab, 10, 10)
  tab.pointer_down()
  point_at_cell(tab, 10, 30)
  expect cart(tab) == "30 of 50 m"
  tab.press("escape")
  point_at_cell(tab, 10, 35)
  tab.pointer_up()
  expect fence_list(tab) == [] and cart(tab) == "50 of 50 m"
}

test "a fence can be planted and removed by keyboard" {
  tab = open_tab("/")
  tab.focus(css(".fencing"))
  for key in ["enter", "shift+down", "down", "down", "enter"] { tab.press(key) }
  expect fence_list(tab) == ["7 m"]
  tab.press("delete")
  expect fence_list(tab) == []
}

test "a finger plants a fence, and picks one up from a little way off" {
  tab = open_blank_tab()
  tab.add_touch_screen()
  tab.visit("/")
  (from, to) = (pixel_of(tab, 10, 10), pixel_of(tab, 10, 22))
  tab.finger_down(css(".map"), from.0, from.1)
  tab.finger_move(css(".map"), to.0, to.1)
  tab.finger_up()
  expect fence_list(tab) == ["12 m"]

  (near_end, farther) = (pixel_of(tab, 13, 23), pixel_of(tab, 10, 30))
  tab.finger_down(css(".map"), near_end.0, near_end.1)
  tab.finger_move(css(".map"), farther.0, farther.1)
  tab.finger_up()
  expect fence_list(tab) == ["20 m"]
}

test "Undo and Redo step through the changes, including Clear" {
  tab = open_tab("/")
  tab.click("Ask the foreman")
  drag(tab, 5, 5, 9, 5)
  tab.click("Clear")
  tab.click("Undo")
  expect fence_list(tab) == ["16 m", "4 m"]
  tab.click("Undo")
  expect fence_list(tab) == ["16 m"]
  tab.click("Redo")
  expect fence_list(tab) == ["16 m", "4 m"]
}

test "a fence's lee is shown for the season that's picked" {
  tab = open_tab("/")
  drag(tab, 10, 10, 20, 20)
  expect color_of(tab, "#marks", 22, 18).a > 0 and color_of(tab, "#marks", 12, 18).a == 0

  // It would be buried by autumn, so it goes up then instead.
  tab.click("Clear")
  plan_season(tab, "Autumn")
  drag(tab, 10, 10, 20, 20)
  expect color_of(tab, "#marks", 22, 18).a == 0 and color_of(tab, "#marks", 12, 18).a > 0
  expect tab.attribute(css(".breeze"), "style") is some(style) and style.contains("90deg")
}

test "a touch that the browser cancels plants nothing" {
  tab = open_blank_tab()
  tab.add_touch_screen()
  tab.visit("/")
  (from, to) = (pixel_of(tab, 10, 10), pixel_of(tab, 10, 22))
  tab.finger_down(css(".map"), from.0, from.1)
  tab.finger_move(css(".map"), to.0, to.1)
  expect cart(tab) == "38 of 50 m" and fence_list(tab) == []
  tab.cancel_touch()
  expect cart(tab) == "50 of 50 m" and fence_list(tab) == []
}

test "each arrow moves the cursor its own way, and it stops at the map's edge" {
  tab = open_tab("/")
  tab.focus(css(".fencing"))
  for (keys, place) in [
    ("right", "21 m east, 10 m south"),
    ("shift+left", "16 m east, 10 m south"),
    ("down", "16 m east, 11 m south"),
    ("shift+up shift+up", "16 m east, 1 m south"),
    ("shift+up", "16 m east, 0 m south"),
  ] {
    for key in keys.words() { tab.press(key) }
    expect tab.texts(css(".cursor")) == [place]
  }
}

test "Undo drops the fence in hand, since it may be the one that's undone" {
  tab = open_tab("/")
  drag(tab, 10, 10, 10, 15)
  point_at_cell(tab, 10, 15)
  tab.pointer_down()
  point_at_cell(tab, 10, 30)
  expect cart(tab) == "30 of 50 m"
  tab.press("ctrl+z")
  tab.pointer_up()
  expect fence_list(tab) == [] and cart(tab) == "50 of 50 m"
}

test "a right click picks nothing up" {
  tab = open_tab("/")
  tab.right_click(css(".fencing"))
  expect not tab.is_visible("Drag out a fence at least 2 m long.")
  tab.click(css(".fencing"))
  expect tab.is_visible("Drag out a fence at least 2 m long.")
}

test "Delete removes the fence in hand, and not one that it's held over" {
  tab = open_tab("/")
  drag(tab, 10, 10, 10, 18)
  drag(tab, 20, 10, 20, 15)
  for key in ["up", "up", "enter", "shift+left", "shift+left", "delete"] { tab.press(key) }
  expect fence_list(tab) == ["8 m"]
}

test "whatever is in hand and wherever it's held, Delete removes that and no other" {
  tab = open_tab("/")
  drag(tab, 10, 10, 10, 18)
  drag(tab, 20, 10, 20, 15)

  // The hand takes one fence by its end, the other by its middle, or starts a new one.
  (x, y, kept) = each((10, 10, "5 m"), (20, 13, "8 m"), (40, 5, "8 m, 5 m"))
  point_at_cell(tab, x, y)
  tab.pointer_down()
  (over_x, over_y) = each((10, 14), (20, 12), (30, 14))
  point_at_cell(tab, over_x, over_y)
  tab.press("delete")
  tab.pointer_up()
  expect fence_list(tab).join(", ") == kept
}

test "the last two meters of reed can be planted on a slant" {
  tab = open_tab("/")
  drag(tab, 5, 5, 53, 5)
  drag(tab, 10, 20, 20, 25)
  expect fence_list(tab) == ["48 m", "2 m"]
}
