import test_tabs { open_tab }
import ../helpers { drag, fence_lengths, fence_list, reed_left }

with test_tabs

test "a fence stops when the cart is empty, and removing it gives the reed back" {
  tab = open_tab("/")
  drag(tab, 5, 5, 90, 5)
  expect fence_lengths(tab) == ["50 m"] and reed_left(tab) == "0 of 50 m"
  drag(tab, 5, 20, 15, 20)
  expect tab.is_visible("The cart is out of reed. Shorten or remove a fence first.")
  tab.click("Remove fence 1, of 50 m")
  expect fence_lengths(tab) == [] and reed_left(tab) == "50 of 50 m"
}

test "the last two meters of reed can be planted on a slant" {
  tab = open_tab("/")
  drag(tab, 5, 5, 53, 5)
  drag(tab, 10, 20, 20, 25)
  expect fence_lengths(tab) == ["48 m", "2 m"]
}

test "with a meter left, a new fence is out of reed, but one that's cut down is too short" {
  tab = open_tab("/")
  drag(tab, 5, 5, 54, 5)
  expect reed_left(tab) == "1 of 50 m"
  drag(tab, 5, 20, 15, 20)
  expect tab.is_visible("The cart is out of reed. Shorten or remove a fence first.")
  expect not tab.is_visible("Drag out a fence at least 2 m long.")
  drag(tab, 54, 5, 6, 5)
  expect tab.is_visible("Drag out a fence at least 2 m long.")
  expect fence_list(tab) == ["49 m, all year"]
}
