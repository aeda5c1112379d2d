import test_tabs { css, open_tab }
import ./helpers { color_of, heading }

with test_tabs

test "the page opens on a city that's all under sand" {
  tab = open_tab("/")
  expect heading(tab) == "The Last Inn"
  expect tab.texts(css(".goals li")) == [
    "A room is discovered when its whole floor stays bare for 7 days in a row.",
    "The camp is lost if its sand gets 10 slabs deep on average.",
    "Find 3, 6 or 10 rooms for one, two or three stars.",
  ]
  expect tab.texts(css(".room-number")) == ["1", "2", "3", "4", "5", "6", "7", "8", "9", "10"]

  // The survey has the well house's west wall, with a gap for its door.
  expect color_of(tab, "#marks", 45, 29).a > 0 and color_of(tab, "#marks", 45, 30).a == 0

  // The well house has a turquoise floor.
  floor = color_of(tab, "#ground", 47, 29)
  expect floor.b > 2 * floor.r and color_of(tab, "#dunes", 47, 29).a == 255
}

test "random clicks and keys break nothing" {
  set_time_limit(240s)
  tab = open_tab("/")
  tab.set_frame_rate(2)
  tab.click("Ask the foreman")
  tab.run_random_steps(40)
  expect tab.count(css(".map")) == 1
}
