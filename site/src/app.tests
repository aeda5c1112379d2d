import test_tabs { css, open_tab, wait }
import ./helpers { color_of, fence_list, heading, reed_left }

with test_tabs

test "the page opens on a city that's all under sand" {
  tab = open_tab("/")
  expect heading(tab) == "The Last Inn"
  expect tab.texts(css(".goals li")) == [
    "A room is discovered when its whole floor stays bare for 7 days in a row.",
    "The camp is lost if its sand gets 10 slabs deep on average.",
    "Find 3, 6 or 10 rooms for one, two or three stars.",
  ]
  expect tab.texts(css(".room-number")) == ["1", "2", "3", "4", "5", "6", "7", "8", "9", "10"]

  // The survey has the well house's west wall, with a gap for its door.
  expect color_of(tab, "#marks", 45, 29).a > 0 and color_of(tab, "#marks", 45, 30).a == 0

  // The well house has a turquoise floor.
  floor = color_of(tab, "#ground", 47, 29)
  expect floor.b > 2 * floor.r and color_of(tab, "#dunes", 47, 29).a == 255
}

test "README.md's first game plays as it says" {
  set_time_limit(120s)
  tab = open_tab("/")
  tab.set_frame_rate(4)
  tab.click("Ask the foreman")
  expect fence_list(tab) == ["16 m, all year"] and reed_left(tab) == "34 of 50 m"
  tab.click("Start the seasons")
  wait(25s)
  expect heading(tab) == "Day 360"
  expect tab.texts(css(".rooms .discovered > :not(.number)")).chunks(2).map(row => row.join(" "))
    == [
      "Camel stalls found on day 110",
      "Fodder store found on day 125",
      "Kitchen found on day 185",
      "Well house found on day 128",
    ]
  expect tab.is_visible("You found 4 rooms. Find 6 for the next star.")
}

test "random clicks and keys break nothing" {
  set_time_limit(240s)
  tab = open_tab("/")
  tab.set_frame_rate(2)
  tab.click("Ask the foreman")
  tab.run_random_steps(40)
  expect tab.count(css(".map")) == 1
}
