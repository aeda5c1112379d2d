import test_tabs { css, open_tab }
import ./helpers { color_of }

with test_tabs

test "the page opens on a city that's all under sand" {
  tab = open_tab("/")
  expect tab.texts(css("h2")) == ["The Last Inn"]
  expect tab.texts(css(".room-number")) == ["1", "2", "3", "4", "5", "6", "7", "8", "9", "10"]

  // The well house has a turquoise floor.
  floor = color_of(tab, "#ground", 47, 29)
  expect floor.b > 2 * floor.r and color_of(tab, "#dunes", 47, 29).a == 255
}
