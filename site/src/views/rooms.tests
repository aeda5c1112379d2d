import test_tabs { BrowserTab, css, open_tab }
import ../helpers { run_to }

with test_tabs

fn room_row(tab: BrowserTab, number: Int) -> List<Text> {
  tab.texts(css(".rooms li:nth-child({number}) > *"))
}

// With the foreman's fence, rooms 2 to 5 are found on days 110, 125, 185 and 128.
test "a room counts down its bare days, and is only named once it's discovered" {
  set_time_limit(120s)
  tab = open_tab("/")
  tab.click("Ask the foreman")
  run_to(tab, 0)
  expect room_row(tab, 2) == ["2", "Unknown room", "buried"]
  tab.type("Day", "102")
  expect room_row(tab, 2) == ["2", "Unknown room", "glimpsed"]
  tab.type("Day", "109")
  expect room_row(tab, 2) == ["2", "Unknown room", "bare for 6 of 7 days"]
  expect tab.is_visible("0 of 10 rooms discovered") and tab.texts(css(".news")) == []
  tab.type("Day", "110")
  expect room_row(tab, 2) == ["2", "Camel stalls", "found on day 110"]
  expect tab.is_visible("1 of 10 rooms discovered") and tab.texts(css(".news")) == ["Camel stalls"]
  expect tab.count(css(".verdict")) == 0

  tab.click("Skip to the end")
  expect tab.texts(css(".room-number.discovered")) == ["2", "3", "4", "5"]
  expect tab.is_visible("You found 4 rooms. Find 6 for the next star.")
  expect tab.attribute(css(".verdict .stars"), "aria-label") == "1 of 3 stars"
}
