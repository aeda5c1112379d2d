import test_tabs { BrowserTab, css, open_tab, wait }
import ../helpers { drag, fence_list }

with test_tabs

fn plant_three(tab: BrowserTab) {
  for (x, y) in [(10, 15), (30, 17), (50, 19)] { drag(tab, x, 5, x, y) }
}

test "a double click on Remove takes down one fence, as one step of Undo" {
  tab = open_tab("/")
  plant_three(tab)
  tab.double_click("Remove fence 1, of 10 m")
  expect fence_list(tab) == ["12 m, all year", "14 m, all year"]
  expect tab.texts(css(".reed-left")) == ["24 of 50 m"]
  tab.click("Undo")
  expect fence_list(tab) == ["10 m, all year", "12 m, all year", "14 m, all year"]
}

test "a later click removes the next fence, and so does each press of Enter" {
  tab = open_tab("/")
  plant_three(tab)
  tab.click("Remove fence 1, of 10 m")
  wait(1s)
  tab.click("Remove fence 1, of 12 m")
  expect fence_list(tab) == ["14 m, all year"]

  for _ in 0..2 { tab.click("Undo") }
  tab.press_in("Remove fence 1, of 10 m", "enter")
  tab.press("enter")
  expect fence_list(tab) == ["14 m, all year"]
}
