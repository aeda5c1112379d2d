import test_tabs { BrowserTab, css, open_tab, wait }
import ../helpers { fence_list, plan_season, plant_three, reed_left, run_to, saved_text }

with test_tabs

test "a double click on Remove takes down one fence, as one step of Undo" {
  tab = open_tab("/")
  plant_three(tab)
  tab.double_click("Remove fence 1, of 10 m")
  expect fence_list(tab) == ["12 m, all year", "14 m, all year"]
  expect reed_left(tab) == "24 of 50 m"
  tab.click("Undo")
  expect fence_list(tab) == ["10 m, all year", "12 m, all year", "14 m, all year"]
}

test "a later click removes the next fence, and so does each press of Enter" {
  tab = open_tab("/")
  plant_three(tab)
  tab.click("Remove fence 1, of 10 m")
  wait(1s)
  tab.click("Remove fence 1, of 12 m")
  expect fence_list(tab) == ["14 m, all year"]

  for _ in 0..2 { tab.click("Undo") }
  tab.press_in("Remove fence 1, of 10 m", "enter")
  tab.press("enter")
  expect fence_list(tab) == ["14 m, all year"]
}

// Presses the button once and then twice, and leaves the plan as it was.
fn expect_double_click_to_count_once(tab: BrowserTab, button: Str) {
  before = saved_text(tab)
  tab.click(button)
  once = saved_text(tab)
  tab.press("ctrl+z")
  tab.double_click(button)
  expect once != before and saved_text(tab) == once
  expect tab.is_visible("Start the seasons")
  tab.press("ctrl+z")
  expect saved_text(tab) == before
}

test "a double click on any button that changes the list does just what one click does" {
  set_time_limit(240s)
  tab = open_tab("/")
  tab.click("Ask the foreman")
  run_to(tab, 360)
  tab.click("Change the fences")
  tab.click("Clear")
  plant_three(tab)
  plan_season(tab, "Summer")
  tab.click("Remove fence 2, of 12 m")
  plan_season(tab, "Spring")

  // The list has one column or two, and the page may be scrolled to its foot.
  (width, height) = each((1280, 800), (390, 800), (800, 390))
  tab.resize(width, height)
  expect_double_click_to_count_once(tab, "Keep up fence 2, of 12 m")
  for rows in reverse 1..=3 {
    expect_double_click_to_count_once(tab, "Put those fences back")
    for row in 1..=rows {
      expect_double_click_to_count_once(tab, css(".fences li:nth-child({row}) .icon"))
    }

    tab.click(css(".fences li:first-child .icon"))
  }

  for button in ["Ask the foreman", "Put those fences back"] {
    expect_double_click_to_count_once(tab, button)
  }
}
