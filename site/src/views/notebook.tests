import test_tabs { BrowserTab, css, open_tab, wait }
import ../helpers {
  drag, fence_list, is_in_view, plan_season, plant_three, reed_left, run_to, saved_text,
}

with test_tabs

test "a double click on Remove takes down one fence, as one step of Undo" {
  tab = open_tab("/")
  plant_three(tab)
  tab.double_click("Remove fence 1, of 10 m")
  expect fence_list(tab) == ["12 m, all year", "14 m, all year"]
  expect reed_left(tab) == "24 of 50 m"
  tab.click("Undo")
  expect fence_list(tab) == ["10 m, all year", "12 m, all year", "14 m, all year"]
}

test "a later click removes the next fence, and so does each press of Enter" {
  tab = open_tab("/")
  plant_three(tab)
  tab.click("Remove fence 1, of 10 m")
  wait(1s)
  tab.click("Remove fence 1, of 12 m")
  expect fence_list(tab) == ["14 m, all year"]

  for _ in 0..2 { tab.click("Undo") }
  tab.press_in("Remove fence 1, of 10 m", "enter")
  tab.press("enter")
  expect fence_list(tab) == ["14 m, all year"]
}

// Presses the button once and then twice, and leaves the plan as it was.
fn expect_double_click_to_count_once(tab: BrowserTab, button: Str) {
  before = saved_text(tab)
  tab.click(button)
  once = saved_text(tab)
  tab.press("ctrl+z")
  tab.double_click(button)
  expect once != before and saved_text(tab) == once
  expect tab.is_visible("Start the seasons")
  tab.press("ctrl+z")
  expect saved_text(tab) == before
}

test "a double click on any button that changes the list does just what one click does" {
  set_time_limit(240s)
  tab = open_tab("/")
  tab.click("Ask the foreman")
  run_to(tab, 360)
  tab.click("Change the fences")
  tab.click("Clear")
  plant_three(tab)
  plan_season(tab, "Summer")
  tab.click("Remove fence 2, of 12 m")
  plan_season(tab, "Spring")

  // The list has one column or two, and the page may be scrolled to its foot.
  (width, height) = each((1280, 800), (390, 800), (800, 390))
  tab.resize(width, height)
  expect_double_click_to_count_once(tab, "Keep up fence 2, of 12 m")
  for rows in reverse 1..=3 {
    expect_double_click_to_count_once(tab, "Put those fences back")
    for row in 1..=rows {
      expect_double_click_to_count_once(tab, css(".fences li:nth-child({row}) .icon"))
    }

    tab.click(css(".fences li:first-child .icon"))
  }

  for button in ["Ask the foreman", "Put those fences back"] {
    expect_double_click_to_count_once(tab, button)
  }
}

// Each row of the list then has Keep up and Remove.
fn plan_eight_fences(tab: BrowserTab) {
  for x in 6..=48 by 6 { drag(tab, x, 3, x, 8) }
  plan_season(tab, "Autumn")
  tab.click("Clear")
  plan_season(tab, "Summer")
}

fn is_focus_in_clear_view(tab: BrowserTab, width: Int, height: Int) -> Bool {
  box = tab.bounding_box(css(":focus"))
  is_in_view(box, width, height) and not box.overlaps(tab.bounding_box(css("#start")))
}

test "Tab and Shift+Tab keep each of the list's buttons in view, and clear of Start the seasons" {
  set_time_limit(240s)
  tab = open_tab("/")
  plan_eight_fences(tab)
  (width, height) = each((1366, 650), (390, 664))
  tab.resize(width, height)
  tab.focus("How to play")
  for _ in 0..12 {
    if not tab.is_focused("Keep up fence 1, of 5 m") { tab.press("tab") }
  }

  for key in ["tab", "shift+tab"] {
    for _ in 0..15 {
      expect is_focus_in_clear_view(tab, width, height)
      tab.press(key)
    }

    last = if key == "tab" { "Remove fence 8, of 5 m" } else { "Keep up fence 1, of 5 m" }
    expect tab.is_focused(last) and is_focus_in_clear_view(tab, width, height)
  }
}

// Presses the key for as long as it leads to another of the panel's controls, and counts them.
fn walk_panel(tab: BrowserTab, key: Str, width: Int, height: Int) -> Int {
  var visited = 0
  loop {
    tab.press(key)
    if tab.count(css(".notebook :focus:not(#start)")) == 0 { return visited }
    expect is_focus_in_clear_view(tab, width, height)
    visited += 1
  }
}

test "on any screen, each control in the panel is in clear view when it takes the focus" {
  set_time_limit(240s)
  tab = open_tab("/")
  plan_eight_fences(tab)
  for (width, height) in [(320, 180), (360, 640), (667, 375), (768, 700), (932, 430), (1920, 720)] {
    tab.resize(width, height)
    tab.focus("Winter: Steady north-west wind")

    // Those are the list's buttons, and the rooms found so far.
    for key in ["tab", "shift+tab"] { expect walk_panel(tab, key, width, height) == 17 }
  }
}

test "Undo and Redo never push the focus behind Start the seasons" {
  set_time_limit(240s)
  tab = open_tab("/")
  plan_eight_fences(tab)
  tab.click("Remove fence 8, of 5 m")
  tab.resize(1366, 650)
  for row in 1..=7 {
    // Summer has a gauge and the rooms above the list, which spring hasn't.
    plan_season(tab, "Spring")
    tab.press_in("Keep up fence {row}, of 5 m", "tab")
    tab.press(if row % 2 == 1 { "ctrl+z" } else { "ctrl+shift+z" })
    expect tab.is_visible("Planning summer") and tab.is_focused("Remove fence {row}, of 5 m")
    expect not tab.bounding_box(css(":focus")).overlaps(tab.bounding_box(css("#start")))
  }
}
