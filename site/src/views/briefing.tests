import test_tabs { BrowserTab, css, open_tab }
import ../helpers { drag, is_in_view, plan_season }

with test_tabs

// Each row of the list then has Keep up and Remove.
fn plan_eight_fences(tab: BrowserTab) {
  for x in 6..=48 by 6 { drag(tab, x, 3, x, 8) }
  plan_season(tab, "Autumn")
  tab.click("Clear")
  plan_season(tab, "Summer")
}

fn is_focus_in_clear_view(tab: BrowserTab, width: Int, height: Int) -> Bool {
  box = tab.bounding_box(css(":focus"))
  is_in_view(box, width, height) and not box.overlaps(tab.bounding_box(css("#start")))
}

test "Tab and Shift+Tab keep each of the list's buttons in view, and clear of Start the seasons" {
  set_time_limit(240s)
  tab = open_tab("/")
  plan_eight_fences(tab)
  (width, height) = each((1366, 650), (390, 664))
  tab.resize(width, height)
  tab.focus("How to play")
  for _ in 0..12 {
    if not tab.is_focused("Keep up fence 1, of 5 m") { tab.press("tab") }
  }

  for key in ["tab", "shift+tab"] {
    for _ in 0..15 {
      expect is_focus_in_clear_view(tab, width, height)
      tab.press(key)
    }

    last = if key == "tab" { "Remove fence 8, of 5 m" } else { "Keep up fence 1, of 5 m" }
    expect tab.is_focused(last) and is_focus_in_clear_view(tab, width, height)
  }
}

// Presses the key for as long as it leads to another of the panel's controls, and counts them.
fn walk_panel(tab: BrowserTab, key: Str, width: Int, height: Int) -> Int {
  var visited = 0
  loop {
    tab.press(key)
    if tab.count(css(".notebook :focus:not(#start)")) == 0 { return visited }
    expect is_focus_in_clear_view(tab, width, height)
    visited += 1
  }
}

test "on any screen, each control in the panel is in clear view when it takes the focus" {
  set_time_limit(240s)
  tab = open_tab("/")
  plan_eight_fences(tab)
  for (width, height) in [(320, 180), (360, 640), (667, 375), (768, 700), (932, 430), (1920, 720)] {
    tab.resize(width, height)
    tab.focus("Winter: Steady north-west wind")

    // Those are the list's buttons, and the rooms found so far.
    for key in ["tab", "shift+tab"] { expect walk_panel(tab, key, width, height) == 17 }
  }
}

test "Undo and Redo never push the focus behind Start the seasons" {
  set_time_limit(240s)
  tab = open_tab("/")
  plan_eight_fences(tab)
  tab.click("Remove fence 8, of 5 m")
  tab.resize(1366, 650)
  for row in 1..=7 {
    // Summer has a gauge and the rooms above the list, which spring hasn't.
    plan_season(tab, "Spring")
    tab.press_in("Keep up fence {row}, of 5 m", "tab")
    tab.press(if row % 2 == 1 { "ctrl+z" } else { "ctrl+shift+z" })
    expect tab.is_visible("Planning summer") and tab.is_focused("Remove fence {row}, of 5 m")
    expect not tab.bounding_box(css(":focus")).overlaps(tab.bounding_box(css("#start")))
  }
}
