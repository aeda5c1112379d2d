// Undo and Redo. What another tab does to them is in tabs.tests.
import test_tabs { open_tab }
import ./helpers {
  choose_dig, color_of, drag, drag_and_hold, fence_lengths, fence_list, is_fence_drawn, plan_season,
  plant_three, reed_left, run_to, season_shown, text_of,
}

with test_tabs

test "Undo and Redo step through the changes, including Clear" {
  tab = open_tab("/")
  tab.click("Ask the foreman")
  drag(tab, 5, 5, 9, 5)
  tab.click("Clear")
  tab.click("Undo")
  expect fence_lengths(tab) == ["16 m", "4 m"]
  tab.click("Undo")
  expect fence_lengths(tab) == ["16 m"]
  tab.click("Redo")
  expect fence_lengths(tab) == ["16 m", "4 m"]
}

test "Undo drops the fence in hand, since it may be the one that's undone" {
  tab = open_tab("/")
  drag(tab, 10, 10, 10, 15)
  drag_and_hold(tab, 10, 15, 10, 30)
  expect reed_left(tab) == "30 of 50 m"
  tab.press("ctrl+z")
  tab.pointer_up()
  expect fence_lengths(tab) == [] and reed_left(tab) == "50 of 50 m"
}

test "a fence that's planted again is a new one, and Undo and Redo show their change's season" {
  set_time_limit(240s)
  tab = open_tab("/")
  plan_season(tab, "Summer")
  tab.click("Ask the foreman")
  expect season_shown(tab) == "Planning spring; Evening of day 0"
  plan_season(tab, "Summer")
  tab.click("Remove fence 1, of 16 m")
  expect fence_list(tab) == [] and reed_left(tab) == "50 of 50 m"
  expect tab.is_disabled("Clear") and not tab.is_visible("Ask the foreman")
  plan_season(tab, "Spring")
  expect fence_list(tab) == ["16 m, spring only"]

  run_to(tab, 90)
  expect is_fence_drawn(tab, 24, 14)
  tab.type("Day", "91")
  expect color_of(tab, "#marks", 24, 14).a == 0
  tab.click("Skip to the end")
  expect text_of(tab, ".room-number.discovered") == "2; 3; 5; 9; 10"

  tab.click("Change the fences")
  plan_season(tab, "Summer")
  drag(tab, 24, 14, 24, 30)
  run_to(tab, 360)
  expect text_of(tab, ".room-number.discovered") == "2; 3; 4; 5; 8; 9"

  tab.click("Change the fences")
  plan_season(tab, "Winter")
  for (button, season, fences) in [
    ("Undo", "summer", ""),
    ("Undo", "summer", "16 m, all year"),
    ("Undo", "spring", ""),
    ("Redo", "spring", "16 m, all year"),
    ("Redo", "summer", ""),
    ("Redo", "summer", "16 m, summer to winter"),
  ] {
    tab.click(button)
    expect tab.is_visible("Planning {season}") and fence_list(tab).join("") == fences
  }
}

// Only the panel beside the map ignores a second click.
test "a double click on Undo takes back two steps, and opening another dig empties Undo" {
  set_time_limit(120s)
  tab = open_tab("/")
  plant_three(tab)
  tab.double_click("Undo")
  expect fence_lengths(tab) == ["10 m"] and tab.is_enabled("Undo") and tab.is_enabled("Redo")
  choose_dig(tab, "Potters' Cross")
  choose_dig(tab, "The Last Inn")
  expect fence_lengths(tab) == ["10 m"] and tab.is_disabled("Undo") and tab.is_disabled("Redo")
}
