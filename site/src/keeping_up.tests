// The "Keep up" button, which makes a fence that comes down early stand to the year's end.
import test_tabs { BrowserTab, TestColor, css, open_tab }
import ./helpers {
  camp_depth, color_of, drag, fence_list, plan_season, plant_and_remove, press_keys, press_season,
  reed_by_season, rooms_found, run_to, saved_text, season_shown, wait_for_desert, waiting_notice,
}

with test_tabs

fn keep_up_buttons(tab: BrowserTab) -> Int { tab.count(css(".fences button", text: "Keep up")) }

test "a fence that's kept up gives the year of one that never came down" {
  set_time_limit(120s)
  tab = open_tab("/")
  tab.click("Ask the foreman")
  expect keep_up_buttons(tab) == 0
  plan_season(tab, "Summer")
  tab.click("Remove fence 1, of 16 m")
  plan_season(tab, "Spring")
  expect fence_list(tab) == ["16 m, spring only"] and keep_up_buttons(tab) == 1
  tab.click("Keep up fence 1, of 16 m")
  expect fence_list(tab) == ["16 m, all year"] and keep_up_buttons(tab) == 0
  expect tab.is_visible("Planning spring")
  run_to(tab, 360)
  expect rooms_found(tab)
    == ["2 found on day 110", "3 found on day 125", "4 found on day 185", "5 found on day 128"]
}

test "keeping a fence up leaves the season's map as it is, and changes the later ones" {
  set_time_limit(240s)
  tab = open_tab("/")
  plant_and_remove(tab, 24, 14, 36, "Spring", "Autumn")
  plan_season(tab, "Winter")
  expect camp_depth(tab) == "6.7 of 10 slabs"
  run_to(tab, 360)
  expect tab.is_visible("The camp is buried") and tab.is_visible("Day 314")

  tab.click("Change the fences")
  plan_season(tab, "Summer")
  before = map_colors(tab)
  always(() => not tab.is_visible(waiting_notice), () => tab.click("Keep up fence 1, of 22 m"))
  expect season_shown(tab) == "Planning summer; Evening of day 90" and map_colors(tab) == before
  plan_season(tab, "Winter")
  expect camp_depth(tab) == "6.8 of 10 slabs"
  run_to(tab, 360)
  expect tab.is_visible("The camp is buried") and tab.is_visible("Day 326")
}

fn map_colors(tab: BrowserTab) -> List<TestColor> {
  [20, 24, 30, 47].flat_map(x => ["#dunes", "#marks"].map(canvas => color_of(tab, canvas, x, 29)))
}

test "a fence is kept up by keyboard, and keeps its first season" {
  set_time_limit(240s)
  tab = open_tab("/")
  plant_and_remove(tab, 24, 14, 30, "Summer", "Autumn")
  plan_season(tab, "Winter")
  expect camp_depth(tab) == "2.1 of 10 slabs"
  plan_season(tab, "Summer")

  // Tab passes autumn, winter and the rooms found so far.
  press_keys(tab, "tab tab tab tab")
  expect tab.is_focused("Keep up fence 1, of 16 m")
  tab.press("enter")
  expect fence_list(tab) == ["16 m, summer to winter"] and tab.is_focused(css(".fences"))
  plan_season(tab, "Spring")
  expect fence_list(tab) == []
  plan_season(tab, "Winter")
  expect camp_depth(tab) == "3.2 of 10 slabs"
  run_to(tab, 360)
  expect rooms_found(tab) == ["5 found on day 336", "8 found on day 306"]
}

test "keeping a fence up is one step of Undo, and is saved and shared" {
  set_time_limit(240s)
  (tab, other) = (open_tab("/"), open_tab("/"))
  plant_and_remove(tab, 10, 5, 26, "Spring", "Autumn")
  plan_season(tab, "Summer")
  tab.click("Keep up fence 1, of 21 m")
  expect fence_list(other) == ["21 m, all year"]
  plan_season(tab, "Winter")
  tab.click("Undo")
  expect tab.is_visible("Planning summer") and fence_list(tab) == ["21 m, spring and summer"]
  expect keep_up_buttons(tab) == 1 and keep_up_buttons(other) == 1
  tab.click("Redo")
  expect tab.is_visible("Planning summer") and fence_list(tab) == ["21 m, all year"]
  tab.reload()
  expect fence_list(tab) == ["21 m, all year"] and fence_list(open_tab("/")) == ["21 m, all year"]
}

test "a fence that was moved can be kept up too, beside the one that took its place" {
  set_time_limit(240s)
  tab = open_tab("/")
  drag(tab, 10, 5, 10, 25)
  plan_season(tab, "Autumn")
  drag(tab, 10, 15, 14, 15)
  plan_season(tab, "Spring")

  // The list's first fence is the plan's second.
  tab.click("Keep up fence 1, of 20 m")
  plan_season(tab, "Autumn")
  expect fence_list(tab) == ["20 m, autumn and winter", "20 m, all year"]
  run_to(tab, 360)
  expect rooms_found(tab)
    == ["1 found on day 130", "5 found on day 313", "7 found on day 287", "8 found on day 358"]
}

test "no fence can be kept up while the desert is on its way, or after the camp is buried" {
  set_time_limit(240s)
  tab = open_tab("/")
  plan_season(tab, "Autumn")
  drag(tab, 40, 5, 70, 5)
  plan_season(tab, "Winter")
  tab.click("Remove fence 1, of 30 m")
  plan_season(tab, "Spring")
  drag(tab, 34, 38, 34, 58)
  press_season(tab, "Autumn")
  expect tab.is_disabled("Keep up fence 1, of 30 m") and tab.is_visible(waiting_notice)
  wait_for_desert(tab)
  expect season_shown(tab) == "Planning autumn; Evening of day 128"
  expect fence_list(tab) == ["30 m, autumn only", "20 m, all year"]
  expect tab.is_disabled("Keep up fence 1, of 30 m")
}

test "a fence that a later season hasn't the reed for stays as it is, and the page says why" {
  set_time_limit(240s)
  tab = open_tab("/")
  plan_season(tab, "Winter")
  drag(tab, 40, 5, 70, 5)
  plant_and_remove(tab, 10, 5, 26, "Spring", "Summer")
  plan_season(tab, "Spring")
  saved = saved_text(tab)
  tab.press_in("Keep up fence 1, of 21 m", "enter")
  expect tab.is_visible(
    "That fence needs 21 m of reed, and winter has only 20 m left. Shorten or remove a fence there first."
  )
  expect fence_list(tab) == ["21 m, spring only"] and saved_text(tab) == saved
  expect tab.is_focused("Keep up fence 1, of 21 m")

  // It wasn't a step, so Undo takes back the removal.
  tab.click("Undo")
  expect fence_list(tab) == ["21 m, spring to autumn"]
  plan_season(tab, "Winter")
  drag(tab, 70, 5, 69, 5)
  plan_season(tab, "Spring")
  tab.click("Keep up fence 1, of 21 m")
  expect reed_by_season(tab) == [29, 29, 29, 0]
}

test "a second press where Keep up was doesn't remove the fence" {
  set_time_limit(120s)
  tab = open_tab("/")
  plant_and_remove(tab, 10, 5, 26, "Summer", "Autumn")
  plan_season(tab, "Summer")
  pressed = tab.bounding_box("Keep up fence 1, of 21 m")
  tab.click("Keep up fence 1, of 21 m")
  expect not tab.bounding_box("Remove fence 1, of 21 m").overlaps(pressed)
}
