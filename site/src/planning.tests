import test_tabs { BrowserTab, css, open_tab }
import ./helpers {
  camp_depth, choose_dig, color_of, drag, fence_list, gauges, is_fence_drawn, plan_season,
  press_season, reed_by_season, reed_left, run_to, saved_text, season_shown, waiting_notice,
}

with test_tabs

test "a season is planned on its eve's sand, and the year then bears it out" {
  set_time_limit(240s)
  tab = open_tab("/")
  drag(tab, 24, 14, 24, 36)
  expect season_shown(tab) == "Planning spring; Evening of day 0" and gauges(tab) == "28 of 50 m"
  plan_season(tab, "Autumn")
  expect season_shown(tab) == "Planning autumn; Evening of day 180"
  expect gauges(tab) == "7 of 10 rooms discovered; 2.6 of 10 slabs; 28 of 50 m"
  planned_on = [20, 30, 47, 60].map(x => color_of(tab, "#dunes", x, 29))
  found = tab.texts(css(".room-number.discovered"))
  expect found.size == 7 and tab.count(css(".news")) == 0

  drag(tab, 32, 22, 60, 22)
  expect fence_list(tab) == ["22 m, all year", "28 m, autumn and winter"]
  expect reed_by_season(tab) == [28, 28, 0, 0]
  plan_season(tab, "Winter")
  expect season_shown(tab) == "Planning winter; Evening of day 270"
  expect gauges(tab) == "9 of 10 rooms discovered; 5.1 of 10 slabs; 0 of 50 m"
  expect tab.count(css("nav .earned")) == 0

  run_to(tab, 180)
  expect [20, 30, 47, 60].map(x => color_of(tab, "#dunes", x, 29)) == planned_on
  expect tab.texts(css(".room-number.discovered")) == found and not is_fence_drawn(tab, 34, 22)
  tab.type("Day", "181")
  expect is_fence_drawn(tab, 34, 22)
  tab.click("Skip to the end")
  expect tab.is_visible("9 of 10 rooms discovered") and gauges(tab) == "9.3 of 10 slabs"
  days = tab.texts(css(".rooms small"))
  expect days[6] == "found on day 223" and days[9] == "found on day 224"
  expect tab.count(css("nav .earned")) == 2

  tab.click("Change the fences")
  expect season_shown(tab) == "Planning winter; Evening of day 270"
  choose_dig(tab, "Potters' Cross")
  expect season_shown(tab) == "Planning spring; Evening of day 0"
}

// Tries every way to change a plan that has a fence at (50, 5), and a change to undo and to redo.
fn expect_no_change_allowed(tab: BrowserTab) {
  saved = saved_text(tab)
  for button in ["Undo", "Redo", "Clear"] { expect tab.is_disabled(button) }
  expect tab.count(css(".fences button:disabled")) > 0 and tab.count(css(".fences :enabled")) == 0
  drag(tab, 50, 5, 50, 9)
  drag(tab, 50, 9, 50, 5)
  for key in ["delete", "enter", "shift+down", "enter", "ctrl+z", "ctrl+shift+z"] {
    tab.press(key)
    expect saved_text(tab) == saved
  }
}

test "until a season's desert is ready, the page says so, shows no other, and allows no change" {
  set_time_limit(120s)
  tab = open_tab("/")
  drag(tab, 40, 5, 70, 5)
  drag(tab, 10, 5, 10, 9)
  tab.click("Undo")
  press_season(tab, "Summer")
  expect_no_change_allowed(tab)
  expect tab.is_visible(waiting_notice)
    and not tab.is_visible(css("#marks"))
    and gauges(tab) == "20 of 50 m"

  // Summer's desert is no use to a player who has gone on to autumn.
  plan_season(tab, "Autumn")
  expect season_shown(tab) == "Planning autumn; Evening of day 180"
  expect tab.is_visible(css("#marks")) and not tab.is_visible(waiting_notice)

  // A change to the season itself needs no new desert.
  drag(tab, 10, 5, 10, 9)
  expect not tab.is_visible(waiting_notice) and fence_list(tab).size == 2
}

test "a season that begins after the camp is buried can't be planned, and keeps its fences" {
  set_time_limit(240s)
  tab = open_tab("/")
  plan_season(tab, "Winter")
  drag(tab, 40, 5, 70, 5)
  plan_season(tab, "Spring")
  drag(tab, 34, 38, 34, 58)
  plan_season(tab, "Summer")
  expect season_shown(tab) == "Planning summer; Evening of day 90"
  expect camp_depth(tab) == "8.1 of 10 slabs"
  drag(tab, 80, 5, 80, 9)
  expect fence_list(tab) == ["20 m, all year", "4 m, summer and autumn"]
  tab.click("Undo")

  for season in ["Autumn", "Winter"] {
    plan_season(tab, season)
    expect season_shown(tab) == "Planning {season.lower_ascii()}; Evening of day 128"
    expect tab.is_visible("The camp was buried on day 128. Choose an earlier season to save it.")
    expect_no_change_allowed(tab)
  }

  plan_season(tab, "Spring")
  tab.click("Remove fence 1, of 20 m")
  expect not tab.is_visible("Ask the foreman")
  plan_season(tab, "Winter")
  expect fence_list(tab) == ["30 m, winter only"] and is_fence_drawn(tab, 50, 5)
  tab.click("Clear")
  expect tab.is_visible("Ask the foreman")
}

test "a new fence gives way to a later one, and seasons are kept across reloads and tabs" {
  set_time_limit(240s)
  tab = open_tab("/")
  plan_season(tab, "Autumn")
  drag(tab, 40, 5, 70, 5)
  plan_season(tab, "Spring")
  expect fence_list(tab) == [] and not is_fence_drawn(tab, 50, 5) and not tab.is_disabled("Clear")
  drag(tab, 10, 5, 10, 25)
  expect fence_list(tab) == ["20 m, all year"]
  tab.click("Undo")
  drag(tab, 10, 5, 10, 26)
  expect fence_list(tab) == ["21 m, spring and summer"] and reed_by_season(tab) == [29, 29, 20, 20]
  plan_season(tab, "Summer")
  tab.click("Clear")
  expect reed_by_season(tab) == [29, 50, 50, 50]
  tab.reload()
  expect reed_by_season(tab) == [29, 50, 50, 50]
  expect fence_list(open_tab("/")) == ["21 m, spring only"]
}

test "a fence that's moved in autumn stays where it was until then, and one Undo brings it back" {
  set_time_limit(240s)
  tab = open_tab("/")
  drag(tab, 10, 5, 10, 25)
  plan_season(tab, "Autumn")
  drag(tab, 10, 15, 10, 15)
  expect fence_list(tab) == ["20 m, all year"]
  drag(tab, 10, 15, 14, 15)
  for (season, column) in [("Winter", 14), ("Autumn", 14), ("Summer", 10), ("Spring", 10)] {
    plan_season(tab, season)
    expect [10, 14].filter(x => is_fence_drawn(tab, x, 5)) == [column]
    expect reed_left(tab) == "30 of 50 m"
  }

  tab.click("Undo")
  expect tab.is_visible("Planning autumn") and fence_list(tab) == ["20 m, all year"]

  // Putting it down where it was isn't a step, so there's still the move to redo.
  drag(tab, 10, 15, 10, 15)
  tab.click("Redo")
  expect fence_list(tab) == ["20 m, autumn and winter"]
}
