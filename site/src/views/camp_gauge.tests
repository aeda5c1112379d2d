import test_tabs { css, open_tab }
import ../digs/inn { inn }
import ../fence { between }
import ../weather { Season }
import ../year { Year }
import ../helpers { camp_depth, drag, fence_list, plan_season, rooms_found, run_to, text_of }

with test_tabs

test "the camp's gauge fills on the day when it's buried, and that earns no star" {
  set_time_limit(120s)
  tab = open_tab("/")
  drag(tab, 24, 14, 24, 46)
  run_to(tab, 0)
  depths = inn.first_depths()
  tenths = inn.camp.cells().sum(cell => Int(depths[cell])) * 10 / 42
  expect camp_depth(tab) == "{(F64(tenths) / 10.0).to_fixed(1)} of 10 slabs"
  tab.type("Day", "281")
  expect tab.texts(css(".alarming .camp-depth"))[0].starts_with("9.")
  tab.click("Skip to the end")
  expect camp_depth(tab) == "10.1 of 10 slabs"
  expect tab.is_visible("The camp is buried") and tab.count(css(".verdict .stars")) == 0
}

test "the camp's figure turns red at 7.5 slabs, and only the average can bury the camp" {
  set_time_limit(240s)
  tab = open_tab("/")
  drag(tab, 37, 29, 17, 53)
  for season in ["Summer", "Autumn", "Winter"] {
    plan_season(tab, season)
    tab.click("Remove fence 1, of 32 m")
    drag(tab, 37, 29, 17, 53)
  }

  expect fence_list(tab) == ["32 m, winter only"]
  run_to(tab, 315)
  expect camp_depth(tab) == "7.4 of 10 slabs" and tab.count(css(".alarming")) == 0
  tab.type("Day", "316")
  expect text_of(tab, ".alarming .camp-depth") == "7.5 of 10 slabs"
  tab.click("Skip to the end")
  expect camp_depth(tab) == "9.5 of 10 slabs"
  expect tab.has_text(css(".verdict"), "The camp saw out the year")
  expect rooms_found(tab) == ["9 found on day 79", "10 found on day 122"]
  expect tab.is_visible("You found 2 rooms. Find 3 for the next star.")

  fences = Season.all.map(season => between(37, 29, 17, 53).during(season, season))
  last_evening = Year.run(inn, fences).evenings[360]
  expect inn.camp.cells().map(cell => last_evening.depth(cell)).max() == 20
}
