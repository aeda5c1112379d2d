import test_tabs { css, open_tab }
import ../digs/inn { inn }
import ../fence { between }
import ../grid { cell_at, cell_count }
import ../helpers { color_of, drag, open_saved, plan_season, run_to }
import ../year { Year }

with test_tabs

test "the dots are on the ground that the season's fences and the dunes shelter from its wind" {
  set_time_limit(120s)
  tab = open_tab("/")
  drag(tab, 10, 10, 10, 30)
  plan_season(tab, "Summer")
  tab.click("Clear")
  drag(tab, 72, 10, 72, 30)

  // Only its dune is left of the first fence, and the second stands on day 90's sand.
  depths = Year.run(inn, [between(10, 10, 10, 30)]).evenings[90].depths()
  var fence_tops = List.filled(cell_count, u8(0))
  fence_tops[cell_at(72, 20)] = depths[cell_at(72, 20)] + 12
  sheltered = find_shelter(Terrain { depths, fence_tops }, :east)
  for first_column in [8, 76] {
    columns = List.filled_by(16, i => first_column + i)
    dotted = columns.filter(x => color_of(tab, "#marks", x, 20).a > 0)
    expect dotted == columns.filter(x => sheltered[cell_at(x, 20)]) and 0 < dotted.size < 16
  }
}

test "a fence's lee is shown for the season that's picked" {
  tab = open_tab("/")
  drag(tab, 10, 10, 20, 20)
  expect color_of(tab, "#marks", 22, 18).a > 0 and color_of(tab, "#marks", 12, 18).a == 0

  // It would be buried by autumn, so it goes up then instead.
  tab.click("Clear")
  plan_season(tab, "Autumn")
  drag(tab, 10, 10, 20, 20)
  expect color_of(tab, "#marks", 22, 18).a == 0 and color_of(tab, "#marks", 12, 18).a > 0
  expect tab.attribute(css(".breeze"), "style") is some(style) and style.contains("90deg")
}

test "each view draws just the fences that stand on the day shown" {
  set_time_limit(240s)
  early = `{"from":{"x":10,"y":5},"to":{"x":10,"y":9},"last_season":"spring"}`
  late = `{"from":{"x":80,"y":5},"to":{"x":80,"y":9},"first_season":"summer"}`
  tab = open_saved(`{"digs":{"inn":{"fences":[` + "{early},{late}" + `]}}}`)
  run_to(tab, 0)
  for lens in ["Time-lapse", "Plan of the city", "Where the sand went"] {
    tab.click(lens)
    for day in [0, 90, 91] {
      tab.type("Day", "{day}")
      expect (color_of(tab, "#marks", 10, 7).a > 0) == (day <= 90)
      expect (color_of(tab, "#marks", 80, 7).a > 0) == (day > 90)
    }
  }
}

test "a fence fades as it's buried" {
  set_time_limit(120s)
  tab = open_tab("/")
  tab.click("Ask the foreman")
  run_to(tab, 1)

  // The stakes' shadows fall just east of the fence, until there's nothing left to cast them.
  expect any y in 18..26 { color_of(tab, "#marks", 25, y).a > 0 }
  tab.type("Day", "130")
  expect every y in 18..26 { color_of(tab, "#marks", 25, y).a == 0 }
}
