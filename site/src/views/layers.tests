import test_tabs { open_tab }
import ../digs/inn { inn }
import ../fence { between }
import ../grid { cell_at, cell_count }
import ../helpers { color_of, drag, plan_season }
import ../year { Year }

with test_tabs

test "the dots are on the ground that the season's fences and the dunes shelter from its wind" {
  set_time_limit(120s)
  tab = open_tab("/")
  drag(tab, 10, 10, 10, 30)
  plan_season(tab, "Summer")
  tab.click("Clear")
  drag(tab, 72, 10, 72, 30)

  // Only its dune is left of the first fence, and the second stands on day 90's sand.
  depths = Year.run(inn, [between(10, 10, 10, 30)]).evenings[90].depths()
  var fence_tops = List.filled(cell_count, u8(0))
  fence_tops[cell_at(72, 20)] = depths[cell_at(72, 20)] + 12
  sheltered = find_shelter(Terrain { depths, fence_tops }, :east)
  for first_column in [8, 76] {
    columns = List.filled_by(16, i => first_column + i)
    dotted = columns.filter(x => color_of(tab, "#marks", x, 20).a > 0)
    expect dotted == columns.filter(x => sheltered[cell_at(x, 20)]) and 0 < dotted.size < 16
  }
}
