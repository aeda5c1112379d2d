import test_tabs { css, open_tab }
import ../digs/inn { inn }
import ../helpers { run_to }

with test_tabs

test "the diary gives the day's own wind" {
  set_time_limit(120s)
  tab = open_tab("/")
  run_to(tab, 130)

  // The summer's westerly veers on this day.
  expect inn.climate.wind_on(130).heading == :south_east
  expect tab.texts(css(".date p")) == ["Strong north-west wind"]
}
