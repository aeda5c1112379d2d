import test_tabs { BrowserTab, TestColor, css, open_tab }
import ../digs/inn { inn }
import ../digs/temple { temple }
import ../grid { Spot, cell_count }
import ../helpers { choose_dig, color_of, run_to }
import ../year { Year }

with test_tabs

const city_dot = TestColor { r: 0xc9, g: 0x8a, b: 0x1b, a: 255 }
const camp_dot = TestColor { r: 0xd6, g: 0x40, b: 0x2b, a: 255 }
const desert_dot = TestColor { r: 0x2a, g: 0x64, b: 0xb8, a: 255 }

fn figures(tab: BrowserTab, list: Str) -> List<Int> {
  tab.texts(css("{list} dd"))
    .map(text => text.replace(",", "").to_int() else panic("it's a number"))
}

test "the ledger balances, and the dots are where the city's sand is" {
  set_time_limit(120s)
  tab = open_tab("/")
  tab.click("Ask the foreman")
  run_to(tab, 0)
  tab.click("Where the sand went")
  depths = inn.first_depths()
  all_sand = depths.sum(depth => Int(depth))
  city_sand = inn.city.cells().sum(cell => Int(depths[cell]))
  expect figures(tab, ".balance") == [all_sand, 0, 0, all_sand]
  expect figures(tab, ".whereabouts") == [city_sand, 0, 0, 0]

  tab.type("Day", "300")
  desert = Year.run(inn, inn.foremans_fences).evenings[300]
  counted = desert.depths().sum(depth => Int(depth))
  blown_in = desert.other_sand.blown_in
  expect figures(tab, ".balance") == [all_sand, blown_in, all_sand + blown_in - counted, counted]

  traced = desert.city_sand.depths
  on_map = traced.sum(slabs => Int(slabs))
  on_city = inn.city.cells().sum(cell => Int(traced[cell]))
  in_camp = inn.camp.cells().sum(cell => Int(traced[cell]))
  expect figures(tab, ".whereabouts")
    == [on_city, in_camp, on_map - on_city - in_camp, city_sand - on_map]

  heap = Spot.of_cell(traced.find_last_where(slabs => slabs >= 2) else panic("some has gathered"))
  expect color_of(tab, "#sand-map", heap.x, heap.y) == desert_dot
  expect color_of(tab, "#sand-map", 5, 5).a == 0
}

// None of the inn's sand reaches its camp with the foreman's fence, but some of the temple's does.
test "the city's sand is counted and colored by where it lies, even in the camp" {
  set_time_limit(240s)
  tab = open_tab("/")
  choose_dig(tab, "The Temple of Two Winds")
  tab.click("Ask the foreman")
  run_to(tab, 360)
  tab.click("Where the sand went")
  sand = Year.run(temple, temple.foremans_fences).evenings[360].city_sand
  on_city = temple.city.cells().sum(cell => Int(sand.depths[cell]))
  in_camp = temple.camp.cells().sum(cell => Int(sand.depths[cell]))
  on_map = sand.depths.sum(slabs => Int(slabs))
  expect in_camp > 0
  expect figures(tab, ".whereabouts")
    == [on_city, in_camp, on_map - on_city - in_camp, sand.at_start - on_map]

  for (area, dot) in [(temple.city, city_dot), (temple.camp, camp_dot)] {
    cell = area.cells().max_by(cell => sand.depths[cell]) else panic("it has cells")
    spot = Spot.of_cell(cell)
    expect color_of(tab, "#sand-map", spot.x, spot.y) == dot
  }
}
