import colors
import palette
import test_tabs { TestColor, css, open_tab }
import ../digs/inn { inn }
import ../grid { cell_at }
import ../helpers { color_of, run_to }
import ../year { Year }

with test_tabs

const blank_paper = TestColor { r: 0xfb, g: 0xf5, b: 0xe6, a: 255 }
const open_ground = TestColor { r: 0xe7, g: 0xd8, b: 0xb5, a: 255 }
const wall = TestColor { r: 0x33, g: 0x24, b: 0x1a, a: 255 }
const glimpsed_floor = TestColor { r: 0xe0, g: 0xa9, b: 0x7e, a: 255 }
const discovered_floor = TestColor { r: 0x7d, g: 0xbd, b: 0xb0, a: 255 }

test "the plan starts blank, and gains what has been bare by the day on show" {
  set_time_limit(120s)
  tab = open_tab("/")
  tab.click("Ask the foreman")
  run_to(tab, 0)
  tab.click("Plan of the city")
  expect tab.is_visible("0% of the city glimpsed")
  expect tab.is_visible("No room has been discovered, so there are no finds to list.")
  expect color_of(tab, "#site-plan", 46, 21) == blank_paper
  expect color_of(tab, "#site-plan", 46, 17) == blank_paper

  // The stalls are discovered on day 110, and the strongroom is still deep in sand.
  tab.type("Day", "109")
  expect color_of(tab, "#site-plan", 46, 21) == glimpsed_floor
  tab.type("Day", "110")
  expect color_of(tab, "#site-plan", 46, 21) == discovered_floor
  expect color_of(tab, "#site-plan", 46, 17) == wall
  expect color_of(tab, "#site-plan", 62, 41) == blank_paper
  expect tab.texts(css(".finds li > *")) == ["2", "Camel stalls", inn.rooms[1].find]

  // What the sand has swallowed again still counts.
  tab.click("Skip to the end")
  evenings = Year.run(inn, inn.foremans_fences).evenings
  ever_bare = inn.city.cells().filter(cell => evenings.any(desert => desert.depth(cell) == 0))
  expect ever_bare.any(cell => evenings[360].depth(cell) > 0)
  expect tab.is_visible("{ever_bare.size * 100 / (29 * 26)}% of the city glimpsed")

  // So does ground outside the city. These rows and columns miss the plan's ruled lines.
  for x in 13..96 by 10 {
    is_glimpsed = evenings.any(desert => desert.depth(cell_at(x, 15)) == 0)
    expect color_of(tab, "#site-plan", x, 15) == if is_glimpsed { open_ground } else { blank_paper }
  }

  expect color_of(tab, "#site-plan", 53, 15) == open_ground
}

fn contrast(a: TestColor, b: TestColor) -> F64 {
  palette.contrast(colors.rgb(u8(a.r), u8(a.g), u8(a.b)), colors.rgb(u8(b.r), u8(b.g), u8(b.b)))
}

// WCAG asks for a contrast of 3 between shapes that have to be told apart.
test "a street stands out from open ground, and from the walls beside it" {
  set_time_limit(120s)
  tab = open_tab("/")
  tab.click("Ask the foreman")
  run_to(tab, 360)
  tab.click("Plan of the city")
  street = color_of(tab, "#site-plan", 53, 25)
  expect contrast(street, color_of(tab, "#site-plan", 53, 15)) >= 3.0
  expect contrast(street, color_of(tab, "#site-plan", 46, 17)) >= 3.0
  expect street == TestColor { r: 0x78, g: 0x74, b: 0x8c, a: 255 }
}
