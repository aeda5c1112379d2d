import test_tabs { BrowserTab, TestColor, css, open_tab, wait }
import ./digs/all { digs }
import ./helpers {
  camp_depth, choose_dig, color_of, drag, fence_lengths, fence_list, heading, inn_stars,
  plan_season, reed_by_season, reed_left, rooms_found, run_to, stars_by_dig,
}

with test_tabs

fn dune_colors(tab: BrowserTab) -> List<TestColor> {
  [10, 30, 50, 70].map(x => color_of(tab, "#dunes", x, 5))
}

test "each dig has its own map, fences and Undo, and a reload keeps the fences" {
  set_time_limit(120s)
  tab = open_tab("/")
  drag(tab, 10, 10, 10, 15)
  choose_dig(tab, "Potters' Cross")
  expect heading(tab) == "Potters' Cross" and tab.count(css(".room-number")) == 12
  expect fence_lengths(tab) == [] and tab.is_disabled("Undo")
  cistern = color_of(tab, "#ground", 63, 30)
  expect cistern.g > 2 * cistern.r
  drag(tab, 10, 10, 10, 18)

  tab.reload()
  expect heading(tab) == "Potters' Cross" and fence_lengths(tab) == ["8 m"]
  choose_dig(tab, "The Last Inn")
  expect fence_lengths(tab) == ["5 m"]
}

test "opening a dig redraws its dunes and its survey, though there are no fences to redraw" {
  set_time_limit(240s)
  tab = open_tab("/")
  inn_dunes = dune_colors(tab)

  // The inn's well house has a wall here, and the temple's library has one there.
  expect color_of(tab, "#marks", 50, 30).a > 0 and color_of(tab, "#marks", 44, 16).a == 0
  choose_dig(tab, "The Temple of Two Winds")
  expect color_of(tab, "#marks", 50, 30).a == 0 and color_of(tab, "#marks", 44, 16).a > 0
  expect dune_colors(tab) != inn_dunes
  choose_dig(tab, "The Last Inn")
  expect dune_colors(tab) == inn_dunes
}

test "choosing the dig that's open keeps its year, and going back to plan shows the dunes" {
  set_time_limit(240s)
  tab = open_tab("/")
  run_to(tab, 20)
  tab.click("Plan of the city")
  choose_dig(tab, "The Last Inn")
  expect heading(tab) == "Day 20" and tab.count(css("#dunes")) == 0
  tab.click("Change the fences")
  expect tab.count(css("#dunes")) == 1
}

test "the potters' dig is planned, run and scored by its own terms" {
  set_time_limit(240s)
  tab = open_tab("/")
  choose_dig(tab, "Potters' Cross")
  expect tab.has_text(css(".goals"), "stays bare for 10 days in a row")
  expect tab.has_text(css(".goals"), "Find 5, 9 or 12 rooms")
  expect reed_left(tab) == "45 of 45 m"
  expect tab.texts(css(".seasons small"))
    == ["Steady west wind", "Strong north wind", "Strong north-west wind", "Steady west wind"]
  drag(tab, 60, 15, 75, 15)
  expect tab.is_visible("A fence can't run through the camp.")

  tab.click("Ask the foreman")
  run_to(tab, 116)
  expect tab.texts(css(".rooms li:nth-child(9) small")) == ["bare for 9 of 10 days"]
  tab.click("Skip to the end")
  expect rooms_found(tab) == [
    "1 found on day 235",
    "2 found on day 273",
    "4 found on day 331",
    "9 found on day 117",
    "10 found on day 136",
  ]
  expect tab.is_visible("You found 5 rooms. Find 9 for the next star.")
  expect stars_by_dig(tab) == [0, 1, 0]

  tab.reload()
  expect tab.has_text(css(".notebook"), "Your best here is 5 rooms.")
  choose_dig(tab, "The Last Inn")
  expect not tab.has_text(css(".notebook"), "Your best here")
}

test "the temple is planned, run and scored by its own terms, after a year at the inn" {
  set_time_limit(240s)
  tab = open_tab("/")
  run_to(tab, 200)
  choose_dig(tab, "The Temple of Two Winds")
  expect tab.has_text(css(".goals"), "stays bare for 14 days in a row")
  expect tab.has_text(css(".goals"), "Find 4, 8 or 12 rooms")
  expect reed_left(tab) == "80 of 80 m"
  expect tab.texts(css(".seasons small"))
    == ["Strong west wind", "Steady south-west wind", "Strong east wind", "Strong north-east wind"]
  drag(tab, 10, 45, 24, 45)
  expect tab.is_visible("A fence can't run through the camp.")

  tab.click("Ask the foreman")
  run_to(tab, 143)
  expect tab.texts(css(".rooms li:nth-child(2) small")) == ["bare for 13 of 14 days"]
  tab.click("Skip to the end")
  expect rooms_found(tab)
    == ["1 found on day 287", "2 found on day 144", "12 found on day 339", "13 found on day 277"]
  expect tab.is_visible("You found 4 rooms. Find 8 for the next star.")
  expect stars_by_dig(tab) == [0, 0, 1]

  // The gauge and the ledger are the temple's too.
  tab.type("Day", "0")
  (temple, depths) = (digs[2], digs[2].first_depths())
  tenths = temple.camp.cells().sum(cell => Int(depths[cell])) * 10 / 42
  expect camp_depth(tab) == "{tenths / 10}.{tenths % 10} of 10 slabs"
  tab.click("Where the sand went")
  city_sand = temple.city.cells().sum(cell => Int(depths[cell]))
  expect tab.texts(css(".whereabouts dd")) == [city_sand.with_commas(), "0", "0", "0"]
}

test "a better year replaces the best, with its fences, and three stars end the hunt" {
  set_time_limit(240s)
  tab = open_tab("/")
  choose_dig(tab, "Potters' Cross")
  tab.click("Ask the foreman")
  run_to(tab, 360)
  tab.click("Change the fences")
  tab.click("Clear")
  drag(tab, 31, 1, 22, 20)
  drag(tab, 20, 31, 17, 40)
  run_to(tab, 360)
  expect tab.is_visible("You found 12 rooms, and never lifted a shovel.")
  expect tab.attribute(css(".verdict .stars"), "aria-label") == "3 of 3 stars"
  expect stars_by_dig(tab) == [0, 3, 0]

  tab.click("Change the fences")
  tab.click("Clear")
  tab.click("Put those fences back")
  expect fence_lengths(tab) == ["22 m", "10 m"]
}

test "the best year is recorded at its end, and a worse one doesn't replace it" {
  set_time_limit(120s)
  tab = open_tab("/")
  tab.click("Ask the foreman")
  run_to(tab, 359)
  expect inn_stars(tab) == "0 of 3 stars"
  tab.click("Skip to the end")
  expect inn_stars(tab) == "1 of 3 stars"

  // This fence finds eight rooms, but buries the camp.
  tab.click("Change the fences")
  drag(tab, 24, 30, 24, 46)
  run_to(tab, 360)
  tab.reload()
  expect inn_stars(tab) == "1 of 3 stars" and fence_lengths(tab) == ["32 m"]
  expect tab.has_text(css(".notebook"), "Your best here is 4 rooms.")
  tab.click("Put those fences back")
  expect fence_lengths(tab) == ["16 m"]
}

test "the temple's reed can be used twice, and the best plan comes back with its seasons" {
  set_time_limit(240s)
  tab = open_tab("/")
  choose_dig(tab, "The Temple of Two Winds")
  drag(tab, 16, 4, 16, 40)
  plan_season(tab, "Autumn")
  tab.click("Remove fence 1, of 36 m")
  drag(tab, 84, 24, 84, 56)
  drag(tab, 62, 2, 80, 20)
  expect reed_by_season(tab) == [44, 44, 22, 22]
  run_to(tab, 360)
  expect tab.is_visible("13 of 13 rooms discovered") and tab.count(css("nav .earned")) == 3

  tab.click("Change the fences")
  tab.click("Clear")
  tab.reload()
  plan_season(tab, "Summer")
  expect tab.is_visible("Ask the foreman")
  tab.click("Put those fences back")
  expect tab.is_visible("Planning spring") and fence_list(tab) == ["36 m, spring and summer"]
  plan_season(tab, "Autumn")
  expect fence_list(tab) == ["32 m, autumn and winter", "26 m, autumn and winter"]

  // The list's first fence isn't the plan's first.
  tab.click("Remove fence 1, of 32 m")
  expect fence_list(tab) == ["26 m, autumn and winter"]
}

test "leaving for another dig while the wind is rising calls that year off" {
  set_time_limit(120s)
  tab = open_tab("/")
  tab.click("Start the seasons")
  expect tab.is_visible("The wind is rising…")
  choose_dig(tab, "Potters' Cross")
  wait(100ms)
  expect heading(tab) == "Potters' Cross" and tab.is_visible("Start the seasons")
}
