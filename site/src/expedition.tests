import random
import test_tabs { BrowserTab, TestColor, css, open_tab, wait }
import ./digs/all { digs }
import ./helpers {
  camp_depth, color_of, drag, fence_lengths, heading, is_fence_drawn, open_dig, open_saved,
  reed_left, rooms_found, run_to,
}

with test_tabs

// Selects the stars on a dig's button, by its place in the row of digs.
fn stars_of(place: Int) -> Text { "nav button:nth-child({place}) .stars" }

fn inn_stars(tab: BrowserTab) -> Text? { tab.attribute(css(stars_of(1)), "aria-label") }

fn stars_by_dig(tab: BrowserTab) -> List<Int> {
  [1, 2, 3].map(place => tab.count(css("{stars_of(place)} .earned")))
}

fn dune_colors(tab: BrowserTab) -> List<TestColor> {
  [10, 30, 50, 70].map(x => color_of(tab, "#dunes", x, 5))
}

test "each dig has its own map, fences and Undo, and a reload keeps the fences" {
  set_time_limit(120s)
  tab = open_tab("/")
  drag(tab, 10, 10, 10, 15)
  open_dig(tab, "Potters' Cross")
  expect heading(tab) == "Potters' Cross" and tab.count(css(".room-number")) == 12
  expect fence_lengths(tab) == [] and tab.is_disabled("Undo")
  cistern = color_of(tab, "#ground", 63, 30)
  expect cistern.g > 2 * cistern.r
  drag(tab, 10, 10, 10, 18)

  tab.reload()
  expect heading(tab) == "Potters' Cross" and fence_lengths(tab) == ["8 m"]
  open_dig(tab, "The Last Inn")
  expect fence_lengths(tab) == ["5 m"]
}

test "opening a dig redraws its dunes and its survey, though there are no fences to redraw" {
  set_time_limit(240s)
  tab = open_tab("/")
  inn_dunes = dune_colors(tab)

  // The inn's well house has a wall here, and the temple's library has one there.
  expect color_of(tab, "#marks", 50, 30).a > 0 and color_of(tab, "#marks", 44, 16).a == 0
  open_dig(tab, "The Temple of Two Winds")
  expect color_of(tab, "#marks", 50, 30).a == 0 and color_of(tab, "#marks", 44, 16).a > 0
  expect dune_colors(tab) != inn_dunes
  open_dig(tab, "The Last Inn")
  expect dune_colors(tab) == inn_dunes
}

test "choosing the dig that's open keeps its year, and going back to plan shows the dunes" {
  set_time_limit(240s)
  tab = open_tab("/")
  run_to(tab, 20)
  tab.click("Plan of the city")
  open_dig(tab, "The Last Inn")
  expect heading(tab) == "Day 20" and tab.count(css("#dunes")) == 0
  tab.click("Change the fences")
  expect tab.count(css("#dunes")) == 1
}

test "the potters' dig is planned, run and scored by its own terms" {
  set_time_limit(240s)
  tab = open_tab("/")
  open_dig(tab, "Potters' Cross")
  expect tab.has_text(css(".goals"), "stays bare for 10 days in a row")
  expect tab.has_text(css(".goals"), "Find 5, 9 or 12 rooms")
  expect reed_left(tab) == "45 of 45 m"
  expect tab.texts(css(".seasons small"))
    == ["Steady west wind", "Strong north wind", "Strong north-west wind", "Steady west wind"]
  drag(tab, 60, 15, 75, 15)
  expect tab.is_visible("A fence can't run through the camp.")

  tab.click("Ask the foreman")
  run_to(tab, 116)
  expect tab.texts(css(".rooms li:nth-child(9) small")) == ["bare for 9 of 10 days"]
  tab.click("Skip to the end")
  expect rooms_found(tab) == [
    "1 found on day 235",
    "2 found on day 273",
    "4 found on day 331",
    "9 found on day 117",
    "10 found on day 136",
  ]
  expect tab.is_visible("You found 5 rooms. Find 9 for the next star.")
  expect stars_by_dig(tab) == [0, 1, 0]

  tab.reload()
  expect tab.has_text(css(".notebook"), "Your best here is 5 rooms.")
  open_dig(tab, "The Last Inn")
  expect not tab.has_text(css(".notebook"), "Your best here")
}

test "the temple is planned, run and scored by its own terms, after a year at the inn" {
  set_time_limit(240s)
  tab = open_tab("/")
  run_to(tab, 200)
  open_dig(tab, "The Temple of Two Winds")
  expect tab.has_text(css(".goals"), "stays bare for 14 days in a row")
  expect tab.has_text(css(".goals"), "Find 4, 8 or 12 rooms")
  expect reed_left(tab) == "80 of 80 m"
  expect tab.texts(css(".seasons small"))
    == ["Strong west wind", "Steady south-west wind", "Strong east wind", "Strong north-east wind"]
  drag(tab, 10, 45, 24, 45)
  expect tab.is_visible("A fence can't run through the camp.")

  tab.click("Ask the foreman")
  run_to(tab, 143)
  expect tab.texts(css(".rooms li:nth-child(2) small")) == ["bare for 13 of 14 days"]
  tab.click("Skip to the end")
  expect rooms_found(tab)
    == ["1 found on day 287", "2 found on day 144", "12 found on day 339", "13 found on day 277"]
  expect tab.is_visible("You found 4 rooms. Find 8 for the next star.")
  expect stars_by_dig(tab) == [0, 0, 1]

  // The gauge and the ledger are the temple's too.
  tab.type("Day", "0")
  (temple, depths) = (digs[2], digs[2].first_depths())
  tenths = temple.camp.cells().sum(cell => Int(depths[cell])) * 10 / 42
  expect camp_depth(tab) == "{tenths / 10}.{tenths % 10} of 10 slabs"
  tab.click("Where the sand went")
  city_sand = temple.city.cells().sum(cell => Int(depths[cell]))
  expect tab.texts(css(".whereabouts dd")) == [city_sand.with_commas(), "0", "0", "0"]
}

test "a better year replaces the best, with its fences, and three stars end the hunt" {
  set_time_limit(240s)
  tab = open_tab("/")
  open_dig(tab, "Potters' Cross")
  tab.click("Ask the foreman")
  run_to(tab, 360)
  tab.click("Change the fences")
  tab.click("Clear")
  drag(tab, 31, 1, 22, 20)
  drag(tab, 20, 31, 17, 40)
  run_to(tab, 360)
  expect tab.is_visible("You found 12 rooms, and never lifted a shovel.")
  expect tab.attribute(css(".verdict .stars"), "aria-label") == "3 of 3 stars"
  expect stars_by_dig(tab) == [0, 3, 0]

  tab.click("Change the fences")
  tab.click("Clear")
  tab.click("Put those fences back")
  expect fence_lengths(tab) == ["22 m", "10 m"]
}

test "the best year is recorded at its end, and a worse one doesn't replace it" {
  set_time_limit(120s)
  tab = open_tab("/")
  tab.click("Ask the foreman")
  run_to(tab, 359)
  expect inn_stars(tab) == "0 of 3 stars"
  tab.click("Skip to the end")
  expect inn_stars(tab) == "1 of 3 stars"

  // This fence finds eight rooms, but buries the camp.
  tab.click("Change the fences")
  drag(tab, 24, 30, 24, 46)
  run_to(tab, 360)
  tab.reload()
  expect inn_stars(tab) == "1 of 3 stars" and fence_lengths(tab) == ["32 m"]
  expect tab.has_text(css(".notebook"), "Your best here is 4 rooms.")
  tab.click("Put those fences back")
  expect fence_lengths(tab) == ["16 m"]
}

test "leaving for another dig while the wind is rising calls that year off" {
  set_time_limit(120s)
  tab = open_tab("/")
  tab.click("Start the seasons")
  expect tab.is_visible("The wind is rising…")
  open_dig(tab, "Potters' Cross")
  wait(100ms)
  expect heading(tab) == "Potters' Cross" and tab.is_visible("Start the seasons")
}

test "two tabs keep each other's fences" {
  set_time_limit(120s)
  first = open_tab("/")
  second = open_tab("/")
  open_dig(second, "Potters' Cross")
  drag(second, 10, 10, 10, 18)
  drag(first, 10, 10, 10, 15)
  open_dig(first, "Potters' Cross")
  open_dig(second, "The Last Inn")
  expect fence_lengths(first) == ["8 m"] and fence_lengths(second) == ["5 m"]
}

test "two tabs on one dig keep each other's fences, and Undo takes back none of the other's" {
  set_time_limit(120s)
  first = open_tab("/")
  second = open_tab("/")
  drag(first, 10, 10, 10, 18)
  drag(second, 30, 10, 30, 15)
  first.press("ctrl+z")
  first.reload()
  expect fence_lengths(first) == ["8 m", "5 m"]
}

// A tab that's frozen, or kept for the Back button, isn't told what the others save.
test "a tab that missed another's fences shows them, and doesn't save over them" {
  tab = open_tab("/")
  theirs = `{"digs":{"inn":{"fences":[{"from":{"x":5,"y":5},"to":{"x":5,"y":9}}]}}}`
  tab.store(:local, "expedition", theirs, is_heard: false)
  drag(tab, 30, 10, 30, 15)
  expect fence_lengths(tab) == ["4 m"] and tab.is_disabled("Undo")
  expect tab.is_visible("Another tab had changed these fences. Here they are as it left them.")

  drag(tab, 30, 10, 30, 15)
  tab.reload()
  expect fence_lengths(tab) == ["4 m", "5 m"]
}

test "a year keeps its own fences, on the map and in the record, if another tab changes the plan" {
  set_time_limit(240s)
  first = open_tab("/")
  first.click("Ask the foreman")
  run_to(first, 0)
  second = open_tab("/")
  second.click("Clear")
  drag(second, 10, 10, 10, 15)
  first.type("Day", "1")
  expect is_fence_drawn(first, 24, 22) and color_of(first, "#marks", 10, 12).a == 0

  first.click("Skip to the end")
  first.click("Change the fences")
  expect fence_lengths(first) == ["5 m"]
  first.click("Put those fences back")
  expect fence_lengths(first) == ["16 m"]
}

test "another tab's change drops the fence in hand, which may be one that it removed" {
  set_time_limit(120s)
  tab = open_tab("/")
  drag(tab, 10, 10, 10, 15)
  tab.press("enter")
  tab.press("shift+down")
  expect reed_left(tab) == "40 of 50 m"
  tab.store(:local, "expedition", "\{}")
  tab.press("shift+down")
  expect fence_lengths(tab) == [] and reed_left(tab) == "50 of 50 m"
}

test "saved fences that the cart couldn't supply are dropped" {
  too_long = `{"from":{"x":0,"y":0},"to":{"x":90,"y":0}}`
  fair = `{"from":{"x":5,"y":5},"to":{"x":5,"y":9}}`
  tab = open_saved(
    `{"last_opened":"atlantis","digs":{"inn":{"fences":[` + "{too_long},{fair}" + `]}}}`
  )
  expect fence_lengths(tab) == ["4 m"]
  drag(tab, 10, 10, 10, 15)
  expect fence_lengths(tab) == ["4 m", "5 m"]
}

test "fences that were saved without seasons stand all year, and the best score stays" {
  set_time_limit(120s)
  fences =
    `[{"from":{"x":60,"y":0},"to":{"x":37,"y":5}},{"from":{"x":17,"y":3},"to":{"x":18,"y":24}}]`
  record = `{"fences":` + fences + `,"best_score":10,"best_fences":` + fences + `}`
  tab = open_saved(`{"last_opened":"inn","digs":{"inn":` + record + `}}`)
  expect inn_stars(tab) == "3 of 3 stars" and not tab.is_visible("Put those fences back")
  expect tab.texts(css(".fences small")) == ["all year", "all year"]
  run_to(tab, 360)
  expect tab.texts(css(".rooms small"))
    == [85, 143, 184, 267, 221, 279, 276, 269, 305, 340].map(day => "found on day {day}")
}

test "each view draws just the fences that stand on the day shown" {
  set_time_limit(240s)
  early = `{"from":{"x":10,"y":5},"to":{"x":10,"y":9},"last_season":"spring"}`
  late = `{"from":{"x":80,"y":5},"to":{"x":80,"y":9},"first_season":"summer"}`
  tab = open_saved(`{"digs":{"inn":{"fences":[` + "{early},{late}" + `]}}}`)
  run_to(tab, 0)
  for lens in ["Time-lapse", "Plan of the city", "Where the sand went"] {
    tab.click(lens)
    for day in [0, 90, 91] {
      tab.type("Day", "{day}")
      expect (color_of(tab, "#marks", 10, 7).a > 0) == (day <= 90)
      expect (color_of(tab, "#marks", 80, 7).a > 0) == (day > 90)
    }
  }
}

test "fences can still be planted when the browser won't save them" {
  tab = open_tab("/")
  tab.set_storage_full(true)
  drag(tab, 10, 10, 10, 15)
  expect fence_lengths(tab) == ["5 m"]
  drag(tab, 20, 10, 20, 16)
  open_dig(tab, "Potters' Cross")
  open_dig(tab, "The Last Inn")
  expect fence_lengths(tab) == ["5 m", "6 m"]
}

type Tab = first | second
type Step = plant | remove_oldest | undo | redo | travel | reload

// What one tab's player expects. A plan is the lengths of its fences.
data Player { place: Int = 0, undone: List<List<Int>> = [], earlier: List<List<Int>> = [] }

// Each tab takes every step twice, and plants twice more, in an order that's drawn from the seed.
fn shuffled_turns(seed: Int) -> List<(Tab, Step)> {
  var steps: List<Step> = [:plant, :plant], rng = random.new(seed)
  for _ in 0..2 { steps.extend(Step.all) }
  var turns = steps.flat_map(step => Tab.all.map(who => (who, step)))
  rng.shuffle(edit turns)
  turns
}

test "two tabs share each dig's plan, and each can undo only what it did last" {
  set_time_limit(240s)
  tabs: List<BrowserTab> = [open_tab("/"), open_tab("/")]
  var players = [Player {}, Player {}], plans = [List<Int>(), List<Int>()], last_opened = 0
  var planted = 0
  for (who, step) in shuffled_turns(each(0..4)) {
    (tab, place) = (tabs[Int(who)], players[Int(who)].place)
    before = copy plans[place]
    edit player = players[Int(who)]
    match step {
      :plant => {
        // Each fence has a length of its own, by which the list tells them apart.
        drag(tab, 5 + 5 * planted, 2, 5 + 5 * planted, 4 + planted)
        plans[place].push(2 + planted)
        planted += 1
      }
      :remove_oldest => if before.first() is some(meters) {
        tab.click("Remove fence 1, of {meters} m")
        _ = plans[place].remove(0)
      }
      :undo => {
        tab.press("ctrl+z")
        if player.earlier.pop() is some(plan) {
          player.undone.push(before)
          plans[place] = plan
        }
      }
      :redo => {
        tab.press("ctrl+shift+z")
        if player.undone.pop() is some(plan) {
          player.earlier.push(before)
          plans[place] = plan
        }
      }
      :travel => {
        last_opened = 1 - place
        open_dig(tab, digs[last_opened].title)
        player = Player { place: last_opened }
      }
      :reload => {
        tab.reload()
        player = Player { place: last_opened }
      }
    }

    if plans[place] != before {
      if step is :plant | :remove_oldest {
        player = Player { place, earlier: player.earlier + [before] }
      }

      if players[1 - Int(who)].place == place { players[1 - Int(who)] = Player { place } }
    }

    for i, shown in tabs {
      expect fence_lengths(shown) == plans[players[i].place].map(meters => "{meters} m")
      expect shown.is_disabled("Undo") == players[i].earlier.is_empty()
    }
  }
}
