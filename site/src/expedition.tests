import test_tabs { BrowserTab, css, open_blank_tab, open_tab, wait }
import ./helpers { color_of, drag, run_to }

with test_tabs

const inn_button = css("nav button:nth-child(1)")
const potters_button = css("nav button:nth-child(2)")

fn fence_list(tab: BrowserTab) -> List<Text> { tab.texts(css(".fences li")) }

fn inn_stars(tab: BrowserTab) -> Text? {
  tab.attribute(css("nav button:nth-child(1) .stars"), "aria-label")
}

test "each dig has its own map, fences and Undo, and a reload keeps the fences" {
  set_time_limit(120s)
  tab = open_tab("/")
  drag(tab, 10, 10, 10, 15)
  tab.click(potters_button)
  expect tab.texts(css("h2")) == ["Potters' Cross"] and tab.count(css(".room-number")) == 12
  expect fence_list(tab) == [] and tab.is_disabled("Undo")
  cistern = color_of(tab, "#ground", 63, 30)
  expect cistern.g > 2 * cistern.r
  drag(tab, 10, 10, 10, 18)

  tab.reload()
  expect tab.texts(css("h2")) == ["Potters' Cross"] and fence_list(tab) == ["8 m"]
  tab.click(inn_button)
  expect fence_list(tab) == ["5 m"]
}

test "the best year is recorded at its end, and a worse one doesn't replace it" {
  set_time_limit(120s)
  tab = open_tab("/")
  tab.click("Ask the foreman")
  run_to(tab, 359)
  expect inn_stars(tab) == "0 of 3 stars"
  tab.click("Skip to the end")
  expect inn_stars(tab) == "1 of 3 stars"

  // This fence finds eight rooms, but buries the camp.
  tab.click("Change the fences")
  drag(tab, 24, 30, 24, 46)
  run_to(tab, 360)
  tab.reload()
  expect inn_stars(tab) == "1 of 3 stars" and fence_list(tab) == ["32 m"]
  expect tab.has_text(css(".notebook"), "Your best here is 4 rooms.")
  tab.click("Put those fences back")
  expect fence_list(tab) == ["16 m"]
}

test "leaving for another dig while the wind is rising calls that year off" {
  set_time_limit(120s)
  tab = open_tab("/")
  tab.click("Start the seasons")
  expect tab.is_visible("The wind is rising…")
  tab.click(potters_button)
  wait(100ms)
  expect tab.texts(css("h2")) == ["Potters' Cross"] and tab.is_visible("Start the seasons")
}

test "two tabs keep each other's fences" {
  set_time_limit(120s)
  first = open_tab("/")
  second = open_tab("/")
  second.click(potters_button)
  drag(second, 10, 10, 10, 18)
  drag(first, 10, 10, 10, 15)
  first.click(potters_button)
  second.click(inn_button)
  expect fence_list(first) == ["8 m"] and fence_list(second) == ["5 m"]
}

test "saved fences that the cart couldn't supply are dropped" {
  tab = open_blank_tab()
  too_long = `{"from":{"x":0,"y":0},"to":{"x":90,"y":0}}`
  fair = `{"from":{"x":5,"y":5},"to":{"x":5,"y":9}}`
  tab.store(
    :local,
    "expedition",
    `{"last_opened":"atlantis","digs":{"inn":{"fences":[` + "{too_long},{fair}" + `]}}}`,
  )
  tab.visit("/")
  expect fence_list(tab) == ["4 m"]
}

test "fences can still be planted when the browser won't save them" {
  tab = open_tab("/")
  tab.set_storage_full(true)
  drag(tab, 10, 10, 10, 15)
  expect fence_list(tab) == ["5 m"]
}
