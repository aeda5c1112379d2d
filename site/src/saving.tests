// Saves that are old or have been tampered with, and a browser that won't save.
import test_tabs { css, open_tab }
import ./helpers { choose_dig, drag, fence_lengths, inn_stars, open_saved, run_to }

with test_tabs

test "saved fences that the cart couldn't supply are dropped" {
  too_long = `{"from":{"x":0,"y":0},"to":{"x":90,"y":0}}`
  fair = `{"from":{"x":5,"y":5},"to":{"x":5,"y":9}}`
  tab = open_saved(
    `{"last_opened":"atlantis","digs":{"inn":{"fences":[` + "{too_long},{fair}" + `]}}}`
  )
  expect fence_lengths(tab) == ["4 m"]
  drag(tab, 10, 10, 10, 15)
  expect fence_lengths(tab) == ["4 m", "5 m"]
}

test "fences that were saved without seasons stand all year, and the best score stays" {
  set_time_limit(120s)
  fences =
    `[{"from":{"x":60,"y":0},"to":{"x":37,"y":5}},{"from":{"x":17,"y":3},"to":{"x":18,"y":24}}]`
  record = `{"fences":` + fences + `,"best_score":10,"best_fences":` + fences + `}`
  tab = open_saved(`{"last_opened":"inn","digs":{"inn":` + record + `}}`)
  expect inn_stars(tab) == "3 of 3 stars" and not tab.is_visible("Put those fences back")
  expect tab.texts(css(".fences small")) == ["all year", "all year"]
  run_to(tab, 360)
  expect tab.texts(css(".rooms small"))
    == [85, 143, 184, 267, 221, 279, 276, 269, 305, 340].map(day => "found on day {day}")
}

test "fences can still be planted when the browser won't save them" {
  tab = open_tab("/")
  tab.set_storage_full(true)
  drag(tab, 10, 10, 10, 15)
  expect fence_lengths(tab) == ["5 m"]
  drag(tab, 20, 10, 20, 16)
  choose_dig(tab, "Potters' Cross")
  choose_dig(tab, "The Last Inn")
  expect fence_lengths(tab) == ["5 m", "6 m"]
}
