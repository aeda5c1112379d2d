import test_tabs { css }
import ../../helpers {
  drag_finger, fence_lengths, fence_list, is_fence_drawn, land_finger, messages, open_touch_screen,
  plan_season, reed_left, slide_finger, swipe, wait_for_desert,
}

with test_tabs

test "a finger plants a fence, and picks one up from a little way off" {
  tab = open_touch_screen(1280, 800)
  drag_finger(tab, 10, 10, 10, 22)
  expect fence_lengths(tab) == ["12 m"]

  drag_finger(tab, 13, 23, 10, 30)
  expect fence_lengths(tab) == ["20 m"]
}

test "a touch that the browser cancels plants nothing" {
  tab = open_touch_screen(1280, 800)
  land_finger(tab, 10, 10)
  slide_finger(tab, 10, 22)
  expect reed_left(tab) == "38 of 50 m" and fence_lengths(tab) == []
  tab.cancel_touch()
  expect reed_left(tab) == "50 of 50 m" and fence_lengths(tab) == []
}

test "a season is chosen and planned by touch, on a phone" {
  set_time_limit(120s)
  tab = open_touch_screen(360, 740)
  tab.tap("Summer: Strong west wind")
  wait_for_desert(tab)
  drag_finger(tab, 10, 10, 10, 22)
  expect fence_list(tab) == ["12 m, summer to winter"]
    and not tab.overflows_horizontally(css("html"))
}

test "a second finger lets go of the fence in hand, with no message and no step of Undo" {
  set_time_limit(120s)
  tab = open_touch_screen(390, 800)
  tab.click("Ask the foreman")
  plan_season(tab, "Autumn")
  land_finger(tab, 24, 22)
  slide_finger(tab, 14, 22)
  expect is_fence_drawn(tab, 14, 14)
  land_finger(tab, 70, 30, finger: 2)
  expect is_fence_drawn(tab, 24, 14) and not is_fence_drawn(tab, 14, 14)
  tab.finger_up(finger: 2)
  slide_finger(tab, 8, 22)
  tab.finger_up()
  expect is_fence_drawn(tab, 24, 14) and fence_list(tab) == ["16 m, all year"]
  expect messages(tab) == []

  // The foreman is offered only when no season has a fence.
  tab.click("Undo")
  expect tab.is_visible("Ask the foreman") and tab.is_disabled("Undo")
}

test "the first finger doesn't scroll the page once the second has lifted" {
  tab = open_touch_screen(390, 600)
  land_finger(tab, 24, 55)
  land_finger(tab, 70, 30, finger: 2)
  tab.finger_up(finger: 2)
  slide_finger(tab, 24, 5)
  tab.finger_up()
  expect tab.bounding_box(css(".masthead")).y == 0.0 and fence_list(tab) == []

  // There was room to scroll.
  swipe(tab, (200.0, 500.0), (200.0, 300.0))
  expect tab.bounding_box(css(".masthead")).y < 0.0
}
