import test_tabs
import ../helpers {
  fence_list, is_fence_drawn, land_finger, messages, open_touch_screen, plan_season, slide_finger,
}

with test_tabs

test "a second finger lets go of the fence in hand, with no message and no step of Undo" {
  set_time_limit(120s)
  tab = open_touch_screen(390, 800)
  tab.click("Ask the foreman")
  plan_season(tab, "Autumn")
  land_finger(tab, 24, 22)
  slide_finger(tab, 14, 22)
  expect is_fence_drawn(tab, 14, 14)
  land_finger(tab, 70, 30, finger: 2)
  expect is_fence_drawn(tab, 24, 14) and not is_fence_drawn(tab, 14, 14)
  tab.finger_up(finger: 2)
  slide_finger(tab, 8, 22)
  tab.finger_up()
  expect is_fence_drawn(tab, 24, 14) and fence_list(tab) == ["16 m, all year"]
  expect messages(tab) == []

  // The foreman is offered only when no season has a fence.
  tab.click("Undo")
  expect tab.is_visible("Ask the foreman") and tab.is_disabled("Undo")
}
