import test_tabs { BrowserTab, css }
import ../helpers { fence_list, is_fence_drawn, open_phone, pixel_of, plan_season }

with test_tabs

fn land(tab: BrowserTab, finger: Int, x: Int, y: Int) {
  (left, top) = pixel_of(tab, x, y)
  tab.finger_down(css(".map"), left, top, finger: finger)
}

fn slide(tab: BrowserTab, finger: Int, x: Int, y: Int) {
  (left, top) = pixel_of(tab, x, y)
  tab.finger_move(css(".map"), left, top, finger: finger)
}

test "a second finger lets go of the fence in hand, with no message and no step of Undo" {
  set_time_limit(120s)
  tab = open_phone(390, 800)
  tab.click("Ask the foreman")
  plan_season(tab, "Autumn")
  land(tab, 1, 24, 22)
  slide(tab, 1, 14, 22)
  expect is_fence_drawn(tab, 14, 14)
  land(tab, 2, 70, 30)
  expect is_fence_drawn(tab, 24, 14) and not is_fence_drawn(tab, 14, 14)
  tab.finger_up(finger: 2)
  slide(tab, 1, 8, 22)
  tab.finger_up()
  expect is_fence_drawn(tab, 24, 14) and fence_list(tab) == ["16 m, all year"]
  expect tab.count(css("[data-kind]")) == 0

  // The foreman is offered only when no season has a fence.
  tab.click("Undo")
  expect tab.is_visible("Ask the foreman") and tab.is_disabled("Undo")
}
