// How the page fits a phone, and screens of other sizes.
import test_tabs { BoundingBox, BrowserTab, becomes_true, css, open_tab }
import ./helpers {
  drag, fence_list, is_in_view, open_touch_screen, plan_season, plant_and_remove, rooms_found,
  run_to, swipe,
}

with test_tabs

// Swipes along the screen's left side until the target is wholly in view.
fn swipe_to(tab: BrowserTab, target: Str, width: Int, height: Int) {
  for _ in 0..30 {
    box = tab.bounding_box(target)
    if is_in_view(box, width, height) { return }
    beyond = if box.y < 0.0 { box.y - 4.0 } else { box.y + box.height + 4.0 - F64(height) }

    // A swipe has to go some way before it scrolls at all.
    distance = beyond.clamp(-120.0, 120.0) + if beyond < 0.0 { -15.0 } else { 15.0 }
    swipe(tab, (22.0, 170.0), (22.0, 170.0 - distance))
  }

  expect is_in_view(tab.bounding_box(target), width, height)
}

test "on a phone that's turned sideways, the map fits, and swipes beside it reach every control" {
  set_time_limit(240s)
  (width, height) = each((800, 390), (667, 375), (844, 340))
  tab = open_touch_screen(width, height)
  swipe_to(tab, css(".map"), width, height)
  drag(tab, 24, 14, 24, 30)
  for _ in 0..6 { swipe(tab, (22.0, 300.0), (22.0, 40.0)) }
  page = tab.bounding_box(css(".app"))
  expect page.y + page.height < F64(height + 1)
  for target in ["Undo", "Start the seasons"] { swipe_to(tab, target, width, height) }
  expect fence_list(tab) == ["16 m, all year"]
  tab.tap("Start the seasons")
  expect becomes_true(1s, () => tab.is_visible("Pause"))
  swipe_to(tab, "Skip to the end", width, height)
  tab.tap("Skip to the end")
  expect rooms_found(tab)
    == ["2 found on day 110", "3 found on day 125", "4 found on day 185", "5 found on day 128"]
}

test "where there's the height for it, the map is as wide as the seasons under it" {
  tab = open_touch_screen(390, 800)
  for (width, height, map_width) in [
    (390, 800, 371.0), (768, 1024, 749.0), (1366, 650, 720.0), (1280, 800, 904.0),
  ] {
    tab.resize(width, height)
    expect tab.bounding_boxes(css(".map, .seasons")).map(box => box.width.round())
      == [map_width, map_width]
  }
}

// The widest strip of the screen that's clear of the map, when the page is scrolled to the worst
// place. That's with the map in the middle, since the room above and below is then split evenly.
fn least_room(map: BoundingBox, width: Int, height: Int) -> F64 {
  max(max(map.x, F64(width) - map.x - map.width), (F64(height) - map.height) / 2.0)
}

test "on any screen, the whole map fits in its true shape, and leaves room to swipe" {
  set_time_limit(240s)
  tab = open_touch_screen(390, 800)
  if each(false, true) { run_to(tab, 1) }
  for width in [320, 480, 568, 667, 740, 844, 896, 897, 1024, 1366, 1920] {
    for height in [240, 320, 375, 430, 500, 600, 800] {
      tab.resize(width, height)
      map = tab.bounding_box(css(".map"))
      expect is_in_view(BoundingBox { ..map, y: 0.0 }, width, height)
      expect (map.width - 1.6 * map.height).abs() < 1.0
      expect least_room(map, width, height) >= 44.0
    }
  }
}

test "planning and every view of the year fit a phone" {
  set_time_limit(120s)
  tab = open_tab("/")
  tab.resize(360, 740)
  expect not tab.overflows_horizontally(css("html"))
  run_to(tab, 360)
  for lens in ["Plan of the city", "Where the sand went", "Time-lapse"] {
    tab.click(lens)
    expect not tab.overflows_horizontally(css("html"))
  }
}

// Whether these come one under another, in this order.
fn are_stacked(tab: BrowserTab, selectors: [Str]) -> Bool {
  tops = selectors.flat_map(selector => tab.bounding_boxes(css(selector))).map(box => box.y)
  List.filled_by(tops.size - 1, i => tops[i] < tops[i + 1]).all(is_above => is_above)
}

test "on a phone, the map, the gauges and a fence's row are in view together, and a tap keeps it up" {
  set_time_limit(120s)
  tab = open_touch_screen(390, 800)
  plant_and_remove(tab, 24, 14, 36, "Spring", "Winter")
  plan_season(tab, "Autumn")
  expect tab.bounding_box(css(".masthead")).y == 0.0
  boxes = tab.bounding_boxes(css(".map, .gauge, .fences li"))
  expect boxes.size == 4
  for box in boxes {
    expect is_in_view(box, 390, 800)
    expect not box.overlaps(tab.bounding_box("Start the seasons"))
  }

  tab.tap("Keep up fence 1, of 22 m")
  expect fence_list(tab) == ["22 m, all year"]
}

test "the gauges and the fences come before the story only on a phone, and only while planning" {
  set_time_limit(120s)
  tab = open_tab("/")
  drag(tab, 24, 14, 24, 36)
  plan_season(tab, "Summer")
  expect are_stacked(tab, ["h2", ".goals", ".so-far", ".gauge", ".fences"])
  tab.resize(390, 800)
  expect are_stacked(tab, [".seasons", ".gauge", ".fences", ".so-far", "h2", ".goals"])

  // Tab follows the order that's shown.
  tab.press_in("Winter: Steady north-west wind", "tab")
  expect tab.is_focused("Remove fence 1, of 22 m")
  run_to(tab, 1)
  expect are_stacked(tab, [".seasons", "h2", ".gauge"])
}
