// What the page's tests share. A cell is given by its column and row.
import test_tabs { BoundingBox, BrowserTab, TestColor, becomes_true, css, open_blank_tab }

// Opening the page

pub fn open_touch_screen(width: Int, height: Int) -> BrowserTab {
  tab = open_blank_tab()
  tab.add_touch_screen()
  tab.resize(width, height)
  tab.visit("/")
  tab
}

// Opens the page in a browser that has saved this text.
pub fn open_saved(text: Str) -> BrowserTab {
  tab = open_blank_tab()
  tab.store(:local, "expedition", text)
  tab.visit("/")
  tab
}

// Pressing its controls

pub fn choose_dig(tab: BrowserTab, title: Str) { tab.click(css("nav button", showing: title)) }

// Presses a season's button, such as "Autumn", and doesn't wait for its desert.
pub fn press_season(tab: BrowserTab, title: Str) {
  tab.click(css(".seasons button[aria-label^={title}]"))
}

pub fn wait_for_desert(tab: BrowserTab) {
  expect becomes_true(1s, () => tab.count(css(".map.blank")) == 0)
}

pub fn plan_season(tab: BrowserTab, title: Str) {
  press_season(tab, title)
  wait_for_desert(tab)
}

// Starts the seasons, and stops the time-lapse at a day.
pub fn run_to(tab: BrowserTab, day: Int) {
  tab.click("Start the seasons")
  expect becomes_true(1s, () => tab.is_visible("Pause"))
  tab.click("Pause")
  tab.type("Day", "{day}")
}

// The keys have spaces between them, as in "enter shift+down".
pub fn press_keys(tab: BrowserTab, keys: Str) {
  for key in keys.words() { tab.press(key) }
}

// Pointing at the map

fn pixel_of(tab: BrowserTab, x: Int, y: Int) -> (F64, F64) {
  map = tab.bounding_box(css(".map"))
  ((F64(x) + 0.5) * map.width / 96.0, (F64(y) + 0.5) * map.height / 60.0)
}

pub fn point_at_cell(tab: BrowserTab, x: Int, y: Int) {
  (left, top) = pixel_of(tab, x, y)
  tab.point_at(css(".map"), left, top)
}

// Drags with the mouse, and doesn't let go.
pub fn drag_and_hold(tab: BrowserTab, x1: Int, y1: Int, x2: Int, y2: Int) {
  point_at_cell(tab, x1, y1)
  tab.pointer_down()
  point_at_cell(tab, x2, y2)
}

pub fn drag(tab: BrowserTab, x1: Int, y1: Int, x2: Int, y2: Int) {
  drag_and_hold(tab, x1, y1, x2, y2)
  tab.pointer_up()
}

// They are 10, 12 and 14 m long.
pub fn plant_three(tab: BrowserTab) {
  for (x, y) in [(10, 15), (30, 17), (50, 19)] { drag(tab, x, 5, x, y) }
}

// Plants a fence down a column in one season, and removes it in a later one.
pub fn plant_and_remove(tab: BrowserTab, x: Int, y1: Int, y2: Int, planted: Str, removed: Str) {
  plan_season(tab, planted)
  drag(tab, x, y1, x, y2)
  plan_season(tab, removed)
  tab.click("Remove fence 1, of {y2 - y1} m")
}

pub fn land_finger(tab: BrowserTab, x: Int, y: Int, finger: Int = 1) {
  (left, top) = pixel_of(tab, x, y)
  tab.finger_down(css(".map"), left, top, finger: finger)
}

pub fn slide_finger(tab: BrowserTab, x: Int, y: Int) {
  (left, top) = pixel_of(tab, x, y)
  tab.finger_move(css(".map"), left, top)
}

pub fn drag_finger(tab: BrowserTab, x1: Int, y1: Int, x2: Int, y2: Int) {
  land_finger(tab, x1, y1)
  slide_finger(tab, x2, y2)
  tab.finger_up()
}

// Slides a finger between two points of the window, whatever is under it.
pub fn swipe(tab: BrowserTab, from: (F64, F64), to: (F64, F64)) {
  page = tab.bounding_box(css("html"))
  tab.finger_down(css("html"), from.0 - page.x, from.1 - page.y)
  tab.finger_move(css("html"), to.0 - page.x, to.1 - page.y)
  tab.finger_up()
}

// Reading the page

pub const waiting_notice =
  "Working out how the sand will lie. You can change the fences once it's ready."

pub fn text_of(tab: BrowserTab, selector: Str) -> Text { tab.texts(css(selector)).join("; ") }

// The dig's title while planning, and the day while watching.
pub fn heading(tab: BrowserTab) -> Text { text_of(tab, "h2") }

pub fn season_shown(tab: BrowserTab) -> Text { text_of(tab, ".prompt h3, .eve") }

pub fn reed_left(tab: BrowserTab) -> Text { text_of(tab, ".reed-left") }

pub fn camp_depth(tab: BrowserTab) -> Text { text_of(tab, ".camp-depth") }

pub fn gauges(tab: BrowserTab) -> Text { text_of(tab, ".so-far summary, .camp-depth, .reed-left") }

// This visits every season, and ends on spring.
pub fn reed_by_season(tab: BrowserTab) -> List<Int?> {
  ["Winter", "Autumn", "Summer", "Spring"]
    .map(season => {
      plan_season(tab, season)
      reed_left(tab).cut(' ').0.to_int()
    })
    .reversed()
}

// Each row of the list, such as "16 m, all year".
pub fn fence_list(tab: BrowserTab) -> List<Text> {
  tab.texts(css(".fences :is(.meters, small)")).chunks(2).map(row => row.join(", "))
}

// Just the lengths in the list, such as "16 m".
pub fn fence_lengths(tab: BrowserTab) -> List<Text> { tab.texts(css(".fences .meters")) }

// The numbers of the rooms that are discovered, each with the day when it was.
pub fn rooms_found(tab: BrowserTab) -> List<Text> {
  days = tab.texts(css(".rooms .discovered small"))
  numbers = tab.texts(css(".rooms .discovered .number"))
  List.filled_by(days.size, i => "{numbers[i]} {days[i]}")
}

// Selects the stars on a dig's button, by its place in the row of digs.
fn stars_of(place: Int) -> Text { "nav button:nth-child({place}) .stars" }

pub fn inn_stars(tab: BrowserTab) -> Text? { tab.attribute(css(stars_of(1)), "aria-label") }

pub fn stars_by_dig(tab: BrowserTab) -> List<Int> {
  [1, 2, 3].map(place => tab.count(css("{stars_of(place)} .earned")))
}

pub fn messages(tab: BrowserTab) -> List<Text> { tab.texts(css("[data-kind]")) }

pub fn saved_text(tab: BrowserTab) -> Text? { tab.stored(:local, "expedition") }

// The color of one of the map's canvases, in the middle of a cell.
pub fn color_of(tab: BrowserTab, canvas: Str, x: Int, y: Int) -> TestColor {
  (left, top) = pixel_of(tab, x, y)
  tab.color_at(css(canvas), left, top)
}

pub fn is_fence_drawn(tab: BrowserTab, x: Int, y: Int) -> Bool {
  color_of(tab, "#marks", x, y).a == 255
}

pub fn is_in_view(box: BoundingBox, width: Int, height: Int) -> Bool {
  0.0 <= box.x <= F64(width) - box.width and 0.0 <= box.y <= F64(height) - box.height
}
