// Which touches are the map's. One finger that lands on it draws, and the rest are left to the
// browser, which cancels the drag if it scrolls or zooms.
import browser

// A finger is the primary one only if no other was down when it landed, on the map or off it.
pub fn is_second_finger(event: PointerEvent) -> Bool {
  event.touch and browser.event_of(event.handle)?.as<browser.PointerEvent>()?.is_primary == false
}

// The browser also gives the map a finger that lands just outside it.
pub fn is_beside_map(event: PointerEvent) -> Bool {
  event.touch and not (0.0 <= event.x <= event.width and 0.0 <= event.y <= event.height)
}

// Keeps the finger that's drawing from scrolling the page. The styles don't forbid scrolling, since
// Chromium would then refuse a pinch once that finger had begun to slide.
pub fn keep_page_still(touch: TouchEvent) {
  if touch.touches.size == 1 { touch.prevent_default() }
}
