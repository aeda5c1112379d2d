// The layer of the map on which fences are placed, by pointer or by keyboard.
import browser
import ../draft { fence_near, finger_reach, pointer_reach }
import ../expedition
import ../grid { Spot, columns, rows }
import ../planning
import ./pin { Pin }

// With Shift held, an arrow key moves the cursor this many cells.
const long_stride = 5

pub view Fencing() {
  var cursor = Spot { x: 20, y: 10 }

  // Only the pointer that picked up a fence can move it.
  var holder: Int? = none

  fn move_cursor(spot: Spot) {
    @cursor = spot
    planning.drag_to(spot)
  }

  fn press(event: PointerEvent) {
    if is_second_finger(event) {
      planning.let_go()
      return
    }

    if event.button != 0 or @holder is not none or is_beside_map(event) { return }
    @holder = event.id
    @cursor = spot_under(event)
    planning.pick_up(@cursor, if event.touch { finger_reach } else { pointer_reach })
  }

  fn follow(event: PointerEvent) {
    is_following = if @holder is some(id) { id == event.id } else { planning.draft is none }
    if is_following and spot_under(event) != @cursor { move_cursor(spot_under(event)) }
  }

  fn release(event: PointerEvent, is_finished: Bool) {
    if @holder != event.id { return }
    @holder = none
    if is_finished { planning.put_down() } else { planning.let_go() }
  }

  // One finger draws. Any other touch is left to the browser, which cancels the drag if it scrolls
  // or zooms. With `touch-action: pinch-zoom` it doesn't, once the first finger has begun to slide.
  fn keep_page_still(touch: TouchEvent) {
    if @holder is not none and touch.touches.size == 1 { touch.prevent_default() }
  }

  fn press_key(event: KeyEvent) {
    stride = if event.shift { long_stride } else { 1 }
    match event.key {
      "ArrowLeft" => move_cursor(Spot.nearest(@cursor.x - stride, @cursor.y))
      "ArrowRight" => move_cursor(Spot.nearest(@cursor.x + stride, @cursor.y))
      "ArrowUp" => move_cursor(Spot.nearest(@cursor.x, @cursor.y - stride))
      "ArrowDown" => move_cursor(Spot.nearest(@cursor.x, @cursor.y + stride))
      "Enter" | " " => if planning.draft is none {
        planning.pick_up(@cursor, pointer_reach)
      } else {
        planning.put_down()
      }
      "Escape" => planning.let_go()
      "Delete" | "Backspace" => planning.discard(@cursor)
      else => return
    }

    event.prevent_default()
  }

  <div
    class="fencing"
    class.over-fence={fence_near(planning.plan, planning.season, @cursor) is not none}
    aria-disabled={not planning.is_ready}
    role="application"
    tabindex="0"
    aria-label="Fences. Arrow keys move, Enter starts or ends a fence, and Delete removes one."
    on.pointerdown={press(event)}
    on.pointermove={follow(event)}
    on.pointerup={release(event, true)}
    on.pointercancel={release(event, false)}
    on.mount={element.on_touchmove(touch => keep_page_still(touch), passive: false)}
    on.keydown={press_key(event)}
    on.blur={
      @holder = none
      planning.let_go()
    }
  >
    if planning.is_ready { <Lengths/> }
    <Pin at={@cursor.middle()} class="cursor" aria-live="polite">
      <span class="sr-only">"{@cursor.x} m east, {@cursor.y} m south"</span>
    </Pin>
  </div>
}

view Lengths() {
  for i, fence in planning.fences key i {
    (x, y) = fence.point_at(0.5)
    <Pin
      at={(x.clamp(2.5, F64(columns) - 2.5), y.clamp(1.2, F64(rows) - 1.2))}
      class="fence-length"
    >
      "{fence.length()} m"
    </Pin>
  }
  if planning.plan.fences.is_empty() and planning.draft is none {
    <Pin at={expedition.dig.foremans_fences[0].point_at(0.5)} class="invitation">
      "Drag a fence" <br/> "across the wind"
    </Pin>
  }
}

// A finger is the primary one only if no other was down when it landed, on the map or off it.
fn is_second_finger(event: PointerEvent) -> Bool {
  event.touch and browser.event_of(event.handle)?.as<browser.PointerEvent>()?.is_primary == false
}

// The browser also gives the map a finger that lands just outside it.
fn is_beside_map(event: PointerEvent) -> Bool {
  event.touch and not (0.0 <= event.x <= event.width and 0.0 <= event.y <= event.height)
}

fn spot_under(event: PointerEvent) -> Spot {
  Spot {
    x: (event.x * F64(columns) / event.width).floor().to_int_clamped(0, columns - 1),
    y: (event.y * F64(rows) / event.height).floor().to_int_clamped(0, rows - 1),
  }
}
