// Placing fences by dragging, with a mouse or a finger.
import ../../draft { finger_reach, pointer_reach }
import ../../grid { Spot, columns, rows }
import ../../planning
import ./cursor { map_cursor }
import ./fingers

pub helper map_pointer(cursor: map_cursor) {
  // The id of the pointer that's down on the map. Only that one can move a fence.
  var pressed: Int? = none

  pub live is_down = @pressed is not none

  pub fn press(event: PointerEvent) {
    // The first finger stays `pressed` until it lifts, so that it doesn't scroll the page if it's
    // left on its own again.
    if fingers.is_second_finger(event) {
      planning.let_go()
      return
    }

    if event.button != 0 or @is_down or fingers.is_beside_map(event) { return }
    @pressed = event.id
    cursor.move_to(spot_under(event))
    planning.pick_up(cursor.spot, if event.touch { finger_reach } else { pointer_reach })
  }

  // A mouse that's only passing over leaves alone a fence that the keyboard has picked up.
  pub fn follow(event: PointerEvent) {
    is_following = if @pressed is some(id) { id == event.id } else { planning.draft is none }
    if is_following and spot_under(event) != cursor.spot { cursor.move_to(spot_under(event)) }
  }

  pub fn release(event: PointerEvent) {
    if @pressed != event.id { return }
    @pressed = none
    planning.put_down()
  }

  pub fn cancel(event: PointerEvent) {
    if @pressed == event.id { let_go() }
  }

  pub fn let_go() {
    @pressed = none
    planning.let_go()
  }
}

fn spot_under(event: PointerEvent) -> Spot {
  Spot {
    x: (event.x * F64(columns) / event.width).floor().to_int_clamped(0, columns - 1),
    y: (event.y * F64(rows) / event.height).floor().to_int_clamped(0, rows - 1),
  }
}
