// Placing fences by keyboard.
import ../../draft { pointer_reach }
import ../../grid { Spot }
import ../../planning
import ./cursor { map_cursor }

// With Shift held, an arrow key moves the cursor this many cells.
const long_stride = 5

pub fn press(event: KeyEvent, cursor: map_cursor) {
  (x, y) = (cursor.spot.x, cursor.spot.y)
  stride = if event.shift { long_stride } else { 1 }
  match event.key {
    "ArrowLeft" => cursor.move_to(Spot.nearest(x - stride, y))
    "ArrowRight" => cursor.move_to(Spot.nearest(x + stride, y))
    "ArrowUp" => cursor.move_to(Spot.nearest(x, y - stride))
    "ArrowDown" => cursor.move_to(Spot.nearest(x, y + stride))
    "Enter" | " " => if planning.draft is none {
      planning.pick_up(cursor.spot, pointer_reach)
    } else {
      planning.put_down()
    }
    "Escape" => planning.let_go()
    "Delete" | "Backspace" => planning.discard(cursor.spot)
    else => return
  }

  event.prevent_default()
}
