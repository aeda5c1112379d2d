// The spot on the map that the pointer and the arrow keys both move.
import ../../grid { Spot }
import ../../planning

pub helper map_cursor() {
  pub var spot = Spot { x: 20, y: 10 }

  // Any fence in hand comes too.
  pub fn move_to(spot: Spot) {
    @spot = spot
    planning.drag_to(spot)
  }
}
