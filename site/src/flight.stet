// How far a slab travels once it's in the air.
import ./dice { Dice }
import ./grid { Cell, Heading, cell_at, is_on_map }
import ./weather { veer }

// Sand bounces off hard ground and sticks to other sand, which is why it gathers into dunes.
const chance_to_land_on_sand = 48
const chance_to_land_on_bare_ground = 3
const swerving_chance = 10

// The wind's heading, and the ground as it was at dawn.
pub data Air { heading: Heading, depths: [u8], sheltered: [Bool] }

// Follows a slab downwind from (x, y), a cell at a time. It drops in the first shelter that it
// meets, if it hasn't landed before. Returns none if it crosses the border.
pub fn Air.landing(self, x: Int, y: Int, edit dice: Dice) -> Cell? {
  var at_x = x, at_y = y
  loop {
    step = veer(@heading, swerving_chance, edit dice)
    at_x += step.dx
    at_y += step.dy
    if not is_on_map(at_x, at_y) { return none }

    cell = cell_at(at_x, at_y)
    chance = if @depths[cell] > 0 { chance_to_land_on_sand } else { chance_to_land_on_bare_ground }
    if @sheltered[cell] or dice.chance(chance) { return cell }
  }
}
