// How far a slab travels once it's in the air.
import ./dice { Dice }
import ./grid { Cell, Heading, cell_at, cell_count, column_of, columns, is_on_map, row_of, rows }
import ./weather { veer }

// Sand bounces off hard ground and sticks to other sand, which is why it gathers into dunes.
const chance_to_land_on_sand = 48
const chance_to_land_on_bare_ground = 3
const swerving_chance = 10

// The wind's heading, and the ground as it was at dawn.
pub data Air { heading: Heading, depths: [u8], sheltered: [Bool] }
  where depths.size == cell_count and sheltered.size == cell_count

// Whether a slab that leaves (x, y) can end up at this landing, which is none beyond the border.
// Each step is to a cell that's downwind, and it flies over no shelter. So it only gets over the
// border along an open path that leads all the way there.
pub spec fn can_fly(sheltered: [Bool], heading: Heading, x: Int, y: Int, landing: Cell?) -> Bool {
  require sheltered.size == cell_count and -1 <= x <= columns and -1 <= y <= rows

  any step: Heading {
    step.is_close_to(heading) and can_end_at(sheltered, heading, x + step.dx, y + step.dy, landing)
  }
}

// The same, for a slab from beyond the border, which has to come over the map to count.
pub spec fn can_fly_in(
  sheltered: [Bool],
  heading: Heading,
  x: Int,
  y: Int,
  landing: Cell?,
) -> Bool {
  require sheltered.size == cell_count and -1 <= x <= columns and -1 <= y <= rows

  not is_on_map(x, y) and any step: Heading {
    step.is_close_to(heading)
      and is_on_map(x + step.dx, y + step.dy)
      and can_end_at(sheltered, heading, x + step.dx, y + step.dy, landing)
  }
}

// The same, for a slab that has just come over (x, y), and may drop there.
spec fn can_end_at(sheltered: [Bool], heading: Heading, x: Int, y: Int, landing: Cell?) -> Bool {
  require sheltered.size == cell_count
  decreases steps_left(heading, x, y)

  if not is_on_map(x, y) { return landing is none }
  cell = y * columns + x
  landing == cell
    or (not sheltered[cell] and any step: Heading {
      step.is_close_to(heading)
        and can_end_at(sheltered, heading, x + step.dx, y + step.dy, landing)
    })
}

// At most this many steps downwind take a slab off the map.
spec fn steps_left(heading: Heading, x: Int, y: Int) -> Int {
  if is_on_map(x, y) { columns + rows - x * heading.dx - y * heading.dy } else { 0 }
}

// Follows a slab downwind from (x, y). Returns none if it crosses the border.
pub fn Air.landing(self, x: Int, y: Int, edit dice: Dice) -> Cell? {
  proved require -1 <= x <= columns and -1 <= y <= rows
  claim can_fly(@sheltered, @heading, x, y, result)

  @landing_once_over(try @next_cell(x, y, edit dice), edit dice)
}

// The cell that a slab comes over after (x, y), unless that step ends off the map.
pub fn Air.next_cell(self, x: Int, y: Int, edit dice: Dice) -> Cell? {
  step = veer(@heading, swerving_chance, edit dice)
  if is_on_map(x + step.dx, y + step.dy) { cell_at(x + step.dx, y + step.dy) } else { none }
}

// Follows a slab that has just come over this cell. It drops in the first shelter that it meets, if
// it hasn't landed before. Returns none if it crosses the border.
pub fn Air.landing_once_over(self, first: Cell, edit dice: Dice) -> Cell? {
  claim can_end_at(@sheltered, @heading, column_of(first), row_of(first), result)

  var cell = first
  loop {
    decreases steps_left(@heading, column_of(cell), row_of(cell))
    invariant every landing: Cell? {
      if can_end_at(@sheltered, @heading, column_of(cell), row_of(cell), landing) {
        can_end_at(@sheltered, @heading, column_of(first), row_of(first), landing)
      }
    }

    chance = if @depths[cell] > 0 { chance_to_land_on_sand } else { chance_to_land_on_bare_ground }
    if @sheltered[cell] or dice.chance(chance) { return cell }
    cell = try @next_cell(column_of(cell), row_of(cell), edit dice)
  }
}
