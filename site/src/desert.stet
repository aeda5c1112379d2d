// The desert, and what one day's wind does to it. This follows Werner's slab model of dunes (1995):
// the wind lifts slabs from open spots and drops them downwind, and then steep slopes slide.
import ./dice { Dice }
import ./flight { Air, can_fly, can_fly_in }
import ./grid { Area, Cell, Heading, cell_at, cell_count, column_of, is_on_map, row_of }
import ./sand { Sand }
import ./shelter { Terrain, find_shelter, is_sheltered }
import ./weather { Wind }

// Sand slides if it stands more than this many slabs above the next cell.
const steepest_step = 2

// The desert beyond the border feeds each cell on the upwind edge until it's this deep.
const depth_beyond_border = 5

// A loose bound, which shows that the counts of slabs can't overflow in a year.
pub const most_blown_in_a_day = depth_beyond_border * cell_count

// Depths are kept in bytes, so the wind leaves a slab where it is if it would land on a pile this
// tall. The tallest that any plan has been seen to raise is 32.
const tallest_pile = 255

// The slabs that lay over the city at the start are kept apart, to show where they end up. They
// move just as the rest do.
pub type Desert { pub readonly city_sand: Sand, pub readonly other_sand: Sand }
  claim every cell: Cell {
    @city_sand.depths[cell] + @other_sand.depths[cell] <= tallest_pile
  }
  // None of the sand that blows in is taken for the city's.
  claim @city_sand.blown_in == 0

pub fn Desert.new(depths: [u8], city: Area) -> Desert {
  require depths.size == cell_count
  claim every cell: Cell { result.depth(cell) == depths[cell] }
  claim every cell: Cell {
    result.city_sand.depths[cell] == if city.has(cell) { depths[cell] } else { 0 }
  }

  claim result.has_no_crossings()

  Desert {
    city_sand: Sand(List.filled_by(cell_count, cell => if city.has(cell) {
      depths[cell]
    } else {
      0
    })),
    other_sand: Sand(List.filled_by(cell_count, cell => if city.has(cell) {
      0
    } else {
      depths[cell]
    })),
  }
}

pub fn Desert.depth(self, cell: Cell) -> Int {
  Int(@city_sand.depths[cell]) + @other_sand.depths[cell]
}

pub fn Desert.depths(self) -> List<u8> {
  claim result.size == cell_count and every cell: Cell { result[cell] == @depth(cell) }

  List.filled_by(cell_count, cell => u8(@depth(cell)))
}

pub fn Desert.at_start(self) -> Int { @city_sand.at_start + @other_sand.at_start }
pub fn Desert.blown_in(self) -> Int { @city_sand.blown_in + @other_sand.blown_in }
pub fn Desert.blown_out(self) -> Int { @city_sand.blown_out + @other_sand.blown_out }

pub spec fn Desert.first_counts(self) -> (Int, Int) { (@city_sand.at_start, @other_sand.at_start) }

pub spec fn Desert.has_no_crossings(self) -> Bool {
  @other_sand.blown_in == 0 and @other_sand.blown_out == 0 and @city_sand.blown_out == 0
}

pub fn Desert.on_map(self) -> Int {
  claim result == range_list(0, cell_count).sum(cell => @depth(cell))
  claim result == @at_start() + @blown_in() - @blown_out()

  @city_sand.on_map() + @other_sand.on_map()
}

pub fn Desert.pass_day(edit self, wind: Wind, fence_tops: [u8], luck: u32) {
  require fence_tops.size == cell_count
  claim @first_counts() == old @first_counts()
  claim @other_sand.blown_in <= old @other_sand.blown_in + most_blown_in_a_day

  spec dawn = Terrain { depths: old @depths(), fence_tops }
  spec sheltered = find_shelter(dawn, wind.heading)

  // Each slab that moves is either blown from a spot that's open and had sand at dawn, or slides
  // down a steep slope.
  claim never uses Sand.move except [Desert.move_slab]
  claim before Desert.move_slab(desert, from, to, _) {
    can_be_blown(dawn, wind.heading, from, to) or desert.can_slide(from, to)
  }

  // So sheltered ground is never laid bare, whatever the wind.
  claim every cell: Cell {
    if is_sheltered(dawn, wind.heading, cell) { @keeps_cover(old self, cell) }
  }

  // A slab is only counted out if it flew to the border, and in if it flew onto the map from
  // beyond it.
  claim before Sand.move(_, from, to) {
    if to is none {
      can_fly(sheltered, wind.heading, column_of(from), row_of(from), none)
    }
  }

  claim before Sand.bring_in(_, to) { can_blow_in(sheltered, wind.heading, to) }

  // Those calls account for every change, so there's no other way for sand to move or be counted.
  claim @is_accounted_for(old self)

  // Nor can the count be started afresh.
  claim never uses Sand.new

  @blow(wind, Terrain { depths: @depths(), fence_tops }, luck)
  @settle(~luck)
}

// The desert as it will be after a day.
pub fn Desert.next_evening(self, wind: Wind, fence_tops: [u8], luck: u32) -> Desert {
  require fence_tops.size == cell_count

  var desert = self
  desert.pass_day(wind, fence_tops, luck)
  desert
}

// Whether every depth and both counts have changed by just what the calls so far have moved.
spec fn Desert.is_accounted_for(self, earlier: Desert) -> Bool {
  @blown_in() == earlier.blown_in() + Sand.bring_in.calls.size
    and @blown_out() == earlier.blown_out() + slabs_sent_to(none)
    and every cell: Cell {
      @depth(cell) == earlier.depth(cell) + slabs_sent_to(cell) - Sand.move(from: cell).calls.size
    }
}

spec fn slabs_sent_to(landing: Cell?) -> Int {
  Sand.move(to: landing).calls.size + Sand.bring_in(to: landing).calls.size
}

spec fn can_be_blown(dawn: Terrain, heading: Heading, from: Cell, to: Cell?) -> Bool {
  not is_sheltered(dawn, heading, from)
    and dawn.depths[from] > 0
    and can_fly(find_shelter(dawn, heading), heading, column_of(from), row_of(from), to)
}

spec fn Desert.can_slide(self, from: Cell, to: Cell?) -> Bool {
  lower = to else return false
  (column_of(from) - column_of(lower)).abs() + (row_of(from) - row_of(lower)).abs() == 1
    and @depth(from) - @depth(lower) > steepest_step
}

// Whether a cell has lost no more than sliding can take, which is two slabs in a day, and never the
// last two.
pub spec fn Desert.keeps_cover(self, earlier: Desert, cell: Cell) -> Bool {
  @depth(cell) >= earlier.depth(cell) - 2 and @depth(cell) >= min(earlier.depth(cell), 2)
}

// Shelter is judged from the terrain at dawn, so the depths at dusk don't depend on the order in
// which the cells are taken.
fn Desert.blow(edit self, wind: Wind, dawn: Terrain, luck: u32) {
  proved require every cell: Cell { dawn.depths[cell] == @depth(cell) }

  // A sheltered spot never loses sand to the wind, and no spot loses more than one slab in a day.
  claim every cell: Cell {
    if is_sheltered(dawn, wind.heading, cell) { @depth(cell) >= old @depth(cell) }
  }

  claim every cell: Cell { @depth(cell) >= old @depth(cell) - 1 }

  // Nor is a second slab lifted from any spot, and then replaced by another.
  claim before Desert.move_slab(_, from, _, _) { Desert.move_slab(from: from) never called }

  // Each slab leaves a spot that was open and had sand at dawn. So one that lands on bare ground
  // stays there, and can't come and go unseen between evenings.
  claim before Desert.move_slab(_, from, to, _) { can_be_blown(dawn, wind.heading, from, to) }

  claim @first_counts() == old @first_counts()
  claim @other_sand.blown_in <= old @other_sand.blown_in + most_blown_in_a_day

  sheltered = find_shelter(dawn, wind.heading)
  air = Air { heading: wind.heading, depths: dawn.depths, sheltered }
  for cell in 0..cell_count {
    invariant @is_accounted_for(old self)
    invariant @first_counts() == old @first_counts()
    invariant @other_sand.blown_in <= old @other_sand.blown_in + depth_beyond_border * cell
    invariant every other: Cell {
      @depth(other)
        >= dawn.depths[other] - (if other < cell and not sheltered[other] { 1 } else { 0 })
    }

    var dice = Dice(luck, cell)
    if dice.chance(wind.strength) and dawn.depths[cell] > 0 and not sheltered[cell] {
      landing = air.landing(column_of(cell), row_of(cell), edit dice)
      if @has_room_at(landing) { @move_slab(cell, landing, dice.next()) }
    }

    @feed_edge(cell, wind, air, edit dice)
  }
}

// Whether a slab can reach this landing from just beyond the upwind border.
spec fn can_blow_in(sheltered: [Bool], heading: Heading, landing: Cell?) -> Bool {
  require sheltered.size == cell_count

  any edge: Cell {
    (x, y) = (column_of(edge) - heading.dx, row_of(edge) - heading.dy)
    can_fly_in(sheltered, heading, x, y, landing)
  }
}

// Blows in sand from beyond the border, if this cell is on the upwind edge.
fn Desert.feed_edge(edit self, cell: Cell, wind: Wind, air: Air, edit dice: Dice) {
  claim every other: Cell { @depth(other) >= old @depth(other) }
  claim @first_counts() == old @first_counts()
  claim @other_sand.blown_in <= old @other_sand.blown_in + depth_beyond_border

  x = column_of(cell) - wind.heading.dx
  y = row_of(cell) - wind.heading.dy
  if is_on_map(x, y) { return }
  for _ in Int(air.depths[cell])..depth_beyond_border {
    invariant @is_accounted_for(old self)

    if not dice.chance(wind.strength) { continue }

    // A slab that swerves past the map never crosses its border.
    entry = air.next_cell(x, y, edit dice) else continue
    landing = air.landing_once_over(entry, edit dice)
    if @has_room_at(landing) { @other_sand.bring_in(landing) }
  }
}

// There's always room beyond the border.
fn Desert.has_room_at(self, landing: Cell?) -> Bool {
  if landing is some(cell) { @depth(cell) < tallest_pile } else { true }
}

// Lets one slab slide off each slope that's too steep. That's gravity's work, so it happens in
// shelter too. The second pass runs the other way, so that neither direction is favored.
fn Desert.settle(edit self, luck: u32) {
  // Sliding never uncovers the ground.
  claim every cell: Cell {
    if old @depth(cell) > 0 { @depth(cell) > 0 }
  }

  claim every cell: Cell { @keeps_cover(old self, cell) }
  claim before Desert.move_slab(desert, from, to, _) { desert.can_slide(from, to) }
  claim @first_counts() == old @first_counts()
  claim @other_sand.blown_in == old @other_sand.blown_in

  for turn in 0..2 * cell_count {
    invariant @is_accounted_for(old self)
    invariant every cell: Cell {
      passes = if turn > 2 * cell_count - 1 - cell { 2 } else if turn > cell { 1 } else { 0 }
      @depth(cell) >= old @depth(cell) - passes and @depth(cell) >= min(old @depth(cell), 2)
    }

    cell = if turn < cell_count { turn } else { 2 * cell_count - 1 - turn }
    var dice = Dice(luck, turn)
    if @slide_from(cell, dice.roll()) is some(lower) { @move_slab(cell, lower, dice.next()) }
  }
}

const sides: [Heading; 4] = [:east, :south, :west, :north]

// Returns the lowest cell beside this one, if the drop to it is too steep. The roll breaks ties.
fn Desert.slide_from(self, cell: Cell, roll: Size) -> Cell? {
  claim result is none or @can_slide(cell, result)

  var lowest: Cell? = none, to_beat = @depth(cell) - steepest_step
  for turn in 0..4 {
    side = sides[(roll + turn) % 4]
    x = column_of(cell) + side.dx
    y = row_of(cell) + side.dy
    if is_on_map(x, y) and @depth(cell_at(x, y)) < to_beat {
      lowest = cell_at(x, y)
      to_beat = @depth(cell_at(x, y))
    }
  }

  lowest
}

// A pile is well mixed, so each of its slabs is as likely to be the one that moves.
fn Desert.move_slab(edit self, from: Cell, to: Cell?, pick: u32) {
  proved require @depth(from) > 0 and @has_room_at(to)
  claim before Sand.move(_, source, landing) { source == from and landing == to }
  claim Sand.move.calls.size == 1

  if pick % @depth(from) < @city_sand.depths[from] {
    @city_sand.move(from, to)
  } else {
    @other_sand.move(from, to)
  }
}
