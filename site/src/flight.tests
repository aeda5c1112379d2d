const bare = List.filled(cell_count, u8(0))
const sandy = List.filled(cell_count, u8(1))
const open = List.filled(cell_count, false)

// Where a thousand slabs end up, which all leave from (x, y).
fn landings(air: Air, x: Int, y: Int) -> List<Cell?> {
  List.filled_by(1000, slab => {
    var dice = Dice(5, slab)
    air.landing(x, y, edit dice)
  })
}

fn count_in_column(ends: [Cell?], x: Int) -> Int {
  ends.count(end => end is some(cell) and column_of(cell) == x)
}

test "a slab drops in the first shelter, and none gets past it to the border" {
  wall = List.filled_by(cell_count, cell => column_of(cell) >= 90)
  ends = landings(Air { heading: :east, depths: bare, sheltered: wall }, 85, 30)
  expect ends.all(end => end is some(cell) and 85 < column_of(cell) <= 90)
  expect count_in_column(ends, 90) > 800
}

test "about half of the slabs stick to the first sand, and few to bare ground" {
  over_sand = landings(Air { heading: :east, depths: sandy, sheltered: open }, 10, 30)
  over_ground = landings(Air { heading: :east, depths: bare, sheltered: open }, 10, 30)
  expect 430 < count_in_column(over_sand, 11) < 530
  expect 15 < count_in_column(over_ground, 11) < 45
}

test "a tenth of the slabs swerve to each side" {
  calm = List.filled(cell_count, true)
  ends = landings(Air { heading: :east, depths: bare, sheltered: calm }, 10, 30)
  counts = [29, 30, 31].map(y => ends.count(end => end == cell_at(11, y)))
  expect counts.sum() == 1000 and 70 < counts[0] < 130 and 70 < counts[2] < 130
}

test "a slab leaves over each border from the last cell, and lands on that cell from the one before" {
  (heading, x, y) = each(
    (Heading.east, 95, 30),
    (Heading.south, 40, 59),
    (Heading.west, 0, 30),
    (Heading.north, 40, 0),
  )

  air = Air { heading, depths: bare, sheltered: List.filled(cell_count, true) }
  expect landings(air, x, y).all(end => end is none)
  ends = landings(air, x - heading.dx, y - heading.dy)
  expect ends.all(end => end is not none) and ends.has(cell_at(x, y))
}

test "a slab from beyond a corner lands in it, unless it swerves past" {
  air = Air { heading: :south_east, depths: bare, sheltered: List.filled(cell_count, true) }
  ends = landings(air, -1, -1)
  expect ends.all(end => end is none or end == 0)
  expect 750 < ends.count(end => end == 0) < 850
}

test "a slab lands downwind of where it rose" (heading: Heading, from: Cell, seed: u32) {
  var dice = Dice(seed, 0)
  air = Air { heading, depths: sandy, sheltered: open }
  if air.landing(column_of(from), row_of(from), edit dice) is some(to) {
    (east, south) = (column_of(to) - column_of(from), row_of(to) - row_of(from))
    expect east * heading.dx + south * heading.dy > 0
  }
}
