import ./grid { columns, rows }

const city = Area { x: 40, y: 20, width: 10, height: 20 }
const no_fences = List.filled(cell_count, u8(0))

fn sheet(depth: u8) -> Desert { Desert(List.filled(cell_count, depth), city) }

// A fence from the north edge to the south.
fn fence_across(x: Int, top: u8) -> List<u8> {
  List.filled_by(cell_count, cell => if column_of(cell) == x { top } else { 0 })
}

fn slabs_on(desert: Desert, area: Area) -> Int { area.cells().sum(cell => desert.depth(cell)) }

test "the city's sand is the sand that starts on the city" {
  desert = sheet(3)
  expect (desert.city_sand.on_map(), desert.other_sand.on_map()) == (600, 16_680)
}

test "a calm leaves level sand alone" {
  var desert = sheet(3)
  desert.pass_day(Wind { heading: :east, strength: 0 }, no_fences, 1)
  expect desert == sheet(3)
}

test "a gale strips every open spot, and no sheltered one" {
  var desert = sheet(1)
  desert.pass_day(Wind { heading: :east, strength: 100 }, fence_across(30, 6), 1)

  // The fence shelters columns 30 to 34, and no sand gets past it to land in column 35.
  expect slabs_on(desert, Area { x: 32, y: 0, width: 3, height: rows }) == 3 * rows
  expect slabs_on(desert, Area { x: 35, y: 0, width: 1, height: rows }) == 0
}

test "sand moves the way that the wind heads" {
  heading = each(Heading.all)
  round_the_middle = Area { x: 46, y: 28, width: 5, height: 5 }
  var desert = Desert(List.filled(cell_count, u8(1)), round_the_middle)
  desert.pass_day(Wind { heading, strength: 100 }, no_fences, 1)
  var traveled = 0
  for cell, slabs in desert.city_sand.depths {
    traveled += slabs * ((column_of(cell) - 48) * heading.dx + (row_of(cell) - 30) * heading.dy)
  }

  expect traveled >= round_the_middle.size()
}

test "sand comes in over the upwind border and leaves over the downwind one" {
  var desert = sheet(0)
  desert.pass_day(Wind { heading: :east, strength: 100 }, fence_across(2, 9), 1)
  expect desert.blown_in() == depth_beyond_border * rows
  expect slabs_on(desert, Area { x: 0, y: 0, width: 5, height: rows }) == desert.on_map()

  edge = List.filled_by(cell_count, cell => if column_of(cell) == columns - 1 { u8(1) } else { 0 })
  var leaving = Desert(edge, city)
  leaving.pass_day(Wind { heading: :east, strength: 100 }, fence_across(2, 9), 1)
  expect leaving.blown_out() == desert.blown_out() + rows
}

test "sand that swerves past the map is counted neither in nor out" {
  // Every cell is fenced, so whatever comes over the map stays there.
  var desert = sheet(0)
  desert.pass_day(Wind { heading: :south_east, strength: 100 }, List.filled(cell_count, u8(12)), 1)
  expect desert.on_map() > 0
  expect (desert.blown_in(), desert.blown_out()) == (desert.on_map(), 0)
}

test "a fence builds a dune, and starves the ground behind its lee" {
  var desert = sheet(3)
  for day in 0..50 {
    desert.pass_day(Wind { heading: :east, strength: 60 }, fence_across(30, 14), u32(day))
  }

  expect slabs_on(desert, Area { x: 29, y: 0, width: 3, height: rows }) > 3 * rows * 8
  expect slabs_on(desert, Area { x: 44, y: 10, width: 2, height: 40 }) == 0
}

test "a tower slumps until no slope is too steep" {
  var depths = List.filled(cell_count, u8(0))
  depths[cell_at(10, 10)] = 7
  var desert = Desert(depths, city)
  for day in 0..3 { desert.settle(u32(day)) }
  expect desert.depth(cell_at(10, 10)) == 3
  expect [(9, 10), (11, 10), (10, 9), (10, 11)].all(((x, y)) => desert.depth(cell_at(x, y)) == 1)
}

// No plan that's been tried comes near this, but depths are kept in bytes.
test "a pile that's as tall as can be takes no more, from the map or from beyond it" {
  heading = each(Heading.east, Heading.north_west)
  var desert = sheet(255)
  desert.pass_day(Wind { heading, strength: 100 }, no_fences, 1)
  expect desert.blown_out() > 0 and desert.depths().sum(depth => Int(depth)) == desert.on_map()

  wall = List.filled_by(cell_count, cell => if column_of(cell) == 1 { u8(255) } else { 0 })
  var walled = Desert(wall, city)
  walled.pass_day(Wind { heading: :east, strength: 100 }, no_fences, 1)
  expect walled.blown_in() > 0 and walled.depths().sum(depth => Int(depth)) == walled.on_map()
}

test "a pile is well mixed, so the city's sand leaves it in proportion" {
  var mixed = sheet(3)
  (inside, outside) = (cell_at(40, 20), cell_at(39, 20))
  mixed.move_slab(inside, outside, 0)
  var times_taken = 0
  for pick in 0..400 {
    var desert = copy mixed
    desert.move_slab(outside, none, u32(pick))
    times_taken += desert.city_sand.blown_out
  }

  expect times_taken == 100
}
