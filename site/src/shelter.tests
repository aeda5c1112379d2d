fn level_ground(depth: u8) -> Terrain {
  Terrain { depths: List.filled(cell_count, depth), fence_tops: List.filled(cell_count, u8(0)) }
}

fn sheltered_spots(terrain: Terrain, heading: Heading) -> List<(Int, Int)> {
  var spots = List<(Int, Int)>()
  for cell, is_calm in find_shelter(terrain, heading) {
    if is_calm { spots.push((column_of(cell), row_of(cell))) }
  }

  spots
}

expect sheltered_spots(level_ground(3), :east) == []

test "a fence shelters its own cell and its lee, whichever way the wind heads" {
  var terrain = level_ground(3)
  terrain.fence_tops[cell_at(10, 10)] = 7
  expect sheltered_spots(terrain, :east) == [(10, 10), (11, 10), (12, 10), (13, 10)]
  expect sheltered_spots(terrain, :north_west) == [(7, 7), (8, 8), (9, 9), (10, 10)]
}

test "a buried fence shelters nothing" {
  var terrain = level_ground(7)
  terrain.fence_tops[cell_at(10, 10)] = 7
  expect sheltered_spots(terrain, :east) == []
}

test "a dune shelters its lee, but not its crest" {
  var terrain = level_ground(0)
  terrain.depths[cell_at(10, 10)] = 3
  expect sheltered_spots(terrain, :south) == [(10, 11), (10, 12)]
}

test "a lee doesn't wrap round the map's edge" {
  var terrain = level_ground(0)
  terrain.depths[cell_at(94, 10)] = 9
  expect sheltered_spots(terrain, :east) == [(95, 10)]
}
