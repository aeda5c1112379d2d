import ./desert { Desert }
import ./digs/inn { inn }
import ./grid { cell_at, cell_count }

test "each slab is counted where it now lies" {
  var sand = copy Desert(List.filled(cell_count, u8(9)), inn.city).city_sand
  source = cell_at(40, 20)
  for to in [cell_at(27, 46), cell_at(26, 46), cell_at(65, 20), cell_at(64, 20)] {
    sand.move(source, to)
  }

  for _ in 0..3 { sand.move(source, none) }
  expect Whereabouts(inn, sand)
    == Whereabouts { city: 29 * 26 * 9 - 6, camp: 1, desert: 2, over_border: 3 }
}
