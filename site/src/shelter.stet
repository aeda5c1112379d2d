// Which spots the wind can't reach.
import ./grid { Cell, Heading, cell_at, cell_count, column_of, columns, is_on_map, row_of }

// For each cell, the depth of its sand, and the height of any fence's top, which is otherwise 0.
// Both are in slabs above the city's floors.
pub data Terrain { depths: List<u8>, fence_tops: List<u8> }
  where depths.size == cell_count and fence_tops.size == cell_count

// A spot is sheltered if a fence stands out of its sand, or if it's in the lee of a fence or a
// dune. A lee slopes down from the top of whatever casts it, by one slab for each cell.
pub spec fn is_sheltered(terrain: Terrain, heading: Heading, cell: Cell) -> Bool {
  terrain.fence_tops[cell] > terrain.depths[cell]
    or any distance in 1..columns { casts_lee(terrain, heading, cell, distance) }
}

spec fn casts_lee(terrain: Terrain, heading: Heading, cell: Cell, distance: Int) -> Bool {
  x = column_of(cell) - distance * heading.dx
  y = row_of(cell) - distance * heading.dy
  if not is_on_map(x, y) { return false }
  upwind = y * columns + x
  surface = terrain.depths[cell]
  terrain.depths[upwind] - distance > surface or terrain.fence_tops[upwind] - distance > surface
}

// Says for each cell whether it's sheltered from a wind with this heading.
pub fn find_shelter(terrain: Terrain, heading: Heading) -> List<Bool> {
  claim result.size == cell_count
  claim every cell: Cell { result[cell] == is_sheltered(terrain, heading, cell) }

  tops = List.filled_by(cell_count, cell => max(terrain.depths[cell], terrain.fence_tops[cell]))
  highest = tops.max() else panic("the map has cells")
  List.filled_by(cell_count, cell => {
    depth = terrain.depths[cell]
    tops[cell] > depth or is_in_lee(tops, highest, heading, cell)
  })
}

// Looks upwind only as far as the highest thing on the map could cast its lee.
fn is_in_lee(tops: [u8], highest: u8, heading: Heading, cell: Cell) -> Bool {
  surface = Int(tops[cell])
  for distance in 1..highest - surface {
    x = column_of(cell) - distance * heading.dx
    y = row_of(cell) - distance * heading.dy
    if not is_on_map(x, y) { return false }
    if tops[cell_at(x, y)] > surface + distance { return true }
  }

  false
}
