import ./grid { column_of, row_of }

expect between(10, 10, 13, 14).length() == 5
expect between(10, 10, 11, 11).length() == 2
expect between(10, 5, 10, 45).cut_to(12) == between(10, 5, 10, 17)
expect between(5, 5, 9, 20).shifted(-8, 3) == between(0, 8, 4, 23)

test "a fence's cells run from end to end, close to its line and with no gap" (fence: Fence) {
  cells = fence.cells()
  expect cells.first() == fence.from.cell() and cells.last() == fence.to.cell()
  for i in 1..cells.size {
    (x, y) = (column_of(cells[i]), row_of(cells[i]))
    expect (x - column_of(cells[i - 1])).abs() + (y - row_of(cells[i - 1])).abs() == 1
    off_line = (x - fence.from.x) * (fence.to.y - fence.from.y)
      - (y - fence.from.y) * (fence.to.x - fence.from.x)
    expect off_line.abs() <= fence.length()
  }
}

test "a fence keeps its shape when it's shifted" (fence: Fence, dx: i8, dy: i8) {
  moved = fence.shifted(dx, dy)
  expect moved.to.x - moved.from.x == fence.to.x - fence.from.x
  expect moved.to.y - moved.from.y == fence.to.y - fence.from.y
}

// The sand lies level, at each of these depths for a season's eve and the 89 evenings after it.
fn level_evenings(depths: [u8]) -> List<Desert> {
  city = Area { x: 40, y: 20, width: 10, height: 20 }
  depths.flat_map(depth => List.filled(90, Desert(List.filled(cell_count, depth), city)))
}

test "fences that cross stand no taller than one" {
  tops = tops_of([between(0, 0, 2, 0), between(1, 0, 1, 1)], :spring, level_evenings([3]))
  expect tops[..4] == [15, 15, 15, 0] and tops.count(top => top > 0) == 4
}

test "a fence keeps the top that it went up with, and has none outside its seasons" {
  (fence, evenings) = (between(0, 0, 2, 0).during(:summer, :autumn), level_evenings([3, 5, 9, 1]))
  expect Season.all.map(season => tops_of([fence], season, evenings)[0]) == [0, 17, 17, 0]
}

test "where fences share a cell, the highest top counts, whether it's the older or the newer" {
  (older, newer) = (between(0, 0, 2, 0), between(2, 0, 4, 0).during(:summer, :winter))
  fences = each([older, newer], [newer, older])
  expect tops_of(fences, :summer, level_evenings([3, 8]))[1..4] == [15, 20, 20]
  expect tops_of(fences, :summer, level_evenings([3, 0]))[1..4] == [15, 15, 12]
}

test "a top is 255 at most" {
  tops = [242, 243, 244, 255].map(depth => {
    tops_of([between(0, 0, 2, 0)], :spring, level_evenings([u8(depth)]))[0]
  })

  expect tops == [254, 255, 255, 255]
}

test "a fence keeps its seasons when it's turned round, shifted or cut" (fence: Fence) {
  changed = each(fence.reversed(), fence.shifted(3, -2), fence.cut_to(5))
  expect (changed.first_season, changed.last_season) == (fence.first_season, fence.last_season)
}
