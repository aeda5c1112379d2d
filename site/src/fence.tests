import ./grid { column_of, row_of }

expect between(10, 10, 13, 14).length() == 5
expect between(10, 10, 11, 11).length() == 2
expect between(10, 5, 10, 45).cut_to(12) == between(10, 5, 10, 17)
expect between(5, 5, 9, 20).shifted(-8, 3) == between(0, 8, 4, 23)

test "a fence's cells run from end to end, close to its line and with no gap" (fence: Fence) {
  cells = fence.cells()
  expect cells.first() == fence.from.cell() and cells.last() == fence.to.cell()
  for i in 1..cells.size {
    (x, y) = (column_of(cells[i]), row_of(cells[i]))
    expect (x - column_of(cells[i - 1])).abs() + (y - row_of(cells[i - 1])).abs() == 1
    off_line = (x - fence.from.x) * (fence.to.y - fence.from.y)
      - (y - fence.from.y) * (fence.to.x - fence.from.x)
    expect off_line.abs() <= fence.length()
  }
}

test "a fence keeps its shape when it's shifted" (fence: Fence, dx: i8, dy: i8) {
  moved = fence.shifted(dx, dy)
  expect moved.to.x - moved.from.x == fence.to.x - fence.from.x
  expect moved.to.y - moved.from.y == fence.to.y - fence.from.y
}

test "fences that cross stand no taller than one" {
  tops = tops_of([between(0, 0, 2, 0), between(1, 0, 1, 1)], List.filled(cell_count, u8(3)))
  expect tops[..4] == [15, 15, 15, 0] and tops.count(top => top > 0) == 4
}
