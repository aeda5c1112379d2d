test "slabs are counted as they cross the border, and not as they move within it" {
  var sand = Sand(List.filled(cell_count, u8(2)))
  sand.move(5, 6)
  sand.move(5, none)
  sand.bring_in(7)
  sand.bring_in(7)
  sand.bring_in(none)
  expect sand.depths[4..9] == [2, 0, 3, 4, 2]
  expect (sand.at_start, sand.blown_in, sand.blown_out, sand.on_map()) == (11_520, 3, 2, 11_521)
}
