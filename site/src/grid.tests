expect Heading.east.turned(1) == :south_east
expect Heading.east.turned(-1) == :north_east
expect Area { x: 94, y: 1, width: 2, height: 2 }.cells() == [190, 191, 286, 287]

test "half a turn heads the opposite way" (heading: Heading) {
  opposite = heading.turned(4)
  expect (opposite.dx, opposite.dy) == (-heading.dx, -heading.dy)
}

test "an area has just the cells that it lists" {
  area = Area { x: 3, y: 57, width: 5, height: 3 }
  for cell in 0..cell_count { expect area.has(cell) == area.cells().has(cell) }
}

test "a wind is named for where it comes from" (heading: Heading) {
  from_pole = ["south", "", "north"][heading.dy + 1]
  from_side = ["east", "", "west"][heading.dx + 1]
  expect heading.source == [from_pole, from_side].filter(word => word != "").join("-")
}
