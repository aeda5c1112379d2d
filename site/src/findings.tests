import ./digs/inn { inn }
import ./fence { between }

expect [0, 2, 3, 5, 6, 9, 10].map(score => stars(inn, score)) == [0, 0, 1, 1, 2, 2, 3]
expect [0, 3, 9, 10].map(score => next_target(inn, score)) == [3, 6, 10, none]

test "a room's progress follows the sand on its floor, day by day" {
  year = Year.run(inn, inn.foremans_fences)
  for i, room in inn.rooms {
    var expected = Progress.unseen
    for day, desert in year.evenings {
      bare_cells = room.floor.cells().count(cell => desert.depth(cell) == 0)
      expected = match expected {
        :discovered(_) => expected
        :bare(6) if bare_cells == room.floor.size() => :discovered(day)
        :bare(days) if bare_cells == room.floor.size() => :bare(days + 1)
        _ if bare_cells == room.floor.size() => :bare(0)
        :unseen if bare_cells == 0 => :unseen
        else => :glimpsed
      }

      expect progress_of(inn, year, i, day) == expected
    }
  }
}

test "rooms score nothing if the camp is buried" {
  year = Year.run(inn, [between(24, 14, 24, 46)])
  expect year.rooms_found(year.last_day()) == 8 and score(year) == 0
}
