import ./grid { cell_count }

const floor = Area { x: 10, y: 10, width: 3, height: 2 }

// In a diary, "." is an evening when the floor is bare, and "s" is one when a single slab lies in
// its far corner. There's always sand everywhere else.
fn evenings_of(diary: Str) -> List<Desert> {
  diary.bytes.map(mark => {
    var depths = List.filled_by(cell_count, cell => if floor.has(cell) { u8(0) } else { 1 })
    if mark == 's' { depths[cell_at(12, 11)] = 1 }
    Desert(depths, floor)
  })
}

expect discovery_day(evenings_of(""), floor, 3) is none
expect discovery_day(evenings_of("s..."), floor, 3) is none
expect discovery_day(evenings_of("s...."), floor, 3) == 4

test "one slab starts the count again" {
  expect discovery_day(evenings_of("s...s...s"), floor, 3) is none
  expect discovery_day(evenings_of("s...s....."), floor, 3) == 8
}

test "a room stays discovered when it's buried again" {
  expect discovery_day(evenings_of("s....ss....."), floor, 3) == 4
}

test "a bare spell counts whole days" {
  spells = ["", "s", "s.", "s..", "..s...", "...", "...s"].map(diary => {
    bare_spell(evenings_of(diary), floor)
  })

  expect spells == [none, none, 0, 1, 2, 2, none]
}
