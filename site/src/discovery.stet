// When a room counts as discovered. `evenings[n]` is the desert at the end of day n, so a floor is
// bare for a whole day only if it's bare on that evening and on the one before.
import ./desert { Desert }
import ./grid { Area, Cell, cell_at, column_of, row_of }

spec fn has_no_sand(desert: Desert, floor: Area) -> Bool {
  every cell: Cell {
    if floor.has(cell) { desert.depth(cell) == 0 }
  }
}

// Whether the floor was bare for so many whole days in a row, ending with `day`.
pub spec fn stayed_bare(evenings: [Desert], floor: Area, days: Int, day: Int) -> Bool {
  days <= day < evenings.size
    and every evening in day - days..=day { has_no_sand(evenings[evening], floor) }
}

pub fn is_bare(desert: Desert, floor: Area) -> Bool {
  claim result == has_no_sand(desert, floor)

  for y in floor.y..floor.y + floor.height {
    for x in floor.x..floor.x + floor.width {
      if desert.depth(cell_at(x, y)) > 0 { return false }
    }
  }

  true
}

// The first day by which the floor has been bare for the required days, if there is one.
pub fn discovery_day(evenings: [Desert], floor: Area, required: Size) -> Size? {
  claim if result is some(day) { stayed_bare(evenings, floor, required, day) }
  claim every day in 0..(result else evenings.size) {
    not stayed_bare(evenings, floor, required, day)
  }

  var bare_since = 0
  for day, desert in evenings {
    invariant every evening in bare_since..day { has_no_sand(evenings[evening], floor) }

    // The spell began just after an evening with sand, so no longer one has been missed.
    invariant 0 <= bare_since <= day
      and (bare_since == 0 or not has_no_sand(evenings[bare_since - 1], floor))
      and every earlier in 0..day { not stayed_bare(evenings, floor, required, earlier) }

    if not is_bare(desert, floor) { bare_since = day + 1 }
    if day - bare_since >= required { return day }
  }

  none
}

// How many whole days in a row the floor has been bare by the last of these evenings. It's none if
// there's sand on it then.
pub fn bare_spell(evenings: [Desert], floor: Area) -> Size? {
  spec today = evenings.size - 1
  claim (result is not none) == stayed_bare(evenings, floor, 0, today)
  claim if result is some(days) {
    stayed_bare(evenings, floor, days, today) and not stayed_bare(evenings, floor, days + 1, today)
  }

  covered_on = evenings.find_last_where(desert => not is_bare(desert, floor)) else -1
  Size.of(evenings.size - covered_on - 2)
}
