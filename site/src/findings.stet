// What the expedition has to show for a year.
import ./dig { Dig }
import ./discovery { bare_spell, stayed_bare }
import ./grid { Cell }
import ./year { Year }

// A room is glimpsed once any of its floor has been bare, and it's bare while all of it is.
pub type Progress = unseen | glimpsed | bare(days: Size) | discovered(day: Size)

pub fn progress_of(dig: Dig, year: Year, room: Size, day: Size) -> Progress {
  require room < dig.rooms.size and room < year.discoveries.size and day < year.evenings.size

  spec ground = dig.rooms[room].floor
  spec has_glimpse = any cell: Cell { ground.has(cell) and year.is_glimpsed(cell, day) }
  claim (result is :discovered(_)) == year.is_discovered(room, day)
  claim match result {
    :discovered(found_on) => year.discoveries[room] == found_on
    :bare(days) => stayed_bare(year.evenings, ground, days, day)
      and not stayed_bare(year.evenings, ground, days + 1, day)
    :glimpsed => has_glimpse and not stayed_bare(year.evenings, ground, 0, day)
    :unseen => not has_glimpse
  }

  if year.discoveries[room] is some(found_on) and found_on <= day { return :discovered(found_on) }
  floor = dig.rooms[room].floor
  if bare_spell(year.evenings[..day + 1], floor) is some(days) { return :bare(days) }
  if floor.cells().any(cell => year.is_glimpsed(cell, day)) { :glimpsed } else { :unseen }
}

// The rooms that count toward stars. An expedition that loses its camp loses its notebooks too.
pub fn score(year: Year) -> Size {
  claim if year.is_camp_buried { result == 0 }
  claim if not year.is_camp_buried { result == year.discoveries.count(day => day is not none) }

  if year.is_camp_buried { 0 } else { year.rooms_found(year.last_day()) }
}

pub fn stars(dig: Dig, score: Size) -> Size {
  // Each star is earned by reaching its own target, and no sooner.
  claim result <= 3
  claim every star, target in dig.targets { (result > star) == (score >= target) }

  dig.targets.count(target => score >= target)
}

pub fn next_target(dig: Dig, score: Size) -> Size? {
  claim result == dig.targets.get(stars(dig, score))

  dig.targets.first_where(target => target > score)
}

// It's rounded down, so that 100 means every cell.
pub fn percent_glimpsed(dig: Dig, year: Year, day: Size) -> Size {
  spec glimpsed = dig.city.cells().count(cell => year.is_glimpsed(cell, day))
  claim result * dig.city.size() <= 100 * glimpsed < (result + 1) * dig.city.size()
  claim (result == 100) == every cell: Cell {
    if dig.city.has(cell) { year.is_glimpsed(cell, day) }
  }

  100 * dig.city.cells().count(cell => year.is_glimpsed(cell, day)) / dig.city.size()
}
