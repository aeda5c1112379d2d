// What the expedition has to show for a year.
import ./dig { Dig }
import ./discovery { bare_spell }
import ./year { Year }

// A room is glimpsed once any of its floor has been bare, and it's bare while all of it is.
pub type Progress = unseen | glimpsed | bare(days: Size) | discovered(day: Size)

pub fn progress_of(dig: Dig, year: Year, room: Size, day: Size) -> Progress {
  claim (result is :discovered(_)) == year.is_discovered(room, day)

  if year.discoveries[room] is some(found_on) and found_on <= day { return :discovered(found_on) }
  floor = dig.rooms[room].floor
  if bare_spell(year.evenings[..day + 1], floor) is some(days) { return :bare(days) }
  if floor.cells().any(cell => year.is_glimpsed(cell, day)) { :glimpsed } else { :unseen }
}

// The rooms that count toward stars. An expedition that loses its camp loses its notebooks too.
pub fn score(year: Year) -> Size {
  claim if year.is_camp_buried { result == 0 }

  if year.is_camp_buried { 0 } else { year.rooms_found(year.last_day()) }
}

pub fn stars(dig: Dig, score: Size) -> Size { dig.targets.count(target => score >= target) }

pub fn next_target(dig: Dig, score: Size) -> Size? {
  dig.targets.first_where(target => target > score)
}

// It's rounded down, so that 100 means every cell.
pub fn percent_glimpsed(dig: Dig, year: Year, day: Size) -> Size {
  100 * dig.city.cells().count(cell => year.is_glimpsed(cell, day)) / dig.city.size()
}
