// A whole year of winds, worked out at once so that the page can replay it from any day.
import ./desert { Desert, most_blown_in_a_day }
import ./dig { Dig }
import ./discovery { discovery_day, stayed_bare }
import ./fence { Fence, earlier_tops_stay, parts_before, tops_of }
import ./grid { Area, Cell, cell_count }
import ./plan { Plan }
import ./shelter { Terrain, is_sheltered }
import ./weather { Climate, Day, Season, days_in_year, season_of }

// The camp is lost when its sand is this many slabs deep on average.
pub const burial_depth = 10

pub type Year {
  pub readonly fences: List<Fence>,
  // evenings[n] is the desert at the end of day n. They stop early if the camp is buried.
  pub readonly evenings: List<Desert>,
  pub readonly is_camp_buried: Bool,
  // For each room, the day when it was discovered.
  pub readonly discoveries: List<Size?>,
  // For each cell, the first evening when it was bare.
  pub readonly glimpses: List<Size?>,
}
  claim 1 <= @evenings.size <= days_in_year + 1
  claim every discovery in @discoveries {
    if discovery is some(day) { day < @evenings.size }
  }
  claim @glimpses.size == cell_count
  claim every cell: Cell { is_first_bare(@evenings, cell, @glimpses[cell]) }

// Whether this is the first evening when the cell was bare, or none if it never was.
spec fn is_first_bare(evenings: [Desert], cell: Cell, first: Size?) -> Bool {
  (if first is some(day) { day < evenings.size and evenings[day].depth(cell) == 0 } else { true })
    and every day in 0..(first else evenings.size) { evenings[day].depth(cell) > 0 }
}

// Planning a season only needs the year `until` its eve.
pub fn Year.run(dig: Dig, fences: [Fence], until: Day = days_in_year) -> Year {
  // Any fences on any dig give a year.
  claim never panics
  claim terminates

  claim result.fences == fences

  // The year begins with the dig's own sand, and each evening's count of slabs goes back to that.
  claim result.evenings[0] == Desert(dig.first_depths(), dig.city)
  claim every desert in result.evenings {
    desert.first_counts() == result.evenings[0].first_counts()
  }

  // Each evening comes from the one before, by that day's wind and the fences that stand then, so
  // putting up or taking down a fence moves no sand. On no day is a sheltered spot dug out.
  claim every day in 1..result.evenings.size {
    is_days_work(result.evenings[..day], result.evenings[day], dig.climate, fences, day)
  }

  // A room is discovered on a day when its floor has stayed bare for long enough, and no earlier
  // such day is missed.
  claim result.discoveries.size == dig.rooms.size
  claim every i, room in dig.rooms {
    if result.discoveries[i] is some(day) {
      stayed_bare(result.evenings, room.floor, dig.days_required, day)
    }
  }

  claim every i, room in dig.rooms {
    every day in 0..(result.discoveries[i] else result.evenings.size) {
      not stayed_bare(result.evenings, room.floor, dig.days_required, day)
    }
  }

  // The camp is never called safe if it was buried on any evening, and only a burial ends the year
  // early. The first one does.
  claim every day in 0..result.evenings.size - 1 { not is_burying_camp(result.evenings[day], dig) }
  claim result.is_camp_buried == result.evenings.any(desert => is_burying_camp(desert, dig))
  claim result.is_camp_buried or result.evenings.size == until + 1
  claim result.evenings.size <= until + 1

  var desert = Desert(dig.first_depths(), dig.city)
  var evenings: List<Desert> = [desert]
  for day in 1..until + 1 {
    invariant evenings.size == day and evenings[day - 1] == desert
    invariant desert.other_sand.blown_in <= (day - 1) * most_blown_in_a_day
    invariant every past in 1..day {
      is_days_work(evenings[..past], evenings[past], dig.climate, fences, past)
    }

    if is_burying_camp(desert, dig) { break }
    fence_tops = tops_of(fences, season_of(day), evenings)
    desert.pass_day(dig.climate.wind_on(day), fence_tops, dig.climate.luck_on(day))
    evenings.push(desert)
  }

  Year {
    fences,
    is_camp_buried: is_burying_camp(desert, dig),
    discoveries: dig.rooms.map(room => discovery_day(evenings, room.floor, dig.days_required)),
    glimpses: first_bare_evenings(evenings),
    evenings,
  }
}

spec fn is_days_work(
  earlier: [Desert],
  after: Desert,
  climate: Climate,
  fences: [Fence],
  day: Day,
) -> Bool {
  opaque

  require earlier.size == day and day >= 1

  before = earlier[day - 1]
  tops = tops_of(fences, season_of(day), earlier)
  wind = climate.wind_on(day)
  dawn = Terrain { depths: before.depths(), fence_tops: tops }
  after == before.next_evening(wind, tops, climate.luck_on(day)) and every cell: Cell {
    if is_sheltered(dawn, wind.heading, cell) { after.keeps_cover(before, cell) }
  }
}

// Changing the fences from one season on never changes an earlier day, nor whether it's reached.
// Neither does stopping the year once that season's eve has come.
pub proof fn earlier_days_stay(
  dig: Dig,
  fences: [Fence],
  changed: [Fence],
  season: Season,
  until: Day,
) {
  require parts_before(fences, season) == parts_before(changed, season) and season.eve() <= until

  spec one = Year.run(dig, fences, until: until)
  spec other = Year.run(dig, changed)
  spec eve = min(season.eve(), one.last_day())
  claim eve == min(season.eve(), other.last_day())
    and every day in 0..=eve { one.evenings[day] == other.evenings[day] }

  spec reached = min(eve, other.last_day())
  same_days_follow(one.evenings, other.evenings, dig.climate, fences, changed, season, reached)
}

proof fn same_days_follow(
  one: [Desert],
  other: [Desert],
  climate: Climate,
  fences: [Fence],
  changed: [Fence],
  season: Season,
  day: Day,
) {
  require parts_before(fences, season) == parts_before(changed, season)
  require day <= season.eve() and day < one.size and day < other.size and one[0] == other[0]
  require every past in 1..=day { is_days_work(one[..past], one[past], climate, fences, past) }
  require every past in 1..=day {
    is_days_work(other[..past], other[past], climate, changed, past)
  }

  claim every past in 0..=day { one[past] == other[past] }

  if day == 0 { return }
  same_days_follow(one, other, climate, fences, changed, season, day - 1)
  earlier_tops_stay(fences, season, season_of(day), one[..day])
  earlier_tops_stay(changed, season, season_of(day), one[..day])
}

// A fence that's taken down and then kept up gives the very year that it would have given.
pub proof fn keeping_up_restores_the_year(dig: Dig, plan: Plan, index: Size, season: Season) {
  require index < plan.fences.size and plan.fences[index].last_season == :winter
  require plan.fences[index].first_season.is_before(season)

  claim Year.run(dig, taken_down_and_kept_up(plan, index, season).fences)
    == Year.run(dig, plan.fences)
}

spec fn taken_down_and_kept_up(plan: Plan, index: Size, season: Season) -> Plan {
  require index < plan.fences.size and plan.fences[index].first_season.is_before(season)

  var changed = plan
  changed.remove(index, season)
  _ = changed.keep_up(index)
  changed
}

pub fn Year.last_day(self) -> Size { @evenings.size - 1 }

pub fn Year.is_lost_by(self, day: Size) -> Bool { @is_camp_buried and day >= @last_day() }

pub fn Year.is_discovered(self, room: Size, day: Size) -> Bool {
  @discoveries[room] is some(found_on) and found_on <= day
}

pub fn Year.is_glimpsed(self, cell: Cell, day: Size) -> Bool {
  claim result
    == any evening in 0..min(day + 1, @evenings.size) { @evenings[evening].depth(cell) == 0 }

  @glimpses[cell] is some(seen_on) and seen_on <= day
}

pub fn Year.rooms_found(self, day: Size) -> Size {
  claim result == range_list(0, @discoveries.size).count(room => @is_discovered(room, day))

  @discoveries.count(discovery => discovery is some(found_on) and found_on <= day)
}

pub fn slabs_on(desert: Desert, area: Area) -> Int { area.cells().sum(cell => desert.depth(cell)) }

fn is_burying_camp(desert: Desert, dig: Dig) -> Bool {
  claim result
    == (dig.camp.cells().sum(cell => desert.depth(cell)) >= 10 * dig.camp.width * dig.camp.height)

  slabs_on(desert, dig.camp) >= burial_depth * dig.camp.size()
}

fn first_bare_evenings(evenings: [Desert]) -> List<Size?> {
  claim result.size == cell_count
  claim every cell: Cell { is_first_bare(evenings, cell, result[cell]) }

  var glimpses = List<Size?>.filled(cell_count, none)
  for day, desert in reverse evenings {
    for cell in 0..cell_count {
      if desert.depth(cell) == 0 { glimpses[cell] = day }
    }
  }

  glimpses
}
