import ./digs/inn { inn }
import ./fence { between }
import ./grid { cell_at }

// This one reaches far enough south for its dune to walk onto the camp.
const reckless_fence = between(24, 14, 24, 46)

test "with no fences, the inn stays buried and the camp is safe" {
  year = Year.run(inn, [])
  expect year.last_day() == 360 and not year.is_camp_buried
  expect year.rooms_found(360) == 0
}

test "the year ends on the first evening when the camp's sand is ten slabs deep" {
  year = Year.run(inn, [reckless_fence])
  camp_slabs = year.evenings.map(desert => slabs_on(desert, inn.camp))
  expect year.is_camp_buried and year.last_day() < 360
  expect camp_slabs.find_where(slabs => slabs >= 10 * 7 * 6) == year.last_day()
}

test "a room counts from the day when it's discovered" {
  year = Year.run(inn, inn.foremans_fences)
  first = year.discoveries.filter_map(day => day).min() else panic("a room is found")
  expect year.rooms_found(first - 1) == 0 and year.rooms_found(first) >= 1
}

test "a cell is glimpsed from the first evening when it's bare" {
  year = Year.run(inn, inn.foremans_fences)
  for cell in 0..cell_count by 7 {
    expect year.glimpses[cell] == year.evenings.find_where(desert => desert.depth(cell) == 0)
  }

  stalls = cell_at(45, 20)
  day = year.glimpses[stalls] else panic("the stalls are glimpsed")
  expect year.is_glimpsed(stalls, day) and not year.is_glimpsed(stalls, day - 1)
}

test "the same fences give the same year" {
  expect Year.run(inn, [reckless_fence]) == Year.run(inn, [reckless_fence])
}

// The number of each room that's found, with its day.
fn finds(year: Year) -> List<(Int, Int)> {
  var found = List<(Int, Int)>()
  for room, discovery in year.discoveries {
    if discovery is some(day) { found.push((room + 1, day)) }
  }

  found
}

test "a fence that goes up in autumn saves a camp that was lost without it" {
  set_time_limit(120s)
  first = between(24, 14, 24, 36)
  expect Year.run(inn, [first]).last_day() == 326
  year = Year.run(inn, [first, between(32, 22, 60, 22).during(:autumn, :winter)])
  expect not year.is_camp_buried and year.rooms_found(360) == 9
  expect finds(year).has((7, 223)) and finds(year).has((10, 224))
}

test "a fence that comes down shelters nothing, and one in its place starts from the new sand" {
  set_time_limit(120s)
  fence = between(24, 14, 24, 30)
  expect finds(Year.run(inn, [fence])) == [(2, 110), (3, 125), (4, 185), (5, 128)]
  expect finds(Year.run(inn, [fence.during(:spring, :spring)]))
    == [(2, 107), (3, 125), (5, 135), (9, 302), (10, 350)]
  expect finds(Year.run(inn, [fence.during(:spring, :spring), fence.during(:summer, :winter)]))
    == [(2, 99), (3, 124), (4, 165), (5, 128), (8, 354), (9, 304)]
}
