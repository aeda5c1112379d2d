import ./digs/inn { inn }
import ./digs/temple { temple }
import ./fence { between }

const first_fence = between(24, 14, 24, 36)

test "an outlook serves its season and those before it, until an earlier season is changed" {
  outlook = Outlook(inn, [first_fence], :autumn)
  expect Season.all.map(season => outlook.evening_before(inn, [first_fence], season))
    == [0, 90, 180, none]
  expect outlook.evening_before(temple, [first_fence], :spring) is none

  // Planting a fence afresh in summer changes its top, though not where it stands.
  replanted = [first_fence.during(:spring, :spring), first_fence.during(:summer, :winter)]
  expect Season.all.map(season => outlook.evening_before(inn, replanted, season))
    == [0, 90, none, none]
}

test "a year that's changed from autumn on has the evenings and finds that autumn was planned on" {
  set_time_limit(120s)
  outlook = Outlook(inn, [first_fence], :autumn)
  changed = [between(32, 22, 60, 22).during(:autumn, :winter), first_fence.during(:spring, :summer)]
  year = Year.run(inn, changed)
  expect outlook.evening_before(inn, changed, :autumn) == 180
  expect outlook.year.evenings == year.evenings[..181]
  expect outlook.year.rooms_found(180) == 7 and year.rooms_found(180) == 7
}

test "an outlook stops on the evening when the camp is buried" {
  reckless = [between(34, 38, 34, 58)]
  outlook = Outlook(inn, reckless, :winter)
  expect Season.all.map(season => outlook.evening_before(inn, reckless, season))
    == [0, 90, 128, 128]
  expect outlook.year.is_lost_by(128) and not outlook.year.is_lost_by(127)
}
