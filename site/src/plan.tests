import ./fence { between }

const camp = Area { x: 50, y: 20, width: 5, height: 5 }

test "the cart can be emptied to the last meter, and no further" {
  var plan = Plan(30, camp)
  expect plan.add(between(10, 10, 10, 30)) is none
  expect plan.add(between(20, 10, 20, 21)) == :not_enough_reed
  expect plan.add(between(20, 10, 20, 20)) is none
  expect plan.reed_left(:spring) == 0
  plan.remove(0, :spring)
  expect plan.fences == [between(20, 10, 20, 20)] and plan.reed_left(:spring) == 20
}

test "a fence may run beside the camp, but not through it" {
  var plan = Plan(99, camp)
  expect plan.add(between(54, 10, 54, 30)) == :crosses_camp
  expect plan.add(between(55, 10, 55, 30)) is none
}

test "saved fences that break the rules are left out" {
  saved = [between(1, 1, 1, 2), between(0, 0, 90, 0), between(5, 5, 5, 9), between(49, 22, 56, 22)]
  expect Plan(30, camp, fences: saved).fences == [between(5, 5, 5, 9)]
}

fn reed_by_season(plan: Plan) -> List<Int> { Season.all.map(season => plan.reed_left(season)) }

test "each season has the whole cart" {
  var plan = Plan(30, camp)
  expect plan.add(between(10, 10, 10, 35).during(:spring, :summer)) is none
  expect plan.add(between(20, 10, 20, 40).during(:winter, :winter)) is none
  expect plan.add(between(30, 10, 30, 12).during(:autumn, :winter)) == :not_enough_reed
  expect reed_by_season(plan) == [5, 5, 30, 0]
}

test "a fence that's removed keeps its earlier seasons, if it has any" {
  fence = between(10, 10, 10, 30)
  var plan = Plan(30, camp, fences: [fence.during(:summer, :winter)])
  plan.remove(0, :winter)
  expect plan.fences == [fence.during(:summer, :autumn)]
    and reed_by_season(plan) == [30, 10, 10, 30]
  plan.remove(0, :summer)
  expect plan.fences == []
}

test "a fence stops before a season that it would overdraw, though there's reed after that" {
  plan = Plan(50, camp, fences: [between(40, 5, 70, 5).during(:autumn, :autumn)])
  expect plan.while_reed_lasts(between(10, 5, 10, 25)).last_season == :winter
  expect plan.while_reed_lasts(between(10, 5, 10, 26)).last_season == :summer
}

test "a fence that's kept up stands to winter, and needs reed only for the seasons that it gains" {
  (fence, other) = (between(10, 10, 10, 30), between(20, 10, 20, 20).during(:spring, :autumn))
  var plan = Plan(30, camp, fences: [fence.during(:summer, each(Season.all[1..])), other])
  expect plan.keep_up(0) is none
  expect plan.fences == [fence.during(:summer, :winter), other]
  expect reed_by_season(plan) == [20, 0, 0, 10]
}

test "a fence isn't kept up at all if a later season is a meter short, and the first is named" {
  (first, last) = each(
    (Season.summer, Season.summer),
    (Season.autumn, Season.winter),
    (Season.winter, Season.winter),
  )
  fences = [
    between(20, 10, 20, 21).during(first, last),
    between(10, 10, 10, 30).during(:spring, :spring),
  ]
  var plan = Plan(30, camp, fences: fences)
  expect plan.keep_up(1) == first and plan.fences == fences
}
