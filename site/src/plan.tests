import ./fence { between }

const camp = Area { x: 50, y: 20, width: 5, height: 5 }

test "the cart can be emptied to the last meter, and no further" {
  var plan = Plan(30, camp)
  expect plan.add(between(10, 10, 10, 30)) is none
  expect plan.add(between(20, 10, 20, 21)) == :not_enough_reed
  expect plan.add(between(20, 10, 20, 20)) is none
  expect plan.reed_left() == 0
  plan.remove(0)
  expect plan.fences == [between(20, 10, 20, 20)] and plan.reed_left() == 20
}

test "a fence may run beside the camp, but not through it" {
  var plan = Plan(99, camp)
  expect plan.add(between(54, 10, 54, 30)) == :crosses_camp
  expect plan.add(between(55, 10, 55, 30)) is none
}

test "saved fences that break the rules are left out" {
  saved = [between(1, 1, 1, 2), between(0, 0, 90, 0), between(5, 5, 5, 9), between(49, 22, 56, 22)]
  expect Plan(30, camp, fences: saved).fences == [between(5, 5, 5, 9)]
}
