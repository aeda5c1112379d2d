import random
import ./fence { between }
import ./grid { Area }

const camp = Area { x: 50, y: 20, width: 5, height: 5 }
const two_fences = Plan(30, camp, fences: [between(10, 10, 10, 20), between(30, 5, 35, 5)])

fn dragged(x1: Int, y1: Int, x2: Int, y2: Int) -> List<Fence> {
  var draft = Draft(two_fences, :spring, Spot { x: x1, y: y1 })
  draft.drag_to(Spot { x: x2, y: y2 }, two_fences)
  draft.among(two_fences)
}

test "a new fence stops where the reed runs out" {
  expect dragged(70, 0, 70, 50) == two_fences.fences + [between(70, 0, 70, 15)]
}

test "either end can be dragged, and the fence's own reed is used again" {
  expect dragged(11, 21, 10, 59) == [between(10, 10, 10, 35), between(30, 5, 35, 5)]
  expect dragged(10, 10, 10, 15) == [between(10, 15, 10, 20), between(30, 5, 35, 5)]
}

test "a fence that's held by its middle moves whole" {
  expect dragged(11, 15, 14, 13) == [between(13, 8, 13, 18), between(30, 5, 35, 5)]
}

test "putting down a draft that isn't refused loses no fence" (press: Spot, path: List<Spot>) {
  var draft = Draft(two_fences, :spring, each(press, Spot { x: 10, y: 15 }, Spot { x: 30, y: 5 }))
  for spot in path { draft.drag_to(spot, two_fences) }
  fences = draft.among(two_fences)
  expect (draft.refusal(two_fences) is none) == (Plan(30, camp, fences: fences).fences == fences)
}

test "pressing a fence and letting go changes nothing" {
  spot = each(Spot { x: 10, y: 10 }, Spot { x: 10, y: 15 }, Spot { x: 10, y: 20 })
  expect Draft(two_fences, each(Season.all), spot).among(two_fences) == two_fences.fences
}

test "a fence is the same whichever end it's drawn from" {
  expect dragged(70, 0, 75, 5) == dragged(75, 5, 70, 0)
}

test "a press on a fence takes that one, and not a newer one beside it" {
  side_by_side = Plan(30, camp, fences: [between(10, 10, 10, 20), between(13, 10, 13, 20)])
  expect Draft(side_by_side, :spring, Spot { x: 10, y: 15 }, reach: finger_reach).replaces == 0
}

test "a short fence that's held by its middle moves whole too" {
  (meters, reach) = each((2, pointer_reach), (3, pointer_reach), (6, finger_reach))
  short = Plan(30, camp, fences: [between(10, 10, 10, 10 + meters)])
  var draft = Draft(short, :spring, Spot { x: 10, y: 10 + meters / 2 }, reach: reach)
  draft.drag_to(Spot { x: 30, y: 10 + meters / 2 }, short)
  expect draft.among(short) == [between(30, 10, 30, 10 + meters)]
}

// Presses at the first of the spots, and drags through the others.
fn dragged_in(season: Season, fences: [Fence], path: [(Int, Int)]) -> List<Fence> {
  plan = Plan(30, camp, fences: fences)
  var draft = Draft(plan, season, Spot { x: path[0].0, y: path[0].1 })
  for (x, y) in path[1..] { draft.drag_to(Spot { x, y }, plan) }
  draft.among(plan)
}

test "a fence that's moved is a new one from that season, and lasts no longer than the old" {
  fence = between(10, 10, 10, 20)
  expect dragged_in(:summer, [fence.during(:spring, :autumn)], [(10, 15), (14, 15)])
    == [between(14, 10, 14, 20).during(:summer, :autumn), fence.during(:spring, :spring)]
}

test "a fence that's stretched takes this season's reed, and gives way to a later one" {
  (fence, later) = (between(10, 10, 10, 20), between(30, 5, 45, 5).during(:winter, :winter))
  expect dragged_in(:summer, [fence, later], [(10, 20), (10, 59)])
    == [between(10, 10, 10, 40).during(:summer, :autumn), fence.during(:spring, :spring), later]
}

test "a fence that's carried off and put back is still the old one" {
  (fence, press) = (between(10, 10, 10, 20), each((10, 10), (10, 15), (10, 20)))
  expect dragged_in(:autumn, [fence], [press, (30, 30), press]) == [fence]
}

test "a press passes over a fence that isn't standing" {
  fence = between(10, 10, 10, 20).during(:summer, :summer)
  season = each(Season.spring, Season.autumn)
  expect dragged_in(season, [fence], [(10, 15), (15, 15)])
    == [fence, between(10, 15, 15, 15).during(season, :winter)]
}

// A slow model of a plan, in which a fence has a list of its seasons' numbers.
data Planted { from: Spot, to: Spot, seasons: List<Int> }

fn reed_in_model(model: [Planted], season: Int) -> Int {
  30 - model
    .filter(it => it.seasons.has(season))
    .sum(it => Fence { from: it.from, to: it.to }.length())
}

// The model is told where the hand put the fence, and works out the rest.
fn put_down_in_model(edit model: List<Planted>, held: Fence, replaces: Size?, season: Int) {
  var last = 3, seasons = List<Int>()
  if replaces is some(index) {
    if (model[index].from, model[index].to) == (held.from, held.to) { return }
    last = model[index].seasons.max() else panic("a fence has a season")
    model[index].seasons.retain(it => it < season)
  }

  for later in season..=last {
    if held.length() > reed_in_model(model, later) { break }
    seasons.push(later)
  }

  expect seasons.has(season)
  model.insert(replaces else model.size, Planted { from: held.from, to: held.to, seasons })
}

// The fence gains every season after its last, unless that leaves one of them owing reed.
fn keep_up_in_model(edit model: List<Planted>, index: Size) {
  var kept = model
  kept[index].seasons = [0, 1, 2, 3].filter(season => season >= model[index].seasons[0])
  if [0, 1, 2, 3].all(season => reed_in_model(kept, season) >= 0) { model = kept }
}

test "planting, moving, removing, clearing and keeping up in any order match a model" (seed: u32) {
  var plan = Plan(30, camp), model = List<Planted>(), rng = random.new(seed)
  for _ in 0..50 {
    season = Season.all[rng.below(4)]
    var draft = Draft(plan, season, Spot { x: rng.below(16), y: rng.below(16) })
    step = rng.below(15)
    var fences = copy plan.fences
    if step == 0 {
      fences = parts_before(plan.fences, season)
      for edit planted in model { planted.seasons.retain(it => it < Int(season)) }
    } else if step < 3 and draft.replaces is some(index) {
      fences = draft.rest_of(plan).fences
      model[index].seasons.retain(it => it < Int(season))
    } else if step >= 12 and not model.is_empty() {
      index = rng.below(model.size)
      _ = plan.keep_up(index)
      fences = plan.fences
      keep_up_in_model(edit model, index)
    } else {
      if step > 3 {
        draft.drag_to(Spot { x: rng.below(16), y: rng.below(16) }, plan)
      }

      expect (draft.refusal(plan) is none) == (draft.fence.length() >= 2)
      if draft.fence.length() < 2 { continue }
      fences = draft.among(plan)
      put_down_in_model(edit model, draft.fence.in_order(), draft.replaces, Int(season))
    }

    plan = Plan(30, camp, fences: fences)
    model.retain(planted => not planted.seasons.is_empty())
    expect model == plan.fences.map(fence => {
      seasons = [0, 1, 2, 3].filter(it => fence.stands_in(Season.all[it]))
      Planted { from: fence.from, to: fence.to, seasons }
    })
  }
}
