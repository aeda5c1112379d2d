// A fence that's in the player's hand. The plan doesn't change until it's put down.
import ./fence { Fence, parts_before }
import ./grid { Spot, column_of, row_of }
import ./plan { Plan, Refusal, is_fair }
import ./weather { Season }

// How close to a fence, in cells, a press has to be to pick it up.
pub const pointer_reach = 1
pub const finger_reach = 3

// The hand holds the fence's `to` end, or else the whole of it, as it lay when it was picked up.
pub type Grip = end | whole(picked_up: Fence, at: Spot)

// The fence starts with the season being planned, and ends with the last that it may stand in.
// `replaces` is the old fence's place in the plan, if one was picked up.
pub data Draft { fence: Fence, grip: Grip, replaces: Size? }

// Picks up the end or the middle of one of the season's fences, or else starts a new one.
pub fn Draft.new(plan: Plan, season: Season, spot: Spot, reach: Size = pointer_reach) -> Draft {
  claim result.replaces == fence_near(plan, season, spot, reach: reach)
  claim result.fence.first_season == season
  claim result.fence.last_season
    == if result.replaces is some(taken) { plan.fences[taken].last_season } else { Season.winter }

  // However short a fence is, it can be taken by either end, or whole by its middle.
  claim if result.replaces is some(taken) {
    (from, to) = (plan.fences[taken].from, plan.fences[taken].to)
    is_midway = (from.x + to.x - 2 * spot.x).abs() <= 1 and (from.y + to.y - 2 * spot.y).abs() <= 1
    if spot == from or spot == to {
      result.grip is :end and result.fence.to == spot
    } else if is_midway {
      result.grip is :whole(_, _)
    } else {
      true
    }
  }

  index = fence_near(plan, season, spot, reach: reach) else return Draft {
    fence: Fence { from: spot, to: spot, first_season: season },
    grip: :end,
    replaces: none,
  }

  fence = Fence { ..plan.fences[index], first_season: season }
  (to_start, to_end) = (steps_between(fence.from, spot), steps_between(fence.to, spot))
  to_an_end = min(to_start, to_end)

  // All of a short fence is within reach of an end, so the middle gets the presses nearest to it.
  if to_an_end > reach or half_steps_to_middle(fence, spot) < 2 * to_an_end {
    return Draft { fence, grip: :whole(fence, spot), replaces: index }
  }

  held = if to_end <= to_start { fence } else { fence.reversed() }
  Draft { fence: held, grip: :end, replaces: index }
}

// The nearest of the season's fences that's within reach. A tie goes to the last in the plan.
pub fn fence_near(plan: Plan, season: Season, spot: Spot, reach: Size = pointer_reach) -> Size? {
  // A fence that's within reach is never missed, nor passed over for one that's farther off.
  claim every fence in plan.fences {
    every steps in 0..=reach {
      if fence.stands_in(season) and comes_within(fence, steps, spot) {
        result is some(index) and comes_within(plan.fences[index], steps, spot)
      }
    }
  }

  claim if result is some(index) {
    index < plan.fences.size
      and plan.fences[index].stands_in(season)
      and comes_within(plan.fences[index], reach, spot)
  }

  for steps in 0..=reach {
    found = plan.fences.find_last_where(fence => {
      fence.stands_in(season)
        and fence.cells().any(cell => steps_between(Spot.of_cell(cell), spot) <= steps)
    })

    if found is not none { return found }
  }

  none
}

spec fn comes_within(fence: Fence, steps: Int, spot: Spot) -> Bool {
  any cell in fence.cells() {
    (column_of(cell) - spot.x).abs() <= steps and (row_of(cell) - spot.y).abs() <= steps
  }
}

fn steps_between(a: Spot, b: Spot) -> Int { max((a.x - b.x).abs(), (a.y - b.y).abs()) }

fn half_steps_to_middle(fence: Fence, spot: Spot) -> Int {
  max(
    (fence.from.x + fence.to.x - 2 * spot.x).abs(),
    (fence.from.y + fence.to.y - 2 * spot.y).abs(),
  )
}

// A fence stops growing when the reed runs out.
pub fn Draft.drag_to(edit self, spot: Spot, plan: Plan) {
  claim @fence.first_season == old @fence.first_season
    and @fence.last_season == old @fence.last_season

  @fence = match @grip {
    :end => Fence { ..@fence, to: spot }.cut_to(@rest_of(plan).reed_left(@season()))
    :whole(picked_up, at) =>
      picked_up.shifted(spot.x - at.x, spot.y - at.y).during(@season(), @fence.last_season)
  }
}

pub fn Draft.refusal(self, plan: Plan) -> Refusal? { @rest_of(plan).refusal(@as_planted(plan)) }

// The plan's fences as they'd be if this one were put down now.
pub fn Draft.among(self, plan: Plan) -> List<Fence> {
  claim parts_before(result, @season()) == parts_before(plan.fences, @season())

  spec is_put_back = @replaces is some(index) and @fence.has_same_ends(plan.fences[index])
  claim if is_put_back { result == plan.fences } else { result.has(@as_planted(plan)) }

  // A fence that's accepted never costs the plan another, even one that goes up later.
  claim if @refusal(plan) is none { is_fair(result, plan.cartload, plan.camp) }
  claim every index, fence in plan.fences { @replaces == index or result.has(fence) }

  if @replaces is some(index) and @fence.has_same_ends(plan.fences[index]) { return plan.fences }
  var fences = @rest_of(plan).fences
  fences.insert(@replaces else fences.size, @as_planted(plan))
  fences
}

fn Draft.season(self) -> Season { @fence.first_season }

fn Draft.as_planted(self, plan: Plan) -> Fence {
  @rest_of(plan).while_reed_lasts(@fence.in_order())
}

fn Draft.rest_of(self, plan: Plan) -> Plan {
  var rest = plan
  if @replaces is some(index) { rest.remove(index, @season()) }
  rest
}
