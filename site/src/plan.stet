// The fences that the player has chosen for a site.
import ./fence { Fence, parts_before }
import ./grid { Area }
import ./weather { Season }

// The claims write this number out, so that a slip here can't change them too.
pub const shortest_fence = 2

pub type Refusal = too_short | not_enough_reed | crosses_camp

pub type Plan {
  pub readonly cartload: Size,
  pub readonly camp: Area,
  pub readonly fences: List<Fence>,
}
  claim is_fair(@fences, @cartload, @camp)

// In no season do the fences take more reed than the cart holds. None is too short, and none runs
// through the camp.
pub spec fn is_fair(fences: [Fence], cartload: Size, camp: Area) -> Bool {
  (every season: Season { reed_taken(fences, season) <= cartload })
    and every fence in fences { fence.length() >= 2 and not fence.crosses(camp) }
}

pub fn reed_taken(fences: [Fence], season: Season) -> Int {
  fences.sum(fence => if fence.stands_in(season) { fence.length() } else { 0 })
}

// Leaves out any of the fences that are refused, since saved ones may have been tampered with.
pub fn Plan.new(cartload: Size, camp: Area, fences: [Fence] = []) -> Plan {
  claim result.cartload == cartload and result.camp == camp
  claim every fence in result.fences { fences.has(fence) }

  // A plan that breaks no rule comes back whole.
  claim if is_fair(fences, cartload, camp) { result.fences == fences }

  var plan = Plan { cartload, camp, fences: [] }
  for at, fence in fences {
    invariant if is_fair(fences, cartload, camp) { plan.fences == fences[..at] }

    prove every season: Season {
      reed_taken(fences[..at + 1], season) <= reed_taken(fences, season)
    }

    _ = plan.add(fence)
  }

  plan
}

pub fn Plan.reed_left(self, season: Season) -> Size {
  claim result + reed_taken(@fences, season) == @cartload

  @cartload - reed_taken(@fences, season)
}

fn Plan.is_overdrawn_by(self, fence: Fence, season: Season) -> Bool {
  fence.stands_in(season) and fence.length() > @reed_left(season)
}

// Stops a new fence before the first later season whose cart it would overdraw.
pub fn Plan.while_reed_lasts(self, fence: Fence) -> Fence {
  claim result == Fence { ..fence, last_season: result.last_season }
  claim every season: Season {
    result.stands_in(season)
      == (fence.stands_in(season) and every other: Season {
        if Int(fence.first_season) < Int(other) <= Int(season) {
          fence.length() <= @reed_left(other)
        }
      })
  }

  for season in Season.all {
    if season != fence.first_season and @is_overdrawn_by(fence, season) {
      return fence.during(fence.first_season, season.previous())
    }
  }

  fence
}

pub fn Plan.refusal(self, fence: Fence) -> Refusal? {
  if Season.all.any(season => @is_overdrawn_by(fence, season)) { return :not_enough_reed }
  if fence.length() < shortest_fence { return :too_short }
  if fence.crosses(@camp) { :crosses_camp } else { none }
}

// Adds the fence, or else says why it can't.
pub fn Plan.add(edit self, fence: Fence) -> Refusal? {
  spec fits = fence.length() >= 2 and not fence.crosses(old @camp) and every season: Season {
    if fence.stands_in(season) { fence.length() <= (old self).reed_left(season) }
  }

  claim (result is none) == fits
  claim @fences == if fits { old @fences + [fence] } else { old @fences }
  claim @cartload == old @cartload and @camp == old @camp

  refusal = @refusal(fence)
  if refusal is none { @fences.push(fence) }
  refusal
}

// Takes a fence down from this season on, which gives back all of its reed.
pub fn Plan.remove(edit self, index: Size, season: Season) {
  require index < @fences.size

  spec fence = (old @fences)[index]
  claim every other: Season {
    is_freed = fence.stands_in(other) and Int(other) >= Int(season)
    @reed_left(other) == (old self).reed_left(other) + (if is_freed { fence.length() } else { 0 })
  }

  claim @fences
    == (old @fences)[..index] + parts_before([fence], season) + (old @fences)[index + 1..]
  claim parts_before(@fences, season) == parts_before(old @fences, season)
  claim @cartload == old @cartload and @camp == old @camp

  if @fences[index].part_before(season) is some(part) {
    @fences[index] = part
  } else {
    _ = @fences.remove(index)
  }
}

// Makes a fence stand to the year's end, or else gives the first season that hasn't the reed.
pub fn Plan.keep_up(edit self, index: Size) -> Season? {
  require index < @fences.size

  // It's the same fence in the same place in the plan, and no other changes.
  spec fence = (old @fences)[index]
  spec kept =
    (old @fences)[..index] + [Fence { ..fence, last_season: :winter }] + (old @fences)[index + 1..]
  claim @fences == if result is none { kept } else { old @fences }
  claim @cartload == old @cartload and @camp == old @camp

  // It's refused only if it would overdraw a cart.
  claim if result is some(short) {
    reed_taken(kept, short) > @cartload and every season: Season {
      if Int(season) < Int(short) { reed_taken(kept, season) <= @cartload }
    }
  }

  // Nothing changes before any season in which it could have been listed.
  claim every season: Season {
    if fence.stands_in(season) {
      parts_before(@fences, season) == parts_before(old @fences, season)
    }
  }

  longer = Fence { ..@fences[index], last_season: :winter }
  for season in Season.all {
    if not @fences[index].stands_in(season) and @is_overdrawn_by(longer, season) { return season }
  }

  @fences[index] = longer
  none
}
