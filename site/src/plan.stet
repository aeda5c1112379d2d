// The fences that the player has chosen for a site.
import ./fence { Fence }
import ./grid { Area }

// The claims write this number out, so that a slip here can't change them too.
pub const shortest_fence = 2

pub type Refusal = too_short | not_enough_reed | crosses_camp

pub type Plan {
  pub readonly cartload: Size,
  pub readonly camp: Area,
  pub readonly fences: List<Fence>,
}
  // The fences never take more reed than the cart brought, and none runs through the camp.
  claim @fences.sum(fence => fence.length()) <= @cartload
  claim every fence in @fences { not fence.crosses(@camp) }

// Leaves out any of the fences that are refused, since saved ones may have been tampered with.
pub fn Plan.new(cartload: Size, camp: Area, fences: [Fence] = []) -> Plan {
  claim result.cartload == cartload and result.camp == camp
  claim every fence in result.fences { fences.has(fence) }

  // A plan that breaks no rule comes back whole.
  spec is_fair = fences.sum(fence => fence.length()) <= cartload
    and fences.all(fence => fence.length() >= 2 and not fence.crosses(camp))
  claim if is_fair { result.fences == fences }

  var plan = Plan { cartload, camp, fences: [] }
  for fence in fences { _ = plan.add(fence) }
  plan
}

pub fn Plan.reed_left(self) -> Size {
  claim result + @fences.sum(fence => fence.length()) == @cartload

  @cartload - @fences.sum(fence => fence.length())
}

pub fn Plan.refusal(self, fence: Fence) -> Refusal? {
  if fence.length() > @reed_left() { return :not_enough_reed }
  if fence.length() < shortest_fence { return :too_short }
  if fence.crosses(@camp) { :crosses_camp } else { none }
}

// Adds the fence, or else says why it can't.
pub fn Plan.add(edit self, fence: Fence) -> Refusal? {
  spec fits = 2 <= fence.length() <= old @reed_left() and not fence.crosses(old @camp)
  claim (result is none) == fits
  claim @fences == if fits { old @fences + [fence] } else { old @fences }
  claim @cartload == old @cartload and @camp == old @camp

  refusal = @refusal(fence)
  if refusal is none { @fences.push(fence) }
  refusal
}

pub fn Plan.remove(edit self, index: Size) {
  require index < @fences.size
  claim @reed_left() == old @reed_left() + (old @fences)[index].length()
  claim @fences == (old @fences).without(index)
  claim @cartload == old @cartload and @camp == old @camp

  _ = @fences.remove(index)
}
