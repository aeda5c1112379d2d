// The player's plan for the dig that's open, and the fence that's in their hand.
import extra/undo
import widgets/toasts
import ./draft { Draft }
import ./expedition
import ./fence { Fence }
import ./grid { Spot }
import ./plan { Plan, Refusal, shortest_fence }

pub var plan = saved_plan()
pub var draft: Draft? = none
pub var history = undo.History<Plan>.new()

// These count the fence in hand too.
pub live fences = if @draft is some(draft) { draft.among(@plan) } else { @plan.fences }
pub live reed_left = @plan.cartload - @fences.sum(fence => fence.length())

fn saved_plan() -> Plan {
  dig = expedition.dig
  Plan(dig.cartload, dig.camp, fences: expedition.saved_fences)
}

// Takes up the open dig's saved plan. Undo starts afresh, or it could erase another tab's work.
pub fn load() {
  @draft = none
  @history.clear()
  @plan = saved_plan()
}

task follow_other_tabs {
  restart on expedition.saved_fences

  if saved_plan() != @plan { load() }
}

pub fn pick_up(spot: Spot, reach: Size) { @draft = Draft(@plan, :spring, spot, reach: reach) }

pub fn drag_to(spot: Spot) {
  if edit @draft is some(draft) { draft.drag_to(spot, @plan) }
}

pub fn let_go() { @draft = none }

pub fn put_down() {
  held = @draft.take() else return
  if held.refusal(@plan) is some(refusal) {
    toasts.show(explain(refusal, held), kind: :info)
  } else {
    replace_fences(held.among(@plan))
  }
}

fn explain(refusal: Refusal, held: Draft) -> Text {
  is_cart_empty = held.replaces is none and @plan.reed_left(:spring) < shortest_fence
  if refusal == :crosses_camp {
    "A fence can't run through the camp."
  } else if refusal == :not_enough_reed or is_cart_empty {
    "The cart is out of reed. Shorten or remove a fence first."
  } else {
    "Drag out a fence at least {shortest_fence} m long."
  }
}

// Removes the fence in hand, or else the one that would be picked up at this spot.
pub fn discard(spot: Spot) {
  held = @draft.take() else Draft(@plan, :spring, spot)
  if held.replaces is some(index) { remove(index) }
}

pub fn remove(index: Size) {
  var rest = copy @plan.fences
  _ = rest.remove(index)
  replace_fences(rest)
}

pub fn replace_fences(chosen: [Fence]) {
  next = Plan(@plan.cartload, @plan.camp, fences: chosen)
  @history.change(edit @plan, it => it = next)
  finish_change()
}

pub fn undo_change() {
  if @history.undo(edit @plan) { finish_change() }
}

pub fn redo_change() {
  if @history.redo(edit @plan) { finish_change() }
}

// A change of plan empties the hand, since a draft refers to the plan that it came from.
fn finish_change() {
  @draft = none
  if not expedition.save_fences(@plan.fences) {
    load()
    toasts.show("Another tab had changed these fences. Here they are as it left them.", kind: :info)
  }
}
