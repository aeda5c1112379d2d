// The player's plan for the dig that's open, the season that they're planning, and the fence that's
// in their hand.
import worker
import extra/undo
import widgets/toasts
import ./draft { Draft }
import ./expedition
import ./fence { Fence, parts_before, standing_in }
import ./grid { Spot }
import ./outlook { Outlook }
import ./plan { Plan, Refusal, reed_taken, shortest_fence }
import ./weather { Season }

// Whether the chosen season's desert can be planned on. Nothing changes the plan unless it's ready.
pub type Readiness = ready | waiting | failed | camp_buried(day: Size)

// A plan, with the season of the change that led to it.
pub data Version { plan: Plan, changed_from: Season = :spring }

var version = Version { plan: saved_plan() }
pub var history = undo.History<Version>.new()
pub var season = Season.spring
pub var draft: Draft? = none
pub var outlook = first_outlook()
var has_worker_failed = false

pub live plan = @version.plan

// These are the season's, and count the fence in hand too.
pub live fences = standing_in(@draft?.among(@plan) else @plan.fences, @season)
pub live reed_left = @plan.cartload - reed_taken(@fences, @season)

// The season is planned on this day's evening. That's its eve, unless the camp is buried sooner,
// and it's none until the outlook has caught up.
pub live day_planned_on = @outlook.evening_before(expedition.dig, @plan.fences, @season)

pub live readiness = match @day_planned_on {
  some(day) if @outlook.year.is_lost_by(day) => Readiness.camp_buried(day)
  some(_) => Readiness.ready
  none => if @has_worker_failed { Readiness.failed } else { Readiness.waiting }
}

pub live is_ready = @readiness == :ready

// No wind blows before spring, so this needs no worker.
fn first_outlook() -> Outlook { Outlook(expedition.dig, [], :spring) }

// Leaves out any of the fences that break the open dig's rules.
fn plan_of(fences: [Fence]) -> Plan {
  Plan(expedition.dig.cartload, expedition.dig.camp, fences: fences)
}

fn saved_plan() -> Plan { plan_of(expedition.saved_fences) }

pub fn open_dig() {
  @outlook = first_outlook()
  choose_season(:spring)
  load()
}

// Takes up the open dig's saved plan. Undo starts afresh, or it could erase another tab's work.
fn load() {
  @draft = none
  @history.clear()
  @version = Version { plan: saved_plan() }
  try_again()
}

task follow_other_tabs {
  restart on expedition.saved_fences

  if saved_plan() != @plan { load() }
}

task look_ahead {
  run while @readiness == :waiting
  restart on @season, @plan.fences

  (dig, planned, chosen) = (expedition.dig, @plan.fences, @season)
  @outlook = await worker.run(() => Outlook(dig, planned, chosen)) else {
    @has_worker_failed = true
    return
  }
}

pub fn try_again() { @has_worker_failed = false }

pub fn choose_season(chosen: Season) {
  @season = chosen
  @draft = none
  try_again()
}

pub fn pick_up(spot: Spot, reach: Size) {
  if @is_ready { @draft = Draft(@plan, @season, spot, reach: reach) }
}

pub fn drag_to(spot: Spot) {
  if edit @draft is some(draft) { draft.drag_to(spot, @plan) }
}

pub fn let_go() { @draft = none }

pub fn put_down() {
  held = @draft.take() else return
  if held.refusal(@plan) is some(refusal) {
    toasts.show(explain(refusal, held), kind: :info)
  } else {
    change(plan_of(held.among(@plan)), @season)
  }
}

fn explain(refusal: Refusal, held: Draft) -> Text {
  is_cart_empty = held.replaces is none and @plan.reed_left(@season) < shortest_fence
  if refusal == :crosses_camp {
    "A fence can't run through the camp."
  } else if refusal == :not_enough_reed or is_cart_empty {
    "The cart is out of reed. Shorten or remove a fence first."
  } else {
    "Drag out a fence at least {shortest_fence} m long."
  }
}

// Removes the fence in hand, or else the one that would be picked up at this spot.
pub fn discard(spot: Spot) {
  held = @draft.take() else Draft(@plan, @season, spot)
  if held.replaces is some(index) { remove(index) }
}

pub fn remove(index: Size) {
  var rest = copy @plan
  rest.remove(index, @season)
  change(rest, @season)
}

pub fn keep_up(index: Size) {
  var kept = copy @plan
  if kept.keep_up(index) is some(short) {
    needed = "That fence needs {@plan.fences[index].length()} m of reed"
    left = "{short.name} has only {@plan.reed_left(short)} m left"
    toasts.show("{needed}, and {left}. Shorten or remove a fence there first.", kind: :info)
  } else {
    change(kept, @season)
  }
}

pub fn clear() {
  change(plan_of(parts_before(@plan.fences, @season)), @season)
}

pub fn replace_fences(chosen: [Fence]) { change(plan_of(chosen), :spring) }

fn change(next: Plan, changed_from: Season) {
  if not @is_ready { return }
  if next != @plan {
    @history.change(edit @version, it => it = Version { plan: next, changed_from })
  }

  finish_change(changed_from)
}

pub fn undo_change() {
  changed_from = @version.changed_from
  if @is_ready and @history.undo(edit @version) { finish_change(changed_from) }
}

pub fn redo_change() {
  if @is_ready and @history.redo(edit @version) { finish_change(@version.changed_from) }
}

// A change of plan empties the hand, since a draft refers to the plan that it came from.
fn finish_change(changed_from: Season) {
  @draft = none
  @season = changed_from
  if not expedition.save_fences(@plan.fences) {
    load()
    toasts.show("Another tab had changed these fences. Here they are as it left them.", kind: :info)
  }
}
