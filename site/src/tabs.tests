// Several tabs of one browser, which share each dig's fences.
import random
import test_tabs { BrowserTab, open_tab }
import ./digs/all { digs }
import ./helpers {
  choose_dig, color_of, drag, fence_lengths, fence_list, gauges, is_fence_drawn, plan_season,
  reed_left, run_to, season_shown, wait_for_desert, waiting_notice,
}

with test_tabs

test "two tabs keep each other's fences" {
  set_time_limit(120s)
  first = open_tab("/")
  second = open_tab("/")
  choose_dig(second, "Potters' Cross")
  drag(second, 10, 10, 10, 18)
  drag(first, 10, 10, 10, 15)
  choose_dig(first, "Potters' Cross")
  choose_dig(second, "The Last Inn")
  expect fence_lengths(first) == ["8 m"] and fence_lengths(second) == ["5 m"]
}

test "two tabs on one dig keep each other's fences, and Undo takes back none of the other's" {
  set_time_limit(120s)
  first = open_tab("/")
  second = open_tab("/")
  drag(first, 10, 10, 10, 18)
  drag(second, 30, 10, 30, 15)
  first.press("ctrl+z")
  first.reload()
  expect fence_lengths(first) == ["8 m", "5 m"]
}

// A tab that's frozen, or kept for the Back button, isn't told what the others save.
test "a tab that missed another's fences shows them, and doesn't save over them" {
  tab = open_tab("/")
  theirs = `{"digs":{"inn":{"fences":[{"from":{"x":5,"y":5},"to":{"x":5,"y":9}}]}}}`
  tab.store(:local, "expedition", theirs, is_heard: false)
  drag(tab, 30, 10, 30, 15)
  expect fence_lengths(tab) == ["4 m"] and tab.is_disabled("Undo")
  expect tab.is_visible("Another tab had changed these fences. Here they are as it left them.")

  drag(tab, 30, 10, 30, 15)
  tab.reload()
  expect fence_lengths(tab) == ["4 m", "5 m"]
}

test "a year keeps its own fences, on the map and in the record, if another tab changes the plan" {
  set_time_limit(240s)
  first = open_tab("/")
  first.click("Ask the foreman")
  run_to(first, 0)
  second = open_tab("/")
  second.click("Clear")
  drag(second, 10, 10, 10, 15)
  first.type("Day", "1")
  expect is_fence_drawn(first, 24, 22) and color_of(first, "#marks", 10, 12).a == 0

  first.click("Skip to the end")
  first.click("Change the fences")
  expect fence_lengths(first) == ["5 m"]
  first.click("Put those fences back")
  expect fence_lengths(first) == ["16 m"]
}

test "another tab's change drops the fence in hand, which may be one that it removed" {
  set_time_limit(120s)
  tab = open_tab("/")
  drag(tab, 10, 10, 10, 15)
  tab.press("enter")
  tab.press("shift+down")
  expect reed_left(tab) == "40 of 50 m"
  tab.store(:local, "expedition", "\{}")
  tab.press("shift+down")
  expect fence_lengths(tab) == [] and reed_left(tab) == "50 of 50 m"
}

test "another tab's change to an earlier season brings a new desert, even while one is on its way" {
  set_time_limit(240s)
  (first, second) = (open_tab("/"), open_tab("/"))
  plan_season(first, "Autumn")
  expect first.is_visible("0 of 10 rooms discovered") and color_of(first, "#dunes", 47, 29).a == 255
  drag(second, 24, 14, 24, 18)
  expect first.is_visible(waiting_notice)
  drag(second, 24, 18, 24, 36)
  wait_for_desert(first)
  expect season_shown(first) == "Planning autumn; Evening of day 180"
  expect gauges(first) == "7 of 10 rooms discovered; 2.6 of 10 slabs; 28 of 50 m"
  expect color_of(first, "#dunes", 47, 29).a == 0

  first.click("Clear")
  expect second.is_visible("Planning spring") and fence_list(second) == ["22 m, spring and summer"]
}

type Tab = first | second
type Step = plant | remove_oldest | undo | redo | travel | reload

// What one tab's player expects. A plan is the lengths of its fences.
data Player { place: Int = 0, undone: List<List<Int>> = [], earlier: List<List<Int>> = [] }

// Each tab takes every step twice, and plants twice more, in an order that's drawn from the seed.
fn shuffled_turns(seed: Int) -> List<(Tab, Step)> {
  var steps: List<Step> = [:plant, :plant], rng = random.new(seed)
  for _ in 0..2 { steps.extend(Step.all) }
  var turns = steps.flat_map(step => Tab.all.map(who => (who, step)))
  rng.shuffle(edit turns)
  turns
}

test "two tabs share each dig's plan, and each can undo only what it did last" {
  set_time_limit(240s)
  tabs: List<BrowserTab> = [open_tab("/"), open_tab("/")]
  var players = [Player {}, Player {}], plans = [List<Int>(), List<Int>()], last_opened = 0
  var planted = 0
  for (who, step) in shuffled_turns(each(0..4)) {
    (tab, place) = (tabs[Int(who)], players[Int(who)].place)
    before = copy plans[place]
    edit player = players[Int(who)]
    match step {
      :plant => {
        // Each fence has a length of its own, by which the list tells them apart.
        drag(tab, 5 + 5 * planted, 2, 5 + 5 * planted, 4 + planted)
        plans[place].push(2 + planted)
        planted += 1
      }
      :remove_oldest => if before.first() is some(meters) {
        tab.click("Remove fence 1, of {meters} m")
        _ = plans[place].remove(0)
      }
      :undo => {
        tab.press("ctrl+z")
        if player.earlier.pop() is some(plan) {
          player.undone.push(before)
          plans[place] = plan
        }
      }
      :redo => {
        tab.press("ctrl+shift+z")
        if player.undone.pop() is some(plan) {
          player.earlier.push(before)
          plans[place] = plan
        }
      }
      :travel => {
        last_opened = 1 - place
        choose_dig(tab, digs[last_opened].title)
        player = Player { place: last_opened }
      }
      :reload => {
        tab.reload()
        player = Player { place: last_opened }
      }
    }

    if plans[place] != before {
      if step is :plant | :remove_oldest {
        player = Player { place, earlier: player.earlier + [before] }
      }

      if players[1 - Int(who)].place == place { players[1 - Int(who)] = Player { place } }
    }

    for i, shown in tabs {
      expect fence_lengths(shown) == plans[players[i].place].map(meters => "{meters} m")
      expect shown.is_disabled("Undo") == players[i].earlier.is_empty()
    }
  }
}
