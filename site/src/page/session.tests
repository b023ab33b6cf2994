import json
import random
import test_tabs { BrowserTab, css, open_tab, role, wait }
import ../city/clock { ticks_per_hour }
import ../city/naming { corner }
import ../city/streets
import ../meddling { any_plan }
import ../plan { Plan }
import ../seeing { let_time_pass, open_city, part_shown }
import ../starting_plan { first_docks }
import ../using { add_dock, give_round, plan_kept, tick_of, use_on }

with test_tabs

// Whether the page shows a town that has just opened under this plan.
fn has_opened_under(tab: BrowserTab, plan: Plan) -> Bool {
  scheme = Town.at_opening_time(1, plan: plan).scheme
  tab.texts(css(".clock")) == ["09:00 Day 1"]
    and tab.count(css(".step")) == plan.docks.size
    and tab.count(css(".idle")) == plan.rounds.count(round => round.is_empty())
    and scheme.fleet.docks.all((dock, bikes) => {
      tab.count(role(:button, "{streets.name(dock)}: {bikes.with_noun("bike", "bikes")}")) == 1
    })
}

const summit_and_2nd = corner("Summit & 2nd")

// It has one more dock than the first plan, and the Blue van goes there from Quay & 9th.
const larger_plan = Plan {
  docks: Set.of(first_docks + [summit_and_2nd]),
  rounds: [first_plan.rounds[0], [corner("Quay & 9th"), summit_and_2nd], []],
}

fn make_the_larger_plan(tab: BrowserTab) {
  add_dock(tab, "Summit & 2nd")
  tab.click("Blue van")
  for name in ["Quay & 9th", "Summit & 2nd"] { use_on(tab, name) }
}

test "a reload starts the first morning again, under the plan that was made" {
  set_time_limit(12m)
  tab = open_tab("/")
  expect has_opened_under(tab, first_plan)
  make_the_larger_plan(tab)
  expect plan_kept(tab) == larger_plan and tab.stored_keys(:local) == ["plan"]
  tab.reload()
  expect has_opened_under(tab, larger_plan) and tab.count(css(".toast")) == 0
  expect tab.is_disabled("Undo")
}

test "each kind of change is kept at once" {
  set_time_limit(12m)
  tab = open_tab("/")
  add_dock(tab, "Summit & 2nd")
  expect plan_kept(tab)?.docks.has(summit_and_2nd) == true
  tab.click("Remove dock")
  use_on(tab, "Summit & 2nd")
  expect plan_kept(tab) == first_plan
  tab.click("Plum van")
  use_on(tab, "Quay & 7th")
  expect plan_kept(tab)?.rounds == [first_plan.rounds[0][1..], [], []]
  tab.click("Clear the round")
  expect plan_kept(tab)?.rounds == [[], [], []]
}

const unusable = "The plan that was kept couldn't be used, so this is the first plan."

test "if what was kept is damaged or breaks a rule, the page opens with the first plan and says so" {
  set_time_limit(12m)
  good = `{"docks":[0,1,2,3,4,5,6,7,134],"rounds":[[1,0],[],[134]]}`
  bad = each(
    good.first_bytes(good.size - 3),
    good.replace("0,1,2,3,", "0,1,2,"),
    good.replace("0,1,2,3,", "0,1,2,2,"),
    good.replace("7,134", "7,8,9,10,11,12,13,14,15,16,17,18,19,20,21,22,23,134"),
    good.replace("134", "135"),
    good.replace("7,", "-1,"),
    good.replace("[1,0]", "[1,8]"),
    good.replace("[1,0]", "[1,0,1]"),
    good.replace("[],", ""),
    good.replace("[],", "[],[],"),
    "",
    "null",
  )
  tab = open_tab("/")
  tab.store(:local, "plan", good, is_heard: false)
  tab.reload()
  expect tab.count(css(".step")) == 9 and not tab.is_visible(unusable)

  tab.store(:local, "plan", bad, is_heard: false)
  tab.reload()
  expect has_opened_under(tab, first_plan) and tab.is_visible(unusable)
}

test "a browser that can't keep the plan is told so once, and the page works on" {
  set_time_limit(12m)
  tab = open_tab("/")
  tab.set_storage_full(true)
  make_the_larger_plan(tab)
  expect tab.count(css(".step")) == 19 and tab.count(css(".idle")) == 1
  expect tab.count(css(".toast")) == 1
  expect tab.is_visible("This browser can't keep your plan, so a reload will lose your changes.")

  tab.click(css(".toast button"))
  use_on(tab, "Quay & 7th")
  expect tab.count(css(".toast")) == 0

  // The whole plan is kept by the first change after there's room again.
  tab.set_storage_full(false)
  use_on(tab, "Quay & 7th")
  expect plan_kept(tab) == larger_plan
}

test "the button and either shortcut take back one change at a time, and never a refusal" {
  set_time_limit(12m)
  way = each("button", "ctrl+z", "meta+z")
  tab = open_tab("/")
  expect tab.is_disabled("Undo")
  tab.click("Remove dock")
  use_on(tab, "Belvedere & 3rd")
  tab.click("Plum van")
  tab.click("Clear the round")
  add_dock(tab, "Quay & 9th")
  expect tab.is_visible("That corner has a dock already.")

  for round in [
    ["Quay & 7th", "Rope Walk & 5th", "Summit & 5th", "Orchard & 7th"][..],
    ["Quay & 7th", "Rope Walk & 5th", "Belvedere & 3rd", "Summit & 5th", "Orchard & 7th"][..],
  ] {
    expect tab.is_enabled("Undo")
    if way == "button" { tab.click("Undo") } else { tab.press(way) }
    expect plan_kept(tab)?.rounds[0].map(streets.name).join(", ") == round.join(", ")
  }

  expect tab.is_disabled("Undo") and tab.is_visible("Belvedere & 3rd: 0 bikes")
  expect tab.texts(css(".census b")).last() == "216"
  tab.press("ctrl+z")
  expect plan_kept(tab) == first_plan
}

test "undoing an added dock closes its card" {
  set_time_limit(12m)
  tab = open_tab("/")
  add_dock(tab, "Summit & 2nd")
  expect tab.count(css(".dock-card")) == 1
  tab.press("ctrl+z")
  expect tab.count(css(".dock-card")) == 0 and tab.count(css(".step")) == 18
}

test "Start over asks first, and then brings back the first plan for good" {
  set_time_limit(12m)
  tab = open_tab("/")
  make_the_larger_plan(tab)
  if each(false, true) { tab.reload() }
  tab.click("Start over")
  expect tab.is_visible("Start over?")
  if each(false, true) { tab.click("Cancel") } else { tab.press("escape") }
  expect plan_kept(tab) == larger_plan and tab.count(css(".step")) == 19

  tab.click("Start over")
  tab.click("Yes, start over")
  expect has_opened_under(tab, first_plan) and tab.is_disabled("Undo")
  expect tab.count(css(".dock-card")) == 0
  tab.reload()
  expect has_opened_under(tab, first_plan)
}

test "Start over replaces a kept plan that couldn't be used" {
  set_time_limit(12m)
  tab = open_tab("/")
  tab.store(:local, "plan", "[", is_heard: false)
  tab.reload()
  expect tab.is_visible(unusable)
  tab.click("Start over")
  tab.click("Yes, start over")
  tab.reload()
  expect not tab.is_visible(unusable)
}

test "Undo leaves the clock where it is, and Start over turns it back" {
  set_time_limit(12m)
  tab = open_city()
  tab.click("Remove dock")
  use_on(tab, "Belvedere & 3rd")
  tab.click("A day in 15 seconds")
  let_time_pass(tab, 2s)
  tab.click("Pause")
  later = tab.texts(css(".clock"))
  expect later[0].starts_with("12:")
  tab.click("Undo")
  expect tab.texts(css(".clock")) == later and tab.count(css("text.count")) == 18

  tab.click("Start over")
  tab.click("Yes, start over")
  expect has_opened_under(tab, first_plan)
}

test "Start over leaves the speed, the part of the map that shows and the tool as they were" {
  set_time_limit(12m)
  tab = open_city()
  whole_map = part_shown(tab)
  tab.click("A day a minute")
  tab.click("Zoom in")
  give_round(tab, "Gold van", "Quay & 9th")
  wait(1s)
  zoomed = part_shown(tab)
  expect zoomed.width < whole_map.width and tick_of(tab) > 9 * ticks_per_hour

  tab.click("Start over")
  tab.click("Yes, start over")
  expect has_opened_under(tab, first_plan) and plan_kept(tab) == first_plan
  expect tab.is_disabled("Undo")
  wait(200ms)
  expect part_shown(tab) == zoomed
  for button in ["A day a minute", "Gold van"] {
    expect tab.attribute(button, "aria-pressed") == "true"
  }
}

test "Start over in one tab reaches another as a change that it can undo" {
  set_time_limit(12m)
  (first, second) = (open_tab("/"), open_tab("/"))
  make_the_larger_plan(first)
  first.click("Start over")
  first.click("Yes, start over")
  for tab in [first, second] { expect tab.count(css(".step")) == 18 }
  expect first.is_disabled("Undo") and second.is_enabled("Undo")

  second.click("Undo")
  expect plan_kept(second) == larger_plan
  for tab in [first, second] {
    expect tab.count(css(".step")) == 19 and tab.is_visible("Summit & 2nd: 0 bikes")
    tab.click("Blue van")
    expect tab.count(css(".idle")) == 1
    for name in ["Quay & 9th", "Summit & 2nd"] {
      expect tab.count(css(".step.chosen[data-tip='{name}']")) == 1
    }
  }
}

test "two tabs work on one plan, and neither saves over the other's changes" {
  set_time_limit(12m)
  (left, right) = (open_tab("/"), open_tab("/"))
  add_dock(left, "Summit & 2nd")
  right.click("Blue van")
  left.click("Blue van")
  use_on(right, "Quay & 9th")
  use_on(left, "Summit & 2nd")
  expect plan_kept(left) == larger_plan

  // Undo takes back the last change, whichever tab made it.
  right.click("Undo")
  expect plan_kept(right)?.rounds[1] == [corner("Quay & 9th")]
  left.click("Undo")
  expect plan_kept(left) == larger_plan
  for tab in [left, right] {
    tab.reload()
    expect has_opened_under(tab, larger_plan)
  }
}

test "an open page keeps its plan if the browser's copy is cleared or damaged" {
  set_time_limit(12m)
  tab = open_tab("/")
  make_the_larger_plan(tab)
  tab.store(:local, "plan", each(none, some("[")))
  wait(1s)
  expect tab.count(css(".step")) == 19 and tab.count(css(".idle")) == 1
}

test "any plan that the rules allow is kept, and comes back from a reload as it was" {
  set_time_limit(12m)
  var user = random.new(each(1..=4))
  plan = any_plan(edit user)
  tab = open_tab("/")
  tab.store(:local, "plan", json.encode(plan))
  wait(1s)

  // A change and its Undo make the page write the plan itself.
  tab.click("Gold van")
  tab.click(css(".step:first-child"))
  expect plan_kept(tab) != plan
  tab.click("Undo")
  tab.reload()
  expect plan_kept(tab) == plan and has_opened_under(tab, plan)
}
