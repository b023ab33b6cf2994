import json
import test_tabs { BrowserTab, css, open_tab, wait }
import ../sample_plans { with_a_dock_moved, with_blue_round }
import ../starting_plan { first_plan }
import ../using { add_dock, give_round, plan_kept, try_and_pin, use_on }

with test_tabs

const back = "Go back to the pinned plan"

fn pin_kept(tab: BrowserTab) -> Plan? { json.try_decode<Plan>(try tab.stored(:local, "pinned")) }

test "it's the report's plan that's pinned, in place of any other, and never as a change for Undo" {
  set_time_limit(12m)
  tab = open_tab("/")
  expect not tab.is_visible("Unpin") and not tab.is_visible(back)
  try_and_pin(tab)
  expect pin_kept(tab) == first_plan and tab.is_disabled("Undo") and tab.is_disabled(back)
  tab.click("Unpin")
  expect pin_kept(tab) is none and tab.is_disabled("Undo") and not tab.is_visible(back)

  give_round(tab, "Blue van", "Quay & 9th, Summit & 8th")
  tab.click("Pin this plan")
  expect pin_kept(tab) == first_plan and plan_kept(tab) == with_blue_round
  try_and_pin(tab)
  tab.click("Undo")
  expect pin_kept(tab) == with_blue_round and plan_kept(tab)?.rounds[1].size == 1
}

test "going back to the pinned plan is one change, which one Undo takes back" {
  set_time_limit(12m)
  tab = open_tab("/")
  try_and_pin(tab)
  if each(false, true) { tab.click("Close the report") }
  tab.click("Remove dock")
  use_on(tab, "Ladder & 15th")
  add_dock(tab, "Summit & 2nd")
  tab.press_in(back, "enter")
  expect plan_kept(tab) == first_plan and tab.is_disabled(back)
  expect tab.count(css(".step")) == 18 and tab.is_visible("Ladder & 15th: 0 bikes")
  expect tab.texts(css(".census b")).last() == "216"
  tab.press("ctrl+z")
  expect plan_kept(tab) == with_a_dock_moved and tab.is_enabled(back)
}

test "a reload and Start over leave a plan pinned, and a reload leaves it unpinned" {
  set_time_limit(12m)
  tab = open_tab("/")
  give_round(tab, "Blue van", "Quay & 9th, Summit & 8th")
  try_and_pin(tab)
  tab.click("Start over")
  tab.click("Yes, start over")
  tab.reload()
  tab.click(back)
  expect plan_kept(tab) == with_blue_round
  tab.click("Unpin")
  tab.reload()
  expect not tab.is_visible("Unpin") and tab.count(css(".toast")) == 0
}

test "tabs share the pinned plan" {
  set_time_limit(12m)
  (left, right) = (open_tab("/"), open_tab("/"))
  try_and_pin(left)
  expect right.is_disabled(back) and right.is_disabled("Undo")
  give_round(left, "Blue van", "Quay & 9th")
  right.click(back)
  expect left.is_disabled(back) and left.count(css(".idle")) == 2
  right.click("Unpin")
  expect not left.is_visible("Unpin") and left.is_enabled("Pin this plan")
}

const unusable = "The pinned plan couldn't be used, so none is pinned."

test "if the kept pin can't be used, the page says so and opens with none, under the kept plan" {
  set_time_limit(12m)
  good = json.encode(first_plan)
  tab = open_tab("/")
  tab.store(:local, "plan", json.encode(with_blue_round), is_heard: false)
  bad = each(good.first_bytes(good.size - 9), good.replace("[],[]", "[0],[]"), "", `{}`)
  tab.store(:local, "pinned", bad, is_heard: false)
  tab.reload()
  expect tab.is_visible(unusable) and tab.count(css(".toast")) == 1 and not tab.is_visible("Unpin")
  expect plan_kept(tab) == with_blue_round and tab.count(css(".idle")) == 1
  tab.reload()
  expect not tab.is_visible(unusable)
}

test "a kept plan that can't be used leaves the pin alone" {
  set_time_limit(12m)
  tab = open_tab("/")
  tab.store(:local, "plan", "[", is_heard: false)
  tab.store(:local, "pinned", json.encode(with_blue_round), is_heard: false)
  tab.reload()
  expect not tab.is_visible(unusable)
  tab.click(back)
  expect plan_kept(tab) == with_blue_round
}

test "a browser that can't keep the pin is told so once, and the page works on" {
  set_time_limit(12m)
  tab = open_tab("/")
  tab.set_storage_full(true)
  try_and_pin(tab)
  expect tab.count(css(".toast")) == 1
    and tab.is_visible(
      "This browser can't keep the pinned plan, so a reload will forget what you pin or unpin."
    )
  tab.click(css(".toast button"))
  tab.click("Unpin")
  tab.click("Pin this plan")
  expect tab.count(css(".toast")) == 0 and pin_kept(tab) is none

  // The pin lasts even through another tab's change to the plan.
  tab.set_storage_full(false)
  tab.store(:local, "plan", json.encode(with_blue_round))
  wait(1s)
  tab.click(back)
  expect plan_kept(tab) == first_plan
}

test "being told that the plan can't be kept doesn't use up the warning about the pin" {
  set_time_limit(12m)
  tab = open_tab("/")
  tab.set_storage_full(true)
  give_round(tab, "Blue van", "Quay & 9th")
  expect tab.count(css(".toast")) == 1
  try_and_pin(tab)
  expect tab.count(css(".toast")) == 2
}
