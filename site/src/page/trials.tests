import json
import test_tabs { BrowserTab, becomes_true, css, open_tab, role, wait }
import ../panel/words
import ../sample_plans { on_target, with_blue_round }
import ../seeing { let_time_pass, mostly_shows, open_city, pause, pause_after, redraw, sole_of }
import ../using { add_dock, give_round, plan_kept, tick_of, try_a_week, try_and_pin, use_on }
import ../city/streets

with test_tabs

fn says(tab: BrowserTab, share: Str, got_one: Str, pinned_share: Str, difference: Str) -> Bool {
  tab.texts(css(".headline b, .headline strong, .against-pin")) == [
    share,
    "{got_one} got one",
    "The pinned plan's share is {pinned_share}. With this plan, {difference} people got a bike.",
  ]
}

fn has_row(tab: BrowserTab, start: Str) -> Bool {
  tab.texts(css("tbody tr")).any(row => "{row} ".starts_with("{start} "))
}

test "a round for the Blue van gives 155 more people a bike than the pinned plan" {
  set_time_limit(12m)
  tab = open_tab("/")
  try_and_pin(tab)
  expect says(tab, "67%", "4,152", "67%", "as many")
  expect tab.texts(css(".difference")) == ["(as many)"; 18]
  give_round(tab, "Blue van", "Quay & 9th, Summit & 8th")
  expect tab.is_visible("The plan has changed since this trial.")
  try_a_week(tab)
  expect says(tab, "69%", "4,307", "67%", "155 more")
  expect has_row(tab, "Summit & 8th 10 (387 fewer)") and has_row(tab, "Summit & 5th 139 (102 more)")
  expect tab.texts(css(".vans tbody tr:nth-child(2) td:not(:nth-child(3))"))
    == ["Blue van", "385", "10", "421", "419", "12"]
  expect tab.count(css(".badge")) == 0

  tab.click("Unpin")
  expect tab.count(css(".against-pin, .difference, .working")) == 0
}

test "a dock that only one of the two plans has is marked as new or gone, with its own figure" {
  set_time_limit(12m)
  tab = open_tab("/")
  try_and_pin(tab)
  tab.click("Remove dock")
  use_on(tab, "Ladder & 15th")
  add_dock(tab, "Summit & 2nd")
  try_a_week(tab)
  expect says(tab, "61%", "3,816", "67%", "336 fewer")
    and tab.has_text(css(".headline"), "Of 6,162 ")
  expect has_row(tab, "Summit & 2nd 306 new") and tab.texts(css(".badge")) == ["new", "gone"]
  expect tab.texts(css(".gone li"))
    == ["Ladder & 15th gone 66 found it empty under the pinned plan."]
  expect tab.count(role(:button, "Ladder & 15th")) == 0

  // The report is still about the plan that was tried, but now it's the other dock that's on the
  // map.
  tab.click("Go back to the pinned plan")
  expect says(tab, "61%", "3,816", "67%", "336 fewer")
    and tab.count(role(:button, "Summit & 2nd")) == 0
  tab.click(role(:button, "Ladder & 15th"))
  expect tab.texts(css(".dock-card h2")) == ["Ladder & 15th"]
}

test "a plan that meets the goal doesn't move the advocate, and is still compared with after a reload" {
  set_time_limit(12m)
  tab = open_tab("/")
  add_dock(tab, "Summit & 2nd")
  add_dock(tab, "Summit & 14th")
  tab.click("Plum van")
  tab.click("Clear the round")
  for van, label in ["Plum van", "Blue van", "Gold van"] {
    give_round(tab, label, on_target.rounds[van].map(streets.name).join(", "))
  }

  expect plan_kept(tab) == on_target
  advocate = tab.texts(css(".advocate"))
  try_and_pin(tab)
  expect says(tab, "85%", "5,269", "85%", "as many")
  expect tab.has_text(css(".headline"), "That meets the goal of 85%.")
  expect tab.texts(css(".advocate")) == advocate and tab.count(css(".delighted")) == 0

  tab.click("Start over")
  tab.click("Yes, start over")
  tab.reload()
  try_a_week(tab)
  expect says(tab, "67%", "4,152", "85%", "1,117 fewer")
  expect tab.texts(css(".gone li > span:first-child")).sorted() == ["Summit & 14th", "Summit & 2nd"]
}

test "an open report follows another tab's pin, and never shows the figures of the one before" {
  set_time_limit(12m)
  tab = open_tab("/")
  try_and_pin(tab)
  for plan in [on_target, with_blue_round] {
    tab.store(:local, "pinned", json.encode(plan))
    expect tab.count(css(".against-pin, .difference")) == 0
    expect tab.is_visible("Working through the pinned plan's week…")
  }

  wait(1s)
  expect says(tab, "67%", "4,152", "69%", "155 fewer")
}

test "a day after a trial and a pin, the city is just as it would have been with neither" {
  set_time_limit(12m)
  tab = open_city()
  try_and_pin(tab)
  expect tab.is_disabled("Undo") and tab.texts(css(".clock"))[0].starts_with("09:0")
  tab.click("Close the report")
  tab.click("A day in 15 seconds")
  let_time_pass(tab, 14s)
  tab.click("Play")
  expect becomes_true(30s, () => tick_of(tab) >= 33 * 600)

  // This town has never been near a trial.
  town = pause(tab)
  expect tab.texts(css(".clock")) == ["09:00 Day 2"] and tab.texts(css(".share b")) == ["68%"]
  expect tab.texts(css("text.count")) == town.scheme.fleet.docks.values().map(bikes => "{bikes}")
  visit = town.scheme.vans[0].last_visit else panic("the first van has made no stop")
  expect tab.texts(css(".van-report"))[0]
    == "Plum van, {town.scheme.fleet.loads[0]} of 12. {words.about_visit(visit)}"
  expect tab.texts(css(".key b")) == ["{town.last_day().with_vans.walked()} walked"]

  tab.resize(1900, 1200)
  redraw(tab)
  fresh = town.scheme.footprints.prints.values().filter(print => print.freshness(town.now) > 8)
  expect mostly_shows(tab, fresh.map(sole_of), 0xe0244a)
}

test "a plan gets the same report on the third day, at top speed and after an Undo" {
  set_time_limit(12m)
  tab = open_city()
  try_a_week(tab)
  first = tab.texts(css(".report"))
  expect first[0].contains("4,152 got one") and first[0].contains("Plum van 630 265 0 804 804 0")
  tab.click("Plum van")
  tab.click("Clear the round")
  try_a_week(tab)
  expect tab.texts(css(".headline strong")) == ["3,301 got one"]
  expect tab.has_text(css(".headline"), "With no vans, 3,301 would have.")
  expect tab.texts(css(".docks tbody tr"))[0].starts_with("Belvedere & 3rd 519 ")

  tab.click("Undo")
  tab.click("A day in 15 seconds")
  let_time_pass(tab, 25s)
  try_a_week(tab)
  expect tab.texts(css(".clock"))[0].ends_with("Day 3") and tab.texts(css(".report")) == first
}

test "going back to the pinned plan leaves the clock where it is" {
  set_time_limit(12m)
  tab = open_city()
  tab.store(:local, "pinned", json.encode(on_target))
  _ = pause_after(tab, 2)
  now = tick_of(tab)
  tab.click("Go back to the pinned plan")
  expect tick_of(tab) == now and tab.count(css("text.count")) == 20
}
