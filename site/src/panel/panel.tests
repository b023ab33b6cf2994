import test_tabs { css, open_tab }
import ../app
import ../city/naming { corner }
import ../city/streets { corners }
import ../draw/docks { dial_center }
import ../seeing { click_on, open_city, pause_after }
import ../using { give_round }
import ./words

with test_tabs

test "the hillside lists the docks from the top down, and the census adds up to the fleet" {
  set_time_limit(12m)
  tab = open_city()
  scheme = pause_after(tab, 2).scheme
  (ridden, carried) = (scheme.fleet.ridden, scheme.fleet.loads.sum(bikes => Int(bikes)))
  expect tab.texts(css(".census"))
    == ["{216 - ridden - carried} docked + {ridden} ridden + {carried} in vans = 216"]
  expect tab.count(css(".step")) == 18
  expect tab.attribute(css(".step:first-child"), "aria-label") == "Belvedere & 13th: 0 bikes"
  expect tab.count(css(".choked")) == scheme.fleet.docks.count((_, bikes) => bikes == 24)
}

test "the score counts the walkers, with the vans and without" {
  set_time_limit(12m)
  tab = open_city()
  hours = pause_after(tab, 4).hours
  empty = hours.sum(hour => hour.with_vans.found_empty)
  no_dock = hours.sum(hour => hour.with_vans.found_no_dock)
  same_dock = hours.sum(hour => hour.with_vans.found_same_dock)
  walked = empty + no_dock + same_dock
  otherwise = hours.sum(hour => hour.without_vans.found_empty) + no_dock + same_dock
  expect walked < otherwise and same_dock > 0
  expect tab.texts(css(".key b")) == ["{walked} walked"]
  expect tab.has_text(css(".key"), "{otherwise} would have with no vans")
  expect tab.texts(css(".causes"))[0].starts_with(
    "{empty} found a dock empty, {no_dock} had none in reach, and {same_dock} had the same"
  )
  expect tab.count(css(".hours .with")) == hours.size

  rode = hours.sum(hour => hour.with_vans.rode)
  expect tab.texts(css(".share b")) == ["{rode * 100 / (rode + walked)}%"]
  expect tab.has_text(css(".advice"), "The Blue van is idle.")
}

test "the advocate doesn't celebrate 87% on the first morning, but asks for a whole day of it" {
  set_time_limit(12m)
  tab = open_tab("/")
  give_round(tab, "Blue van", "Quay & 9th, Summit & 8th")
  give_round(tab, "Gold van", "Rope Walk & 11th, Summit & 11th")
  tab.reload()
  expect tab.texts(css(".clock")) == ["09:00 Day 1"] and tab.texts(css(".share b")) == ["87%"]
  expect tab.has_text(css(".causes"), ". 183 rode,") and tab.texts(css(".key b")) == ["26 walked"]
  expect tab.texts(css(".advice")) == ["That's more like it. Can you keep it up for a whole day?"]
  expect tab.count(css(".delighted")) == 0
}

test "a click on a dock shows its forecast, until the dock is removed" {
  set_time_limit(12m)
  tab = open_city()
  town = pause_after(tab, 0)
  dock = corner("Belvedere & 13th")
  click_on(tab, dial_center(dock))
  expect tab.texts(css(".dock-card h2")) == ["Belvedere & 13th"] and tab.is_visible("111 m up")

  // The dock is empty and falls in every hour, so all of its fall is shortages.
  changes = town.scheme.forecast.changes(dock, town.now)
  expect tab.texts(css(".change"))[1..] == changes.map(change => "−{-change}")
  expect tab.texts(css(".gauge b")) == ["0"; 7]
  expect tab.texts(css(".verdict b")) == ["{-changes.sum()} shortages"]
  expect tab.is_visible("This counts every trip that people want, even one that will find no bike.")

  tab.click("Remove dock")
  tab.click(css(".step:first-child"))
  expect tab.count(css(".dock-card")) == 0 and tab.count(css(".step")) == 17
}

test "each van reports its load and its last stop" {
  set_time_limit(12m)
  tab = open_city()
  scheme = pause_after(tab, 0).scheme
  visit = scheme.vans[0].last_visit else panic("the first van has made no stop")
  expect tab.texts(css(".van-report")) == [
    "Plum van, {scheme.fleet.loads[0]} of 12. {words.about_visit(visit)}",
    "Blue van, 0 of 12. Parked, with no round.",
    "Gold van, 0 of 12. Parked, with no round.",
  ]
}
