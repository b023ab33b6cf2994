import json
import random
import shading { Vec2, vec2 }
import test_tabs { BrowserTab, css, open_tab, wait }
import ../city/naming { corner, corners_along, corners_at }
import ../city/streets
import ../draw/docks { dial_center }
import ../draw/stage { corner_in_picture }
import ../meddling { any_plan }
import ../plan { Plan }
import ../rules/fleet { Fleet }
import ../seeing { click_on, color_of, is_like, open_city, pixel_of, point_to, redraw }
import ../starting_plan { first_docks }
import ../using { plan_kept }

with test_tabs

test "a new dock starts empty, and closes a gap that the map marks in red" {
  set_time_limit(12m)
  tab = open_city()
  tab.click("Pause")
  tab.click("Add dock")
  (gap, site) = (corner_in_picture(corner("Skylark & 1st")), corner("Summit & 2nd"))
  redraw(tab)
  expect is_like(color_of(tab, gap), 0xe0244a)

  point_to(tab, corner_in_picture(site))
  redraw(tab)
  expect is_like(color_of(tab, gap), 0x22304a)

  click_on(tab, corner_in_picture(site))
  expect tab.count(css("text.count")) == 19 and tab.texts(css("text.count")).last() == "0"
  expect tab.has_text(css(".hint"), "You have 5 left.")
  click_on(tab, corner_in_picture(site))
  expect tab.is_visible("That corner has a dock already.")
  click_on(tab, vec2(72, 92))
  expect tab.count(css("text.count")) == 19
}

test "docks can be removed until the fleet needs all that are left" {
  set_time_limit(12m)
  tab = open_city()
  tab.click("Remove dock")
  for dock in first_docks[..10] { click_on(tab, dial_center(dock)) }
  expect tab.count(css("text.count")) == 9
  expect tab.is_visible("The fleet needs 9 docks, or some bikes would have no slot.")
}

test "a 25th dock is refused, and Undo then removes the 24th" {
  set_time_limit(12m)
  tab = open_tab("/")
  sites = corners_along("Skylark")[..6]
  for site in sites { using.add_dock(tab, streets.name(site)) }
  expect tab.has_text(css(".hint"), "You have 0 left.")
  using.add_dock(tab, "Skylark & 7th")
  expect tab.is_visible("The city can afford only 24 docks. Remove one first.")
  tab.click("Undo")
  expect tab.count(css(".step")) == 23 and plan_kept(tab)?.docks == Set.of(first_docks + sites[..5])
}

test "a van can be picked while a refusal is still showing" {
  set_time_limit(12m)
  tab = open_city()
  tab.click("Add dock")
  click_on(tab, corner_in_picture(first_docks[0]))
  expect tab.is_visible("That corner has a dock already.")
  tab.click("Blue van")
  expect tab.attribute("Blue van", "aria-pressed") == "true"
}

test "in a window of any shape, a refusal covers none of the map or its buttons" {
  set_time_limit(12m)
  tab = open_city()
  tab.click("Add dock")
  click_on(tab, corner_in_picture(first_docks[0]))
  for (width, height) in [
    (1100, 620), (1920, 1080), (768, 1024), (844, 390), (740, 360), (568, 320), (360, 740),
  ] {
    tab.resize(width, height)
    wait(200ms)
    expect not tab.bounding_box(css(".toast")).overlaps(tab.bounding_box(css(".map")))
  }
}

test "the wheel zooms in until the sea is out of sight" {
  set_time_limit(12m)
  tab = open_city()
  tab.click("Pause")
  for _ in 0..12 { tab.scroll_by(css("canvas"), 0.0, -300.0) }
  redraw(tab)
  expect not is_like(color_of(tab, vec2(72, 108)), 0x2f86ab)
  expect tab.is_disabled("Zoom in")
}

const rope_walk_and_11th = corner("Rope Walk & 11th")
const ladder_and_12th = corner("Ladder & 12th")
const belvedere_and_13th = corner("Belvedere & 13th")

test "a drag through docks becomes a round, and clicks add and drop its stops" {
  set_time_limit(12m)
  tab = open_city()
  tab.click("Pause")
  tab.click("Blue van")
  expect tab.count(css(".idle")) == 2
  point_to(tab, dial_center(rope_walk_and_11th))
  tab.pointer_down()
  for dock in [ladder_and_12th, belvedere_and_13th, ladder_and_12th] {
    point_to(tab, dial_center(dock))
  }

  redraw(tab)
  on_the_thread = dial_center(ladder_and_12th).mix(dial_center(belvedere_and_13th), 0.5)
  expect is_like(color_of(tab, on_the_thread), 0x1f66e0)
  tab.pointer_up()
  expect tab.texts(css(".stop text")) == ["1", "2", "3"]
  expect tab.count(css(".idle")) == 1

  click_on(tab, dial_center(ladder_and_12th))
  expect tab.count(css(".stop")) == 2
  click_on(tab, dial_center(corner("Rope Walk & 14th")))
  expect tab.count(css(".stop")) == 3
  tab.click("Clear the round")
  expect tab.count(css(".stop")) == 0
  tab.click("Plum van")
  expect tab.count(css(".stop")) == 5
}

test "a drag of a single move takes in the docks that it passes over, and one Undo takes it back" {
  set_time_limit(12m)
  tab = open_city()
  tab.click("Pause")
  tab.click("Blue van")
  for names in [
    "Rope Walk & 2nd, Rope Walk & 5th, Quay & 7th, Quay & 9th",
    "Quay & 9th, Quay & 7th, Rope Walk & 5th, Rope Walk & 2nd",
    "Rope Walk & 11th, Orchard & 10th, Terrace & 9th, Summit & 8th",
    "Quay & 9th, Summit & 8th",
  ] {
    docks = corners_at(names)
    point_to(tab, dial_center(docks[0]))
    tab.pointer_down()
    point_to(tab, dial_center(docks[docks.size - 1]))
    tab.pointer_up()
    expect plan_kept(tab)?.rounds[1].map(streets.name).join(", ") == names
    tab.click("Undo")
    expect tab.count(css(".stop")) == 0 and tab.is_disabled("Undo")
  }
}

// The docks that come under a pointer as it creeps from each of these places to the next.
fn docks_of_slow_drag(places: [Vec2], fleet: Fleet) -> List<Int> {
  var docks = List<Int>()
  for leg in 1..places.size {
    for step in 0..=5000 {
      dock =
        picking.dock_at(places[leg - 1].mix(places[leg], F32(step) / 5000), fleet) else continue
      if not docks.has(dock) { docks.push(dock) }
    }
  }

  docks
}

test "under any plan, a drag of a few long moves gives the round that a slow one would" {
  set_time_limit(12m)
  tab = open_city()
  tab.click("Pause")
  tab.click("Blue van")
  var user = random.new(1), longest = 0
  for _ in 0..24 {
    plan = Plan { ..any_plan(edit user), rounds: [[], [], []] }
    tab.store(:local, "plan", json.encode(plan))
    docks = plan.docks.keys()
    start = dial_center(docks[user.below(docks.size)])
    turns = List.filled_by(1 + user.below(3), _ => vec2(F32(user.below(140)), F32(user.below(95))))
    point_to(tab, start)
    tab.pointer_down()
    for place in turns { point_to(tab, place) }
    tab.pointer_up()

    fleet = Fleet.shared_between(docks) else panic("a plan has enough docks")
    passed = docks_of_slow_drag([start] + turns, fleet)
    expect plan_kept(tab)?.rounds[1] == if passed.size > 1 { passed } else { [] }
    longest = max(longest, passed.size)
  }

  expect longest >= 6
}

// A dock here stands just behind Belvedere & 13th, whose dial hides the foot of its post.
const summit_and_13th = corner("Summit & 13th")

test "a click near the top of a dial removes that dock, and not the one behind it" {
  set_time_limit(12m)
  tab = open_city()
  tab.click("Pause")
  tab.click("Add dock")
  click_on(tab, corner_in_picture(summit_and_13th))
  tab.click("Remove dock")
  click_on(tab, dial_center(belvedere_and_13th) - vec2(0, 2))
  expect tab.count(css(".step[data-tip='Belvedere & 13th']")) == 0
  expect tab.count(css(".step[data-tip='Summit & 13th']")) == 1
}

test "a click that slips two pixels onto the next dock adds a stop, and keeps the round" {
  set_time_limit(12m)
  tab = open_city()
  tab.click("Pause")
  tab.click("Add dock")
  click_on(tab, corner_in_picture(summit_and_13th))
  tab.click("Plum van")
  point_to(tab, dial_center(belvedere_and_13th) - vec2(0, 2.7))
  tab.pointer_down()
  point_to(tab, dial_center(belvedere_and_13th) - vec2(0, 3.1))
  tab.pointer_up()
  expect tab.count(css(".stop")) == 6
}

// The docks that are on the round of the van in hand, as long as no dock's card is open.
fn stops_of(tab: BrowserTab) -> List<Text> {
  places = List.filled_by(tab.count(css(".step")), place => css(".step:nth-child({place + 1})"))
  places
    .filter(step => tab.attribute(step, "class")?.contains("chosen") == true)
    .filter_map(step => tab.attribute(step, "data-tip"))
}

test "wherever a shaky click or tap lands between two docks, it adds or drops just one stop" {
  set_time_limit(12m)
  is_finger = each(false, true)
  tab = open_city(has_touch_screen: is_finger)
  tab.click("Pause")
  tab.click("Add dock")
  click_on(tab, corner_in_picture(summit_and_13th))
  tab.click("Close")
  tab.click("Plum van")

  // The presses are closer together than they slip, so some cross from one dock to the other.
  (in_front, behind) = (dial_center(belvedere_and_13th), dial_center(summit_and_13th))
  for step in 0..=16 {
    (x, y) = pixel_of(tab, in_front.mix(behind, F32(step) / 16))
    before = stops_of(tab)
    if is_finger {
      tab.finger_down(css("canvas"), x, y)
      tab.finger_move(css("canvas"), x, y - 3.0)
      tab.finger_up()
    } else {
      tab.point_at(css("canvas"), x, y)
      tab.pointer_down()
      tab.point_at(css("canvas"), x, y - 3.0)
      tab.pointer_up()
    }

    after = stops_of(tab)
    expect before.count(stop => not after.has(stop)) + after.count(stop => not before.has(stop))
      == 1
  }
}

test "in a wide window, the stop's number on the northernmost dock can be seen" {
  set_time_limit(12m)
  tab = open_city()
  tab.resize(1400, 700)
  wait(200ms)
  tab.click("Add dock")
  click_on(tab, corner_in_picture(corner("Skylark & 8th")))
  tab.click("Blue van")
  click_on(tab, dial_center(corner("Skylark & 8th")))
  expect tab.bounding_box(css(".stop")).y >= tab.bounding_box(css("canvas")).y
}

test "a round can be made without the map, by a key and the hillside's buttons" {
  tab = open_tab("/")
  tab.press("3")
  expect tab.attribute(css("button.idle:last-child"), "aria-pressed") == "true"
  tab.click(css(".step:last-child"))
  tab.click(css(".step:first-child"))
  expect tab.count(css(".step.chosen")) == 2
  expect tab.texts(css(".van-report"))[2] == "Gold van, 0 of 12. On the way to its first stop."
  tab.press("p")
  expect tab.attribute("Pause", "aria-pressed") == "true"
}
