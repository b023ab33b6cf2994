import shading { Vec2, direction, vec2 }
import test_tabs { becomes_true, css, open_tab, wait }
import ./city/journey { Journey }
import ./city/naming { corner }
import ./city/streets { corners }
import ./draw/people { Pose }
import ./draw/plots
import ./draw/stage { corner_in_picture, in_picture }
import ./draw/vans
import ./seeing {
  click_on, color_of, is_like, let_time_pass, mostly_shows, open_city, pause, pause_after, redraw,
  sole_of,
}

with test_tabs

test "the picture has the sea, the beach, the hills and the streets" {
  set_time_limit(12m)
  tab = open_city()
  redraw(tab)
  expect is_like(color_of(tab, vec2(72, 108)), 0x2f86ab)
  expect is_like(color_of(tab, vec2(2, 96)), 0xf4e3b8)
  expect is_like(color_of(tab, corner_in_picture(corner("Skylark & 1st"))), 0xfdf6e4)
  expect is_like(color_of(tab, vec2(112, 32)), 0xe3cd74)
}

test "houses, trees and landmarks stand on the ground" {
  set_time_limit(12m)
  tab = open_city()
  redraw(tab)
  in_front = plots.all().filter(plot => 5 < plot.foot.x < 135)
  house = in_front.last_where(plot => plot.kind == :house) else panic("there's no house")
  tree = in_front.last_where(plot => plot.kind == :cypress) else panic("there's no cypress")
  expect is_like(color_of(tab, house.foot - vec2(0, house.size.y - 0.6)), 0xc98160)
  expect is_like(color_of(tab, tree.foot - vec2(0, 1.4)), 0x35775a)

  castle_gate = vec2(23.6, 35)
  expect is_like(color_of(tab, castle_gate), 0x6b4a35)
}

test "riders are teal, those turned away are orange, and walkers are red" {
  set_time_limit(12m)
  tab = open_city()
  scheme = pause_after(tab, 2).scheme
  for is_diverted in [false, true] {
    riders = scheme.riders.filter(rider => rider.is_diverted == is_diverted)
    shirts = riders.map(rider => part_of(Pose.of(rider.journey), vec2(-0.1, 1.87)))
    expect mostly_shows(tab, shirts, if is_diverted { 0xf57c00 } else { 0x008f8a })
  }

  expect mostly_shows(tab, scheme.walkers.map(walker => shirt_of(walker.journey, 1.4)), 0xe0244a)
}

test "each dock's dial and number show the bikes in it, and whether it's empty or full" {
  set_time_limit(12m)
  tab = open_city()
  docks = pause_after(tab, 2).scheme.fleet.docks
  expect tab.texts(css("text.count")) == docks.values().map(bikes => "{bikes}")
  expect docks.values().has(0) and docks.values().has(24)
  for dock, bikes in docks {
    center = corner_in_picture(dock) - vec2(0, 4.9)
    seventh_notch = center + vec2(-1.95, -0.26)
    expect (color_of(tab, seventh_notch).r < 190) == (bikes >= 7)
    post = color_of(tab, center + vec2(0, 3.3))
    expect is_like(post, 0xe0244a) == (bikes == 0)
    expect is_like(post, 0xf57c00) == (bikes == 24)
  }
}

test "each van is drawn in its color, with its load and its round" {
  set_time_limit(12m)
  tab = open_city()
  var scheme = pause_after(tab, 0).scheme
  while scheme.fleet.loads[0] == 0 { scheme = pause_after(tab, 0).scheme }
  for id, color in [0x8a3fd1, 0x1f66e0, 0xe0a800] {
    pose = Pose.of(scheme.vans[id].journey)
    expect (pose.foot - in_picture(scheme.vans[id].journey.position())).length() < 1
    expect is_like(color_of(tab, on_van(pose, vec2(1.5, 1.5))), color)
    first_spot = color_of(tab, on_van(pose, vec2(-1.94, 1.56)))
    expect (first_spot.r < 150) == (scheme.fleet.loads[id] > 0)
  }

  round = scheme.vans[0].circuit.map(corner => in_picture(corners[corner].at - 0.6))
  expect mostly_shows(tab, round, 0x8a3fd1)
}

test "a van's stop shows the number that it moved, and the bikes flying across" {
  set_time_limit(12m)
  tab = open_city()
  tab.resize(1900, 1200)
  expect becomes_true(30s, () => tab.count(css(".delivery")) == 0)
  expect becomes_true(30s, () => tab.count(css(".delivery")) == 1)
  wait(100ms)
  town = pause(tab)
  visit = town.scheme.vans[0].last_visit else panic("the first van has made no stop")
  expect tab.texts(css(".delivery"))
    == [if visit.left > 0 { "+{visit.left}" } else { "−{-visit.left}" }]

  clear_of_the_van = vans.bikes_in_flight(visit, town.now).min_by(place => place.x)
    else panic("no bike is in flight")
  back_wheel = clear_of_the_van + vec2(-1.37, -0.6)
  expect is_like(color_of(tab, back_wheel), 0x008f8a)
}

test "a red ripple spreads from a dock that someone has found empty" {
  set_time_limit(12m)
  tab = open_city()
  town = pause(tab)
  event = town.events.last_where(
    event => event.outcome == :found_empty and town.now - event.tick > 12
  ) else panic("nobody has found a dock empty")
  left = 1 - F32(town.now - event.tick) / 70
  edge = List.filled_by(8, k => {
    corner_in_picture(event.corner) + direction(F32(k) * 0.44) * vec2(8, 5) * (1 - left * left)
  })

  expect edge.map(place => color_of(tab, place)).count(color => color.r > color.g + 35) >= 5
}

fn on_van(pose: Pose, part: Vec2) -> Vec2 { part_of(pose, part) + vec2(0, 1.7) }

fn part_of(pose: Pose, part: Vec2) -> Vec2 {
  pose.foot + part.rotate(direction(pose.tilt)) * vec2(pose.facing, -1)
}

// People keep a little to the right of the middle of the street.
fn shirt_of(journey: Journey, height: F32) -> Vec2 {
  in_picture(journey.position() + journey.heading().perpendicular() * 0.3) - vec2(0, height - 0.4)
}

test "footprints are red where people have just walked, and leave a stain where they once did" {
  set_time_limit(12m)
  tab = open_city()
  town = pause_after(tab, 28)

  // A print is only two pixels wide in the usual window, so none of them has its full color.
  tab.resize(1900, 1200)
  redraw(tab)
  prints = town.scheme.footprints.prints.values()
  fresh = prints.filter(print => print.freshness(town.now) > 8)
  expect mostly_shows(tab, fresh.map(sole_of), 0xe0244a)
  dry = prints.filter(print => print.freshness(town.now) < 0.1)
  expect mostly_shows(tab, dry.map(sole_of), 0xe2d0c0)
}

test "footprints stay in the picture when docks and rounds change, and when the GPU is lost" {
  set_time_limit(12m)
  tab = open_city()
  town = pause_after(tab, 3)
  fresh = town.scheme.footprints.prints.values().filter(print => print.freshness(town.now) > 8)

  tab.click("Remove dock")
  for _ in 0..3 { tab.click(css(".step:first-child")) }
  tab.click("Add dock")
  click_on(tab, corner_in_picture(corner("Skylark & 1st")))
  expect tab.count(css(".step")) == 16
  tab.click("Plum van")
  tab.click("Clear the round")
  tab.press("escape")
  tab.lose_gpu(missing_for: 1s)
  wait(5s)

  tab.resize(1900, 1200)
  redraw(tab)
  expect mostly_shows(tab, fresh.map(sole_of), 0xe0244a)
}

test "night darkens the land, and lights the lamps" {
  set_time_limit(12m)
  tab = open_city()
  tab.click("A day in 15 seconds")
  let_time_pass(tab, 10s)
  redraw(tab)
  (hill, lamp) =
    (color_of(tab, vec2(112, 32)), color_of(tab, corner_in_picture(corner("Quay & 1st"))))
  expect hill.r < 70 and hill.b > hill.g
  expect lamp.r > 130 and lamp.r > lamp.b
}

test "the clock runs at the chosen pace, and stops for a pause" {
  set_time_limit(12m)
  tab = open_city()
  tab.click("Pause")
  stopped_at = tab.texts(css(".clock"))
  expect stopped_at[0].starts_with("09:0") and stopped_at[0].ends_with("Day 1")
  let_time_pass(tab, 3s)
  expect tab.texts(css(".clock")) == stopped_at

  tab.click("A day in 15 seconds")
  let_time_pass(tab, 15s)
  later = tab.texts(css(".clock"))
  expect later[0].starts_with("09:") and later[0].ends_with("Day 2")
}

test "the town carries on from where it was when the GPU is lost and found again" {
  set_time_limit(12m)
  tab = open_city()
  tab.click("A day in 15 seconds")
  let_time_pass(tab, 2s)
  tab.click("Pause")
  before = tab.texts(css(".clock"))
  tab.lose_gpu(missing_for: 1s)
  wait(5s)
  redraw(tab)
  expect tab.texts(css(".clock")) == before
  expect is_like(color_of(tab, vec2(72, 108)), 0x2f86ab)
}

test "a browser with no GPU is told what's missing" {
  tab = open_tab("/")
  expect tab.is_visible("This page needs WebGPU.")
}

test "the page fits a phone" {
  set_time_limit(12m)
  tab = open_city()
  tab.resize(360, 740)
  wait(200ms)
  (map, tools) = (tab.bounding_box(css("canvas")), tab.bounding_box(css(".tools")))
  expect map.width == 360.0 and map.height > 350.0
  expect tools.x >= 0.0 and tools.x + tools.width <= 360.0
  expect not tab.overflows_horizontally(css("aside"))
}

test "pressing the controls at random never breaks the page" {
  set_time_limit(12m)
  tab = open_tab("/")
  tab.run_random_steps(60)
  expect tab.texts(css(".census b")).last() == "216"
}
