import ../city/clock { ticks_per_day }
import ../city/naming { corner, corners_along, corners_at }
import ../city/streets { corners }
import ../starting_plan { first_docks }
import ./tally { Tally }

const belvedere_and_13th = corner("Belvedere & 13th")
const quay_and_13th = corner("Quay & 13th")
const quay_and_12th = corner("Quay & 12th")

// Eighteen docks of twelve bikes: three in the east, and the rest along the northern edge.
fn small_scheme() -> Scheme {
  Scheme([belvedere_and_13th, quay_and_13th, quay_and_12th] + corners_along("Skylark"))
}

fn run(edit scheme: Scheme, ticks: Int) -> List<Event> {
  var events = List<Event>()
  for tick in 0..ticks { events.append(scheme.step(tick)) }
  events
}

fn send(edit scheme: Scheme, people: Int, from: Int, to: Int) {
  for _ in 0..people {
    expect scheme.set_out(Wish { from, to }, 0).outcome == :hired
  }
}

fn ticks_to_ride(from: Int, to: Int) -> Int {
  var scheme = small_scheme()
  send(edit scheme, 1, from, to)
  run(edit scheme, 2000)[0].tick
}

test "a rider takes a bike from one dock to another" {
  var scheme = small_scheme()
  send(edit scheme, 1, corner("Terrace & 13th"), corner("Quay & 14th"))
  expect scheme.fleet.docks.get(belvedere_and_13th) == 11 and scheme.riders.size == 1
  _ = run(edit scheme, 1000)
  expect scheme.fleet.docks.get(quay_and_13th) == 13 and scheme.riders.is_empty()
  expect scheme.footprints.prints.size == 0
}

test "climbing takes over twice as long as coasting" {
  expect ticks_to_ride(quay_and_13th, belvedere_and_13th)
    > 2 * ticks_to_ride(belvedere_and_13th, quay_and_13th)
}

test "when riders reach the last slots together, the one left over rides on to the next dock" {
  var scheme = small_scheme()
  send(edit scheme, 1, corner("Skylark & 1st"), quay_and_13th)
  _ = run(edit scheme, 2000)
  send(edit scheme, 12, belvedere_and_13th, quay_and_13th)
  events = run(edit scheme, 1000)
  expect events.count(event => event.outcome == :found_full) == 1
  expect scheme.fleet.docks.get(quay_and_13th) == 24 and scheme.fleet.docks.get(quay_and_12th) == 13
}

test "someone who finds the dock empty walks, and the footprints outlast them" {
  var scheme = small_scheme()
  send(edit scheme, 12, belvedere_and_13th, quay_and_13th)
  expect scheme.set_out(Wish { from: belvedere_and_13th, to: quay_and_13th }, 0).outcome
    == :found_empty
  expect scheme.walkers.size == 1
  _ = run(edit scheme, 3 * ticks_per_day)

  prints = scheme.footprints.prints.values()
  expect scheme.walkers.is_empty() and prints.size > 40
  expect prints.all(print => print.treads == 1 and print.freshness(3 * ticks_per_day) < 0.01)
  for end in [belvedere_and_13th, quay_and_13th] {
    expect prints.any(print => (print.at - corners[end].at).length() < 2)
  }
}

test "someone with no dock near either end of their trip walks" {
  var scheme = small_scheme()
  far = corner("Rope Walk & 3rd")
  wish = each(Wish { from: far, to: quay_and_13th }, Wish { from: belvedere_and_13th, to: far })
  expect scheme.set_out(wish, 5) == Event { outcome: :found_no_dock, corner: far, tick: 5 }
  expect scheme.walkers[0].journey.position() == corners[wish.from].at
  expect scheme.riders.is_empty()
}

test "a van carries bikes from the waterfront up to a hilltop, and comes round again" {
  var scheme = small_scheme()
  send(edit scheme, 12, belvedere_and_13th, quay_and_13th)
  _ = run(edit scheme, 1000)
  scheme.set_round(0, [quay_and_13th, corner("Orchard & 6th"), belvedere_and_13th])
  expect scheme.vans[0].round == [quay_and_13th, belvedere_and_13th]

  var visits = List<(Int, Int)>()
  for tick in 0..1200 {
    _ = scheme.step(tick)
    if scheme.vans[0].last_visit is some(visit) and visit.tick == tick {
      visits.push((visit.dock, visit.left))
    }
  }

  expect visits[..3] == [(quay_and_13th, -12), (belvedere_and_13th, 12), (quay_and_13th, 0)]
}

test "a van stocks a hilltop beyond half full before the morning rush, but not at night" {
  (hour, is_rush_coming) = each((6, true), (22, false))
  var scheme = small_scheme()
  for site in corners_at("Rope Walk & 4th, Rope Walk & 7th, Rope Walk & 10th") {
    scheme.open_dock(site)
  }

  send(edit scheme, 12, corner("Skylark & 15th"), quay_and_13th)
  _ = run(edit scheme, 1500)
  scheme.set_round(0, [quay_and_13th, belvedere_and_13th])
  for tick in 0..750 {
    _ = scheme.step(hour * clock.ticks_per_hour + tick)
    if scheme.vans[0].last_visit?.dock == belvedere_and_13th { break }
  }

  expect scheme.vans[0].last_visit?.dock == belvedere_and_13th
  expect (scheme.bikes_at(belvedere_and_13th) > 12) == is_rush_coming
}

test "a van whose round is changed finishes its street, and one with no round parks" {
  var scheme = small_scheme()
  scheme.set_round(0, [belvedere_and_13th])
  _ = run(edit scheme, 50)
  before = scheme.vans[0].journey.position()
  scheme.set_round(0, [])
  expect scheme.vans[0].journey.position() == before
  _ = run(edit scheme, 500)
  expect (scheme.vans[0].journey.position() - before).length() < 10
}

test "when a dock closes, its bikes and those bound for it go to others, and vans skip it" {
  var scheme = small_scheme()
  scheme.set_round(2, [quay_and_13th, belvedere_and_13th])
  send(edit scheme, 3, corner("Skylark & 1st"), quay_and_13th)
  scheme.close_dock(quay_and_13th)
  expect scheme.riders.size == 15 and scheme.vans[2].round == [belvedere_and_13th]
  expect scheme.forecast.dock_for(quay_and_13th) == quay_and_12th
  _ = run(edit scheme, 4000)
  expect scheme.riders.is_empty() and scheme.bikes_at(quay_and_12th) == 24
}

test "with no slot to spare, every rider still finds one in the end" {
  var scheme = small_scheme()
  for dock in scheme.fleet.docks.keys()[each(0, 9)..][..9] { scheme.close_dock(dock) }
  expect scheme.riders.size == 108
  _ = run(edit scheme, ticks_per_day)
  expect scheme.riders.is_empty() and scheme.fleet.docks.values() == [24; 9]
}

test "the staff who park nine docks' bikes are never counted as meeting a full dock" {
  var scheme = Scheme(first_docks), tally = Tally {}
  hill_docks = corners_at("Belvedere & 3rd, Belvedere & 13th, Summit & 5th, Summit & 8th")
    + corners_at("Summit & 11th, Ladder & 2nd, Ladder & 5th, Ladder & 12th, Terrace & 9th")
  for dock in hill_docks { scheme.close_dock(dock) }

  expect scheme.riders.size == 108 and scheme.fleet.ridden == 108
  tally.count(run(edit scheme, ticks_per_day))
  expect scheme.riders.is_empty()
  expect tally.found_full == 0
}

// Docks along the northern edge, from west to east.
const first = corner("Skylark & 3rd")
const second = corner("Skylark & 6th")
const third = corner("Skylark & 9th")
const fourth = corner("Skylark & 12th")

// Runs until the first van has made this many more stops, and returns where it made them.
fn next_stops(edit scheme: Scheme, edit now: Tick, count: Int) -> List<Int> {
  var stops = List<Int>()
  for _ in 0..ticks_per_day {
    if stops.size == count { break }
    _ = scheme.step(now)
    if scheme.vans[0].last_visit is some(visit) and visit.tick == now { stops.push(visit.dock) }
    now += 1
  }

  stops
}

// A van that's bound for the third of its four stops. It has just reached the second if no ticks
// have passed, and after 60 it's in the middle of a street.
fn bound_for_the_third(ticks_since_the_second: Int) -> (Scheme, Tick) {
  var scheme = small_scheme(), now = 0
  scheme.set_round(0, [first, second, third, fourth])
  expect next_stops(edit scheme, edit now, 2) == [first, second]
  for tick in now..now + ticks_since_the_second { _ = scheme.step(tick) }
  expect scheme.vans[0].last_visit?.dock == second
  expect (scheme.vans[0].journey.along > 0) == (ticks_since_the_second > 0)
  (scheme, now + ticks_since_the_second)
}

test "on a new round, a van keeps on to its dock, skips it if just that has gone, or starts again" {
  (round, stops): (List<Int>, List<Int>) = each(
    ([fourth, third, first], [third, first, fourth, third]),
    ([second, first, third], [third, second, first, third]),
    ([first, second, fourth], [fourth, first, second, fourth]),
    ([second, first, fourth], [second, first, fourth, second]),
    ([first, fourth], [first, fourth, first, fourth]),
    ([first, second, fourth, quay_and_13th], [first, second, fourth, quay_and_13th]),
    ([fourth, second, first], [fourth, second, first, fourth]),
    ([first], [first, first, first, first]),
    ([], []),
  )
  var (scheme, now) = bound_for_the_third(each(0, 60))
  scheme.set_round(0, round)
  expect next_stops(edit scheme, edit now, 4) == stops
}

test "when a dock is removed, a van skips it and keeps its place in the round" {
  (removed, stops): (Int, List<Int>) = each(
    (first, [third, fourth, second, third]),
    (second, [third, fourth, first, third]),
    (third, [fourth, first, second, fourth]),
    (fourth, [third, first, second, third]),
    (quay_and_13th, [third, fourth, first, second]),
  )
  var (scheme, now) = bound_for_the_third(each(0, 60))
  before = scheme.vans[0].journey.position()
  scheme.close_dock(removed)
  expect scheme.vans[0].journey.position() == before
  expect next_stops(edit scheme, edit now, 4) == stops
}

test "a van whose only dock is removed makes no more stops, even if that dock comes back" {
  var scheme = small_scheme(), now = 0
  scheme.set_round(0, [first])
  scheme.close_dock(first)
  scheme.open_dock(first)
  expect next_stops(edit scheme, edit now, 1) == []
}

test "a dock that's named twice in a round doesn't make the van lose its place" {
  var scheme = small_scheme(), now = 0
  scheme.set_round(0, [first, second, first, third])
  expect scheme.vans[0].round == [first, second, third]
  expect next_stops(edit scheme, edit now, 2) == [first, second]
  var undisturbed = copy scheme, then = now
  scheme.close_dock(quay_and_13th)
  expect next_stops(edit scheme, edit now, 3) == next_stops(edit undisturbed, edit then, 3)
}

test "someone who finds the dock empty walks on from that dock" {
  var scheme = small_scheme()
  send(edit scheme, 12, belvedere_and_13th, quay_and_13th)
  event = scheme.set_out(Wish { from: corner("Terrace & 13th"), to: corner("Quay & 14th") }, 5)
  expect event == Event { outcome: :found_empty, corner: belvedere_and_13th, tick: 5 }
  expect scheme.walkers[0].journey.position() == corners[belvedere_and_13th].at
}

test "a second walker deepens the first one's prints, which had faded by half in five hours" {
  var scheme = small_scheme()
  wish = Wish { from: corner("Rope Walk & 3rd"), to: corner("Rope Walk & 4th") }
  for start in [0, 5 * clock.ticks_per_hour] {
    _ = scheme.set_out(wish, start)
    for tick in start..start + 1000 { _ = scheme.step(tick) }
  }

  prints = scheme.footprints.prints.values()
  expect prints.size > 5
  expect prints.all(print => print.treads == 2 and (print.recent - 1.5).abs() < 0.001)
}

test "a van stands still for longer the more bikes it moves" {
  var scheme = small_scheme(), now = 0
  send(edit scheme, 12, belvedere_and_13th, quay_and_13th)
  _ = run(edit scheme, 1000)
  (dock, moved, ticks_stopped) = each((quay_and_13th, 12, 62), (belvedere_and_13th, 0, 14))
  scheme.set_round(0, [dock, first])
  expect next_stops(edit scheme, edit now, 1) == [dock] and scheme.fleet.loads[0] == moved

  for tick in now..now + ticks_stopped {
    expect scheme.vans[0].journey.position() == corners[dock].at
    _ = scheme.step(tick)
  }

  expect scheme.vans[0].journey.position() != corners[dock].at
}

test "the line that's drawn for a round is the way that its van goes, right round" {
  var scheme = small_scheme(), now = 0
  scheme.set_round(0, [first, quay_and_13th, belvedere_and_13th])
  expect next_stops(edit scheme, edit now, 1) == [first]
  var passed: List<Int> = [first]
  for tick in now..now + 2000 {
    _ = scheme.step(tick)
    (behind, _) = scheme.vans[0].journey.street()
    if passed.last() != behind { passed.push(behind) }
    if passed.size > 1 and behind == first { break }
  }

  expect scheme.vans[0].circuit == passed
}
