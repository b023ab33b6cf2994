import ../city/clock { ticks_per_day }
import ../city/streets { corner_id, corners }
import ../town { first_docks }
import ./tally { Tally }

const summit = corner_id(12, 2)
const quay = corner_id(12, 8)
const by_the_quay = corner_id(11, 8)

// Eighteen docks of twelve bikes: three in the east, and the rest along the northern edge.
fn small_scheme() -> Scheme {
  Scheme([summit, quay, by_the_quay] + List.filled_by(15, column => corner_id(column, 0)))
}

fn run(edit scheme: Scheme, ticks: Int) -> List<Event> {
  var events = List<Event>()
  for tick in 0..ticks { events.append(scheme.step(tick)) }
  events
}

fn send(edit scheme: Scheme, people: Int, from: Int, to: Int) {
  for _ in 0..people {
    expect scheme.set_out(Wish { from, to }, 0).outcome == :hired
  }
}

fn ticks_to_ride(from: Int, to: Int) -> Int {
  var scheme = small_scheme()
  send(edit scheme, 1, from, to)
  run(edit scheme, 2000)[0].tick
}

test "a rider takes a bike from one dock to another" {
  var scheme = small_scheme()
  send(edit scheme, 1, corner_id(12, 3), corner_id(13, 8))
  expect scheme.fleet.docks.get(summit) == 11 and scheme.riders.size == 1
  _ = run(edit scheme, 1000)
  expect scheme.fleet.docks.get(quay) == 13 and scheme.riders.is_empty()
  expect scheme.footprints.prints.size == 0
}

test "climbing takes over twice as long as coasting" {
  expect ticks_to_ride(quay, summit) > 2 * ticks_to_ride(summit, quay)
}

test "when riders reach the last slots together, the one left over rides on to the next dock" {
  var scheme = small_scheme()
  send(edit scheme, 1, corner_id(0, 0), quay)
  _ = run(edit scheme, 2000)
  send(edit scheme, 12, summit, quay)
  events = run(edit scheme, 1000)
  expect events.count(event => event.outcome == :found_full) == 1
  expect scheme.fleet.docks.get(quay) == 24 and scheme.fleet.docks.get(by_the_quay) == 13
}

test "someone who finds the dock empty walks, and the footprints outlast them" {
  var scheme = small_scheme()
  send(edit scheme, 12, summit, quay)
  expect scheme.set_out(Wish { from: summit, to: quay }, 0).outcome == :found_empty
  expect scheme.walkers.size == 1
  _ = run(edit scheme, 3 * ticks_per_day)

  prints = scheme.footprints.prints.values()
  expect scheme.walkers.is_empty() and prints.size > 40
  expect prints.all(print => print.treads == 1 and print.freshness(3 * ticks_per_day) < 0.01)
  for end in [summit, quay] {
    expect prints.any(print => (print.at - corners[end].at).length() < 2)
  }
}

test "someone with no dock near either end of their trip walks" {
  var scheme = small_scheme()
  far = corner_id(2, 7)
  wish = each(Wish { from: far, to: quay }, Wish { from: summit, to: far })
  expect scheme.set_out(wish, 5) == Event { outcome: :found_no_dock, corner: far, tick: 5 }
  expect scheme.walkers[0].journey.position() == corners[wish.from].at
  expect scheme.riders.is_empty()
}

test "a van carries bikes from the quay up to the summit, and comes round again" {
  var scheme = small_scheme()
  send(edit scheme, 12, summit, quay)
  _ = run(edit scheme, 1000)
  scheme.set_round(0, [quay, corner_id(5, 5), summit])
  expect scheme.vans[0].round == [quay, summit]

  var visits = List<(Int, Int)>()
  for tick in 0..1200 {
    _ = scheme.step(tick)
    if scheme.vans[0].last_visit is some(visit) and visit.tick == tick {
      visits.push((visit.dock, visit.left))
    }
  }

  expect visits[..3] == [(quay, -12), (summit, 12), (quay, 0)]
}

test "a van stocks a hilltop beyond half full before the morning rush, but not at night" {
  (hour, is_rush_coming) = each((6, true), (22, false))
  var scheme = small_scheme()
  for column in [3, 6, 9] { scheme.open_dock(corner_id(column, 7)) }
  send(edit scheme, 12, corner_id(14, 0), quay)
  _ = run(edit scheme, 1500)
  scheme.set_round(0, [quay, summit])
  for tick in 0..750 {
    _ = scheme.step(hour * clock.ticks_per_hour + tick)
    if scheme.vans[0].last_visit?.dock == summit { break }
  }

  expect scheme.vans[0].last_visit?.dock == summit
  expect (scheme.bikes_at(summit) > 12) == is_rush_coming
}

test "a van whose round is changed finishes its street, and one with no round parks" {
  var scheme = small_scheme()
  scheme.set_round(0, [summit])
  _ = run(edit scheme, 50)
  before = scheme.vans[0].journey.position()
  scheme.set_round(0, [])
  expect scheme.vans[0].journey.position() == before
  _ = run(edit scheme, 500)
  expect (scheme.vans[0].journey.position() - before).length() < 10
}

test "when a dock closes, its bikes and those bound for it go to others, and vans skip it" {
  var scheme = small_scheme()
  scheme.set_round(2, [quay, summit])
  send(edit scheme, 3, corner_id(0, 0), quay)
  scheme.close_dock(quay)
  expect scheme.riders.size == 15 and scheme.vans[2].round == [summit]
  expect scheme.forecast.dock_for(quay) == by_the_quay
  _ = run(edit scheme, 4000)
  expect scheme.riders.is_empty() and scheme.bikes_at(by_the_quay) == 24
}

test "with no slot to spare, every rider still finds one in the end" {
  var scheme = small_scheme()
  for dock in scheme.fleet.docks.keys()[each(0, 9)..][..9] { scheme.close_dock(dock) }
  expect scheme.riders.size == 108
  _ = run(edit scheme, ticks_per_day)
  expect scheme.riders.is_empty() and scheme.fleet.docks.values() == [24; 9]
}

test "the staff who park nine docks' bikes are never counted as meeting a full dock" {
  var scheme = Scheme(first_docks), tally = Tally {}
  for (column, row) in [(2, 2), (12, 2), (4, 1), (7, 1), (10, 1), (1, 4), (4, 4), (11, 4), (8, 3)] {
    scheme.close_dock(corner_id(column, row))
  }

  expect scheme.riders.size == 108 and scheme.fleet.ridden == 108
  tally.count(run(edit scheme, ticks_per_day))
  expect scheme.riders.is_empty()
  expect tally.found_full == 0
}

// Docks along the northern edge, from west to east.
const first = corner_id(2, 0)
const second = corner_id(5, 0)
const third = corner_id(8, 0)
const fourth = corner_id(11, 0)

// Runs until the first van has made this many more stops, and returns where it made them.
fn next_stops(edit scheme: Scheme, edit now: Tick, count: Int) -> List<Int> {
  var stops = List<Int>()
  for _ in 0..ticks_per_day {
    if stops.size == count { break }
    _ = scheme.step(now)
    if scheme.vans[0].last_visit is some(visit) and visit.tick == now { stops.push(visit.dock) }
    now += 1
  }

  stops
}

// A van that's bound for the third of its four stops. It has just reached the second if no ticks
// have passed, and after 60 it's in the middle of a street.
fn bound_for_the_third(ticks_since_the_second: Int) -> (Scheme, Tick) {
  var scheme = small_scheme(), now = 0
  scheme.set_round(0, [first, second, third, fourth])
  expect next_stops(edit scheme, edit now, 2) == [first, second]
  for tick in now..now + ticks_since_the_second { _ = scheme.step(tick) }
  expect scheme.vans[0].last_visit?.dock == second
  expect (scheme.vans[0].journey.along > 0) == (ticks_since_the_second > 0)
  (scheme, now + ticks_since_the_second)
}

test "on a new round, a van keeps on to its dock, skips it if just that has gone, or starts again" {
  (round, stops): (List<Int>, List<Int>) = each(
    ([fourth, third, first], [third, first, fourth, third]),
    ([second, first, third], [third, second, first, third]),
    ([first, second, fourth], [fourth, first, second, fourth]),
    ([second, first, fourth], [second, first, fourth, second]),
    ([first, fourth], [first, fourth, first, fourth]),
    ([first, second, fourth, quay], [first, second, fourth, quay]),
    ([fourth, second, first], [fourth, second, first, fourth]),
    ([first], [first, first, first, first]),
    ([], []),
  )
  var (scheme, now) = bound_for_the_third(each(0, 60))
  scheme.set_round(0, round)
  expect next_stops(edit scheme, edit now, 4) == stops
}

test "when a dock is removed, a van skips it and keeps its place in the round" {
  (removed, stops): (Int, List<Int>) = each(
    (first, [third, fourth, second, third]),
    (second, [third, fourth, first, third]),
    (third, [fourth, first, second, fourth]),
    (fourth, [third, first, second, third]),
    (quay, [third, fourth, first, second]),
  )
  var (scheme, now) = bound_for_the_third(each(0, 60))
  before = scheme.vans[0].journey.position()
  scheme.close_dock(removed)
  expect scheme.vans[0].journey.position() == before
  expect next_stops(edit scheme, edit now, 4) == stops
}

test "a van whose only dock is removed makes no more stops, even if that dock comes back" {
  var scheme = small_scheme(), now = 0
  scheme.set_round(0, [first])
  scheme.close_dock(first)
  scheme.open_dock(first)
  expect next_stops(edit scheme, edit now, 1) == []
}

test "a dock that's named twice in a round doesn't make the van lose its place" {
  var scheme = small_scheme(), now = 0
  scheme.set_round(0, [first, second, first, third])
  expect scheme.vans[0].round == [first, second, third]
  expect next_stops(edit scheme, edit now, 2) == [first, second]
  var undisturbed = copy scheme, then = now
  scheme.close_dock(quay)
  expect next_stops(edit scheme, edit now, 3) == next_stops(edit undisturbed, edit then, 3)
}

test "someone who finds the dock empty walks on from that dock" {
  var scheme = small_scheme()
  send(edit scheme, 12, summit, quay)
  event = scheme.set_out(Wish { from: corner_id(12, 3), to: corner_id(13, 8) }, 5)
  expect event == Event { outcome: :found_empty, corner: summit, tick: 5 }
  expect scheme.walkers[0].journey.position() == corners[summit].at
}

test "a second walker deepens the first one's prints, which had faded by half in five hours" {
  var scheme = small_scheme()
  wish = Wish { from: corner_id(2, 7), to: corner_id(3, 7) }
  for start in [0, 5 * clock.ticks_per_hour] {
    _ = scheme.set_out(wish, start)
    for tick in start..start + 1000 { _ = scheme.step(tick) }
  }

  prints = scheme.footprints.prints.values()
  expect prints.size > 5
  expect prints.all(print => print.treads == 2 and (print.recent - 1.5).abs() < 0.001)
}

test "a van stands still for longer the more bikes it moves" {
  var scheme = small_scheme(), now = 0
  send(edit scheme, 12, summit, quay)
  _ = run(edit scheme, 1000)
  (dock, moved, ticks_stopped) = each((quay, 12, 62), (summit, 0, 14))
  scheme.set_round(0, [dock, first])
  expect next_stops(edit scheme, edit now, 1) == [dock] and scheme.fleet.loads[0] == moved

  for tick in now..now + ticks_stopped {
    expect scheme.vans[0].journey.position() == corners[dock].at
    _ = scheme.step(tick)
  }

  expect scheme.vans[0].journey.position() != corners[dock].at
}

test "the line that's drawn for a round is the way that its van goes, right round" {
  var scheme = small_scheme(), now = 0
  scheme.set_round(0, [first, quay, summit])
  expect next_stops(edit scheme, edit now, 1) == [first]
  var passed: List<Int> = [first]
  for tick in now..now + 2000 {
    _ = scheme.step(tick)
    (behind, _) = scheme.vans[0].journey.street()
    if passed.last() != behind { passed.push(behind) }
    if passed.size > 1 and behind == first { break }
  }

  expect scheme.vans[0].circuit == passed
}
