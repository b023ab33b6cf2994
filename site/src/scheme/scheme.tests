import ../city/clock { ticks_per_day }
import ../city/streets { corner_id, corners }

const summit = corner_id(12, 2)
const quay = corner_id(12, 8)
const by_the_quay = corner_id(11, 8)

// Eighteen docks of twelve bikes: three in the east, and the rest along the northern edge.
fn small_scheme() -> Scheme {
  Scheme([summit, quay, by_the_quay] + List.filled_by(15, column => corner_id(column, 0)))
}

fn run(edit scheme: Scheme, ticks: Int) -> List<Event> {
  var events = List<Event>()
  for tick in 0..ticks { events.append(scheme.step(tick)) }
  events
}

fn send(edit scheme: Scheme, people: Int, from: Int, to: Int) {
  for _ in 0..people {
    expect scheme.set_out(Wish { from, to }, 0).outcome == :hired
  }
}

fn ticks_to_ride(from: Int, to: Int) -> Int {
  var scheme = small_scheme()
  send(edit scheme, 1, from, to)
  run(edit scheme, 2000)[0].tick
}

test "a rider takes a bike from one dock to another" {
  var scheme = small_scheme()
  send(edit scheme, 1, corner_id(12, 3), corner_id(13, 8))
  expect scheme.fleet.docks.get(summit) == 11 and scheme.riders.size == 1
  _ = run(edit scheme, 1000)
  expect scheme.fleet.docks.get(quay) == 13 and scheme.riders.is_empty()
  expect scheme.footprints.prints.size == 0
}

test "climbing takes over twice as long as coasting" {
  expect ticks_to_ride(quay, summit) > 2 * ticks_to_ride(summit, quay)
}

test "when riders reach the last slots together, the one left over rides on to the next dock" {
  var scheme = small_scheme()
  send(edit scheme, 1, corner_id(0, 0), quay)
  _ = run(edit scheme, 2000)
  send(edit scheme, 12, summit, quay)
  events = run(edit scheme, 1000)
  expect events.count(event => event.outcome == :found_full) == 1
  expect scheme.fleet.docks.get(quay) == 24 and scheme.fleet.docks.get(by_the_quay) == 13
}

test "someone who finds the dock empty walks, and the footprints outlast them" {
  var scheme = small_scheme()
  send(edit scheme, 12, summit, quay)
  expect scheme.set_out(Wish { from: summit, to: quay }, 0).outcome == :found_empty
  expect scheme.walkers.size == 1
  _ = run(edit scheme, 3 * ticks_per_day)

  prints = scheme.footprints.prints.values()
  expect scheme.walkers.is_empty() and prints.size > 40
  expect prints.all(print => print.treads == 1 and print.freshness(3 * ticks_per_day) < 0.01)
  for end in [summit, quay] {
    expect prints.any(print => (print.at - corners[end].at).length() < 2)
  }
}

test "someone with no dock near either end of their trip walks" {
  var scheme = small_scheme()
  far = corner_id(2, 7)
  wish = each(Wish { from: far, to: quay }, Wish { from: summit, to: far })
  expect scheme.set_out(wish, 5) == Event { outcome: :found_no_dock, corner: far, tick: 5 }
  expect scheme.walkers[0].journey.position() == corners[wish.from].at
  expect scheme.riders.is_empty()
}
