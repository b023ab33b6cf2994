import ./city/naming { corner, corners_at }
import ./city/streets { corners }
import ./meddling { Meddling, any_meddling, any_plan, meddle }
import ./scheme/tally { Tally }
import ./watching { run_for }

fn give_every_hill_a_van(edit town: Town) {
  town.set_round(0, first_plan.rounds[0])
  town.set_round(1, corners_at("Quay & 9th, Orchard & 7th, Summit & 8th, Summit & 11th"))
  town.set_round(
    2,
    corners_at("Rope Walk & 11th, Rope Walk & 14th, Belvedere & 13th, Ladder & 12th"),
  )
}

fn mean_bikes_between(town: Town, lowest: F32, highest: F32) -> Int {
  docks = town.scheme.fleet.docks.keys().filter(dock => lowest <= corners[dock].height < highest)
  docks.sum(dock => town.scheme.bikes_at(dock)) / docks.size
}

test "with no vans, bikes drain from the hilltops and choke the waterfront" {
  var town = Town.at_dawn(each(1..=3))
  run_for(edit town, 23 * ticks_per_hour)
  expect mean_bikes_between(town, 55, 200) <= 4
  expect mean_bikes_between(town, 0, 5) >= 18
  expect town.hours.all(hour => hour.with_vans == hour.without_vans)
}

test "three good rounds spare most of the people who would find a dock empty" {
  var town = Town.at_dawn(each(1..=3))
  give_every_hill_a_van(edit town)
  run_for(edit town, 47 * ticks_per_hour)
  expect town.hours.size == 24
  with_vans = town.hours.sum(hour => hour.with_vans.found_empty)
  expect 2 * with_vans < town.hours.sum(hour => hour.without_vans.found_empty)

  // The comparison is fair only if both schemes met the same people.
  for hour in town.hours {
    expect hour.with_vans.rode + hour.with_vans.walked()
      == hour.without_vans.rode + hour.without_vans.walked()
  }
}

test "whatever the user does, the bikes add up and vans only call at docks" (
  steps: List<Meddling>,
) {
  var town = Town { ..Town.at_dawn(1), now: 8 * ticks_per_hour }
  for meddling in steps {
    meddle(edit town, meddling)
    fleet = town.scheme.fleet
    expect fleet.docks.values().sum() + town.scheme.riders.size + fleet.loads.sum() == 216
    expect town.scheme.vans.all(van => van.round.all(stop => fleet.docks.has(stop)))
    expect town.vanless.fleet.docks.keys() == fleet.docks.keys()
  }
}

test "however docks and rounds change, the twin is the same city without its vans" {
  set_time_limit(2m)
  seed = each(1..=3)
  var town = Town.at_dawn(seed), never_drawn = Town.at_dawn(seed)
  var user = random.new(seed + 100), crowd = random.new(seed), people = 0
  for _ in 0..60 {
    change = any_meddling(edit user)
    meddle(edit town, change)
    if change is not :draw(_, _) { meddle(edit never_drawn, change) }
    for _ in 0..200 {
      people += demand.wishes(edit crowd, town.now).size
      town.step()
      never_drawn.step()
    }

    expect town.vanless == never_drawn.scheme
    day = town.last_day()
    expect day.without_vans == never_drawn.last_day().with_vans
    for tally in [day.with_vans, day.without_vans] { expect tally.rode + tally.walked() == people }
  }

  expect town.last_day().with_vans != town.last_day().without_vans
}

test "while nobody sets out, no change adds to any figure about people, in either city" {
  var town = Town.at_dawn(1), user = random.new(each(1..=10))
  for _ in 0..40 { meddle(edit town, any_meddling(edit user)) }
  var scheme = each(town.scheme, town.vanless), tally = Tally {}
  expect scheme.riders.size > 24 and scheme.fleet.ridden == scheme.riders.size
  for tick in 0..6 * ticks_per_hour { tally.count(scheme.step(tick)) }
  expect tally == Tally {}
}

test "the last day is this hour and the 23 before it, with each event counted once" {
  var town = Town.at_dawn(1), seen = List<Event>()
  give_every_hill_a_van(edit town)
  for _ in 0..30 * ticks_per_hour + 250 {
    town.step()
    seen.append(town.events.filter(event => event.tick == town.now - 1))
  }

  // It's now 11:25 on the second day, so the count began at noon on the first.
  expect town.hours.size == 24
  outcomes = seen.filter(event => event.tick >= 12 * ticks_per_hour).map(event => event.outcome)
  expect town.last_day().with_vans == Tally {
    rode: outcomes.count(outcome => outcome == :hired),
    found_empty: outcomes.count(outcome => outcome == :found_empty),
    found_no_dock: outcomes.count(outcome => outcome == :found_no_dock),
    found_same_dock: outcomes.count(outcome => outcome == :found_same_dock),
    found_full: outcomes.count(outcome => outcome == :found_full),
  }
}

test "once every corner has a dock in reach, nobody is counted as having none" {
  var town = Town.at_dawn(1)
  for site in corners_at("Skylark & 1st, Skylark & 14th") { town.open_dock(site) }
  for id in 0..streets.corner_count { expect town.scheme.forecast.dock_for(id) is not none }
  run_for(edit town, 23 * ticks_per_hour)
  day = town.last_day().with_vans
  expect day.found_no_dock == 0 and day.found_same_dock == 5
}

const quay_and_7th = corner("Quay & 7th")
const summit_and_5th = corner("Summit & 5th")
const orchard_and_7th = corner("Orchard & 7th")

fn plum_heads_for(town: Town) -> Int { town.scheme.vans[0].journey.destination() }

fn drop_plum_stop(edit town: Town, dock: Int) {
  town.set_round(0, town.scheme.vans[0].round.filter(stop => stop != dock))
}

test "a van whose next dock is removed, or dropped from its round, goes on to the one after" {
  var town = Town.at_opening_time(1)
  run_for(edit town, ticks_per_hour)
  expect plum_heads_for(town) == summit_and_5th
  if each(true, false) {
    town.close_dock(summit_and_5th)
  } else {
    drop_plum_stop(edit town, summit_and_5th)
  }

  expect plum_heads_for(town) == orchard_and_7th
}

test "a van that's given a new round in place of that heads for its first stop" {
  var town = Town.at_opening_time(1)
  run_for(edit town, ticks_per_hour)
  town.set_round(0, corners_at("Quay & 9th, Summit & 8th"))
  expect plum_heads_for(town) == corner("Quay & 9th")
}

test "a van that loses its last stop on the way there heads for its first" {
  var town = Town.at_opening_time(1)
  expect plum_heads_for(town) == orchard_and_7th
  drop_plum_stop(edit town, orchard_and_7th)
  expect plum_heads_for(town) == quay_and_7th
}

test "a town can open under any plan, and change to any other" {
  var user = random.new(each(1..=20))
  (first, second) = (any_plan(edit user), any_plan(edit user))
  var town = Town.at_opening_time(1, plan: first)
  expect town.plan() == first and clock.time_text(town.now) == "09:00"
  town.adopt(second)
  expect town.plan() == second and clock.time_text(town.now) == "09:00"
}

test "with 19 docks, seven have 12 bikes at dawn and twelve have 11, in both cities" {
  town = Town.at_dawn(1, docks: first_docks + [corner("Summit & 2nd")])
  levels = each(town.scheme, town.vanless).fleet.docks.values()
  expect levels.count(bikes => bikes == 12) == 7 and levels.count(bikes => bikes == 11) == 12
}

test "the bikes that are left over at dawn go to the northernmost docks, and then the westernmost" {
  plan = Plan { ..first_plan, docks: Set.of(first_docks + [corner("Summit & 2nd")]) }
  town = Town.run_from_dawn(1, plan, dawn)
  docks = town.scheme.fleet.docks
  expect clock.time_text(town.now) == "05:00" and docks.count((_, bikes) => bikes == 11) == 12
  expect docks.keys().filter(dock => docks[dock] == 12).map(streets.name) == [
    "Summit & 2nd", "Summit & 5th", "Summit & 8th", "Summit & 11th", "Belvedere & 3rd",
    "Belvedere & 13th", "Terrace & 9th",
  ]
}

test "a plan has the same morning, in whatever order its docks were added" {
  docks = first_docks + [corner("Summit & 2nd")]
  [forward, backward] = [docks, docks.reversed()].map(order => {
    Town.at_opening_time(1, plan: Plan { ..first_plan, docks: Set.of(order) })
  }) else panic("there are two orders")

  expect forward.scheme == backward.scheme and forward.hours == backward.hours
}
