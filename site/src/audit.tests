// Follows a running town with a plain ledger, which knows only the reports and the events that the
// user is shown. It works out each stop by brute force, and shares no code with the vans.
import random
import shading { Vec2 }
import ./city/clock { ticks_per_hour }
import ./city/naming { corner }
import ./city/streets { corners }
import ./meddling { Meddling, any_meddling, any_plan, any_plan_near, meddle }
import ./plan { Plan }
import ./rules/fleet { VanId }
import ./scheme/footprints { Footprints }
import ./scheme/forecast { Forecast }
import ./scheme/vans { Visit }
import ./starting_plan { first_docks }
import ./town { Town }
import ./watching { run_for }

// A van crosses the whole city in less than this.
const longest_drive = 2 * ticks_per_hour

data LedgerVan {
  load: Int = 0,
  round: List<Int> = [],
  bound_for: Int? = none,
  ticks_driven: Int = 0,
}

data Ledger {
  docks: Map<Int, Int>,
  forecast: Forecast,
  vans: List<LedgerVan> = [LedgerVan {}, LedgerVan {}, LedgerVan {}],
  visits: List<Visit> = [],
  hand_ins: List<Visit> = [],
}

fn Ledger.at_dawn() -> Ledger {
  Ledger { docks: Map.of(first_docks, dock => (dock, 12)), forecast: Forecast(first_docks) }
}

// Takes up a town that's already running, while none of its vans is handing in.
fn Ledger.of(town: Town) -> Ledger {
  (fleet, vans) = (town.scheme.fleet, town.scheme.vans)
  Ledger {
    docks: Map.of(fleet.docks.keys(), dock => (dock, Int(fleet.docks[dock]))),
    forecast: Forecast(fleet.docks.keys()),
    vans: List.filled_by(3, id => LedgerVan {
      load: fleet.loads[id],
      round: vans[id].round,
      bound_for: if vans[id].round.is_empty() { none } else { vans[id].journey.destination() },
    }),
  }
}

// Counts the shortages and the overflows, as people come one by one.
fn let_down(bikes: Int, changes: [Int]) -> (Int, Int) {
  var level = bikes, shortages = 0, overflows = 0
  for change in changes {
    for _ in 0..change {
      if level == 24 { overflows += 1 } else { level += 1 }
    }

    for _ in 0..-change {
      if level == 0 { shortages += 1 } else { level -= 1 }
    }
  }

  (shortages, overflows)
}

// A van that has bikes and nowhere to take them chooses the emptiest dock, and then the nearest.
fn Ledger.choose_dock(edit self, id: Int, place: Vec2, docks: [Int]) {
  if @vans[id].bound_for is not none or @vans[id].load == 0 { return }
  fewest = docks.map(dock => @docks[dock]).min()
  emptiest = docks.filter(dock => @docks[dock] == fewest)
  @vans[id].bound_for = emptiest.min_by(dock => (corners[dock].at - place).length())
  @vans[id].ticks_driven = 0
}

// Whether one more bike would fit in a dock, and do it no harm.
fn Ledger.would_take_one(self, dock: Int, tick: Int) -> Bool {
  (bikes, changes) = (@docks[dock], @forecast.changes(dock, tick))
  (without, with_it) = (let_down(bikes, changes), let_down(bikes + 1, changes))
  bikes < 24 and with_it.0 + with_it.1 <= without.0 + without.1
}

fn Ledger.check_stop(edit self, id: Int, visit: Visit) {
  edit van = @vans[id]
  expect visit.dock == van.bound_for
  (found, changes) = (@docks[visit.dock], @forecast.changes(visit.dock, visit.tick))
  choices = List.filled_by(13, kept => van.load - kept).filter(left => 0 <= found + left <= 24)
  expect visit.left == choices.min_by(left => {
    (shortages, overflows) = let_down(found + left, changes)
    (shortages + overflows, if van.round.is_empty() { -left } else { (found + left - 12).abs() })
  })

  expect (visit.before.shortages, visit.before.overflows) == let_down(found, changes)
  expect (visit.after.shortages, visit.after.overflows) == let_down(found + visit.left, changes)

  @docks[visit.dock] += visit.left
  van.load -= visit.left
  van.ticks_driven = 0
  @visits.push(visit)
  if van.round.is_empty() {
    van.bound_for = none
    @hand_ins.push(visit)
    willing = @docks.keys().filter(dock => @would_take_one(dock, visit.tick))
    docks = if willing.is_empty() { @docks.keys() } else { willing }
    return @choose_dock(id, corners[visit.dock].at, docks)
  }

  place = van.round.find(visit.dock) else panic("the stop isn't on the round")
  van.bound_for = van.round[(place + 1) % van.round.size]
}

// Runs the town for one tick. No bike may move without a report or an event that says so.
fn Ledger.follow(edit self, edit town: Town) {
  now = town.now
  places = town.scheme.vans.map(van => van.journey.position())
  town.step()
  for id, van in town.scheme.vans {
    expect (van.journey.position() - places[id]).length() < 0.28
    if van.last_visit is some(visit) and visit.tick == now {
      expect van.journey.position() == corners[visit.dock].at
      @check_stop(id, visit)
    }

    if @vans[id].bound_for is not none { @vans[id].ticks_driven += 1 }
    expect @vans[id].ticks_driven < longest_drive
    expect town.scheme.fleet.loads[id] == @vans[id].load
  }

  for event in town.events.filter(event => event.tick == now) {
    match event.outcome {
      :hired => @docks[event.corner] -= 1
      :parked => @docks[event.corner] += 1
      :found_empty => expect @docks[event.corner] == 0
      :found_full | :staff_found_full => expect @docks[event.corner] == 24
      :found_no_dock | :found_same_dock => {}
    }
  }

  expect town.scheme.fleet.docks.size == @docks.size
  expect town.scheme.fleet.docks.all((dock, bikes) => @docks.get(dock) == Int(bikes))
}

fn Ledger.change(edit self, edit town: Town, meddling: Meddling) {
  heading_to = town.scheme.vans.map(van => van.journey.destination())
  meddle(edit town, meddling)
  @copy_plan(town, heading_to)
}

fn Ledger.set_round(edit self, edit town: Town, id: VanId, stops: [Int]) {
  heading_to = town.scheme.vans.map(van => van.journey.destination())
  town.set_round(id, stops)
  @copy_plan(town, heading_to)
}

fn Ledger.adopt(edit self, edit town: Town, plan: Plan) {
  journeys = town.scheme.vans.map(van => van.journey)
  town.adopt(plan)
  @copy_plan(town, journeys.map(journey => journey.destination()))
  for id, van in town.scheme.vans {
    expect van.journey.position() == journeys[id].position()
    if not van.round.is_empty() { expect van.journey.destination() == @vans[id].bound_for }
  }
}

// Copies just the new docks and rounds to the ledger, once a change is complete.
fn Ledger.copy_plan(edit self, town: Town, heading_to: [Int]) {
  docks = town.scheme.fleet.docks.keys()
  @docks = Map.of(docks, dock => (dock, @docks.get(dock) else 0))
  @forecast = Forecast(docks)
  for id, van in town.scheme.vans {
    if van.round == @vans[id].round { continue }
    was = @vans[id].round
    var bound_for = @vans[id].bound_for else heading_to[id]
    if was.find(bound_for) is some(place) and van.round == was[..place] + was[place + 1..] {
      bound_for = was[(place + 1) % was.size]
    }

    @vans[id] = LedgerVan {
      load: @vans[id].load,
      round: van.round,
      bound_for: if van.round.has(bound_for) { bound_for } else { van.round.first() },
    }
  }

  for id, van in town.scheme.vans {
    if @vans[id].bound_for is some(dock) and not docks.has(dock) { @vans[id].bound_for = none }
    @choose_dock(id, van.journey.position(), docks)
    expect van.hand_in_dock == if van.round.is_empty() { @vans[id].bound_for } else { none }
  }
}

fn expect_none_lost(before: Footprints, after: Footprints) {
  for step, was in before.prints {
    expect after.prints.get(step) is some(print)
      and print.at == was.at
      and print.treads >= was.treads
  }
}

test "through two days of changes, every stop is the best, and no footprint is lost" {
  set_time_limit(2m)
  seed = each(1..=3)
  var town = Town.at_dawn(seed), ledger = Ledger.at_dawn(), user = random.new(seed + 100)
  for _ in 0..96 {
    footprints = copy town.scheme.footprints
    ledger.change(edit town, any_meddling(edit user))
    for _ in 0..ticks_per_hour / 2 { ledger.follow(edit town) }
    expect_none_lost(footprints, town.scheme.footprints)
  }

  // The run has to have been busy, or it would show nothing.
  expect ledger.visits.count(visit => visit.left > 0) > 20
  expect ledger.visits.count(visit => visit.left < 0) > 20
  expect not ledger.hand_ins.is_empty()
  expect town.scheme.footprints.prints.size > 1000
}

test "when docks and rounds all change at once, each van goes by its round before and after" {
  set_time_limit(2m)
  var user = random.new(each(1..=6))
  var town = Town.at_opening_time(1, plan: any_plan(edit user))
  var ledger = Ledger.of(town)
  for _ in 0..60 {
    ledger.adopt(edit town, any_plan_near(town.plan(), edit user))
    for _ in 0..user.below(ticks_per_hour / 3) { ledger.follow(edit town) }
  }
}

test "vans that reach a dock in the same tick each go by what the last one left" {
  // They're all parked on one corner first, and so drive to the waterfront side by side.
  var town = Town.at_dawn(1), ledger = Ledger.at_dawn()
  for van in 0..3 {
    ledger.set_round(edit town, van, [corner("Belvedere & 13th")])
  }

  for _ in 0..4 * ticks_per_hour { ledger.follow(edit town) }
  for van in 0..3 { ledger.set_round(edit town, van, []) }
  for _ in 0..ticks_per_hour { ledger.follow(edit town) }

  for van in 0..3 { ledger.set_round(edit town, van, [corner("Quay & 9th")]) }
  ledger.visits.clear()
  while ledger.visits.is_empty() { ledger.follow(edit town) }

  // All three came empty, and the first took all that the dock could spare.
  expect ledger.visits.map(visit => visit.left) == [-12, 0, 0]
  expect town.scheme.fleet.loads == [12, 0, 0]
}

test "under any plan and at any hour, vans that all lose their rounds hand in every bike" {
  set_time_limit(2m)
  var user = random.new(each(1..=24))
  var town = Town.at_opening_time(1, plan: any_plan(edit user))
  run_for(edit town, user.below(24 * ticks_per_hour))
  var ledger = Ledger.of(town)
  for van in 0..3 { ledger.set_round(edit town, van, []) }

  // Nine docks have no slot to spare, so at night it can take until the morning to find room.
  deadline = town.now + 12 * ticks_per_hour
  while town.scheme.fleet.loads != [0, 0, 0] {
    expect town.now < deadline
    ledger.follow(edit town)
  }
}
