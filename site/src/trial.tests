import random
import ./city/naming { corner }
import ./meddling { any_plan }
import ./sample_plans { no_rounds, on_target, with_a_dock_moved, with_blue_round }
import ./scheme/events { Event }
import ./scheme/tally { Tally }
import ./starting_plan { first_plan }
import ./city/streets

fn account_of(report: Report, name: Str) -> DockAccount {
  report.docks.first_where(dock => dock.corner == corner(name)) else panic("there's no such dock")
}

// In the order that an account is read.
fn entries(dock: DockAccount) -> List<Int> {
  [
    dock.at_start,
    dock.ridden_in,
    dock.ridden_away,
    dock.left_by_vans,
    dock.taken_by_vans,
    dock.at_end,
  ]
}

test "the first plan gives 4,152 of 6,162 people a bike, where no vans would give 3,301" {
  set_time_limit(2m)
  people = try_week(first_plan).people
  expect people.with_vans == Tally {
    rode: 4152,
    found_empty: 1617,
    found_no_dock: 379,
    found_same_dock: 14,
    found_full: 1087,
  }

  expect people.without_vans.rode == 3301
}

test "docks are listed by the people who found them empty, and then from the north and the west" {
  set_time_limit(2m)
  docks = try_week(first_plan).docks
  expect docks[..3].map(
    dock => (streets.name(dock.corner), dock.found_empty, percent_of_week(dock.ticks_empty))
  ) == [("Belvedere & 13th", 398, 79), ("Summit & 8th", 397, 68), ("Summit & 11th", 305, 58)]
  expect docks.filter(dock => dock.found_empty == 0).map(dock => streets.name(dock.corner))
    == ["Orchard & 10th", "Rope Walk & 2nd", "Rope Walk & 11th", "Rope Walk & 14th", "Quay & 9th"]
  expect docks[17].corner == corner("Quay & 9th") and docks[17].found_full == 329
}

test "the first plan's accounts show a dock that a van feeds, and one that none does" {
  set_time_limit(2m)
  report = try_week(first_plan)
  expect entries(account_of(report, "Belvedere & 3rd")) == [24, 126, 576, 476, 26, 24]
  expect entries(account_of(report, "Summit & 8th")) == [1, 85, 85, 0, 0, 1]
  parked = VanAccount { at_start: 0, at_end: 0 }
  expect report.vans
    == [VanAccount { ..parked, stops: 630, idle_stops: 265, taken: 804, left: 804 }, parked, parked]
}

test "a van's account begins with the load that it has on the second morning" {
  set_time_limit(2m)
  blue = try_week(with_blue_round).vans[1]
  expect (blue.stops, blue.at_start, blue.taken, blue.left, blue.at_end) == (385, 10, 421, 419, 12)
}

test "a van with one stop holds its 12 bikes nearly all week, and fewer people get a bike" {
  set_time_limit(2m)
  plan = Plan { ..first_plan, rounds: [first_plan.rounds[0], [corner("Quay & 9th")], []] }
  report = try_week(plan)
  people = report.people.with_vans
  expect (people.wanted(), people.rode, people.percent_who_rode()) == (6162, 3998, 64)
  expect report.vans[1]
    == VanAccount { stops: 7199, idle_stops: 7195, at_start: 12, taken: 2, left: 2, at_end: 12 }
}

test "with no rounds, as many get a bike as with no vans" {
  set_time_limit(2m)
  report = try_week(no_rounds)
  expect report.people.with_vans == report.people.without_vans
    and report.people.with_vans.rode == 3301
  expect report.docks[0].corner == corner("Belvedere & 3rd") and report.docks[0].found_empty == 519
}

test "every plan meets the same 6,162 people, and gets one report in whatever order its docks came" {
  set_time_limit(2m)
  var user = random.new(each(1..=6))
  plan = any_plan(edit user)
  report = try_week(plan)
  for tally in [report.people.with_vans, report.people.without_vans] {
    expect tally.rode + tally.walked() == 6162
  }

  expect try_week(Plan { ..plan, docks: Set.of(plan.docks.keys().reversed()) }) == report
}

// All three vans stand at one dock, and stop there in the same ticks.
const crowded = Plan { ..first_plan, rounds: List.filled(3, [corner("Quay & 9th")]) }

// This keeps no books. It watches the town that a reload opens, as the user would.
test "a report is what could be seen by watching the town for that week, and its accounts agree" {
  set_time_limit(2m)
  var user = random.new(each(1, 2))
  plan = each(crowded, on_target, with_a_dock_moved, any_plan(edit user))
  var town = Town.at_opening_time(1, plan: plan)
  while (clock.day(town.now), clock.time_text(town.now)) != (2, "05:00") { town.step() }
  start = copy town.scheme.fleet
  var seen = List<Event>(), moves = List<(Int, Int, Int)>(), empty_ticks = List.filled(135, 0)
  while (clock.day(town.now), clock.time_text(town.now)) != (9, "05:00") {
    before = town.scheme.fleet.loads.map(load => Int(load))
    town.step()
    seen.append(town.events.filter(event => event.tick == town.now - 1))
    for id, van in town.scheme.vans {
      if van.last_visit is some(visit) and visit.tick == town.now - 1 {
        moves.push((id, visit.dock, before[id] - town.scheme.fleet.loads[id]))
      }
    }

    for dock, bikes in town.scheme.fleet.docks {
      if bikes == 0 { empty_ticks[dock] += 1 }
    }
  }

  report = try_week(plan)
  expect report.docks.map(dock => dock.corner).sorted() == plan.docks.keys().sorted()
  for dock in report.docks {
    outcomes = seen.filter(event => event.corner == dock.corner).map(event => event.outcome)
    left = moves.filter(move => move.1 == dock.corner).map(move => move.2)
    expect dock == DockAccount {
      corner: dock.corner,
      found_empty: outcomes.count(outcome => outcome == :found_empty),
      found_full: outcomes.count(outcome => outcome == :found_full),
      ticks_empty: empty_ticks[dock.corner],
      at_start: start.docks[dock.corner],
      ridden_in: outcomes.count(outcome => outcome == :parked),
      ridden_away: outcomes.count(outcome => outcome == :hired),
      left_by_vans: left.filter(bikes => bikes > 0).sum(),
      taken_by_vans: -left.filter(bikes => bikes < 0).sum(),
      at_end: town.scheme.fleet.docks[dock.corner],
    }

    expect dock.at_start + dock.ridden_in - dock.ridden_away + left.sum() == dock.at_end
  }

  for id, van in report.vans {
    left = moves.filter(move => move.0 == id).map(move => move.2)
    expect van == VanAccount {
      stops: left.size,
      idle_stops: left.count(bikes => bikes == 0),
      at_start: start.loads[id],
      taken: -left.filter(bikes => bikes < 0).sum(),
      left: left.filter(bikes => bikes > 0).sum(),
      at_end: town.scheme.fleet.loads[id],
    }

    expect van.at_start + van.taken - van.left == van.at_end
  }

  people = report.people.with_vans
  expect report.docks.sum(dock => dock.ridden_away) == people.rode
  expect report.docks.sum(dock => dock.found_empty) == people.found_empty
  expect report.docks.sum(dock => dock.found_full) == people.found_full
}
