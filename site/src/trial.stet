// Trying a plan for a week, in a town of its own.
import ./accounts { Books, DockAccount, VanAccount, agree }
import ./city/clock { Tick, ticks_per_day, ticks_per_hour }
import ./city/crowd { city_seed, dawn, people_at }
import ./comparison { Comparison }
import ./plan { Plan }
import ./town { Town }

// The first day isn't counted, since evenly stocked docks flatter a plan.
const week_begins = dawn + ticks_per_day
const ticks_per_week = 7 * ticks_per_day

pub data Report { plan: Plan, people: Comparison, docks: List<DockAccount>, vans: List<VanAccount> }

spec fn people_between(from: Tick, to: Tick) -> Int {
  decreases max(to - from, 0)

  if to <= from { 0 } else { people_between(from, to - 1) + people_at(to - 1).size }
}

export fn try_week(plan: Plan) -> Report {
  claim identical(result.plan, plan)
  claim result.docks.all(dock => dock.balances()) and result.vans.all(van => van.balances())
  claim agree(result.people.with_vans, result.docks, result.vans)

  // Every plan meets the same people: those from 05:00 on day 2 to 05:00 on day 9.
  spec people = people_between(29 * ticks_per_hour, 197 * ticks_per_hour)
  claim result.people.with_vans.wanted() == people and result.people.without_vans.wanted() == people

  // The list has each of the plan's docks once, and those that most people found empty come first.
  claim result.docks.all(dock => plan.docks.has(dock.corner))
  claim every corner in plan.docks { result.docks.any(dock => dock.corner == corner) }
  claim every place in 1..result.docks.size {
    (above, below) = (result.docks[place - 1], result.docks[place])
    above.found_empty > below.found_empty
      or (above.found_empty == below.found_empty and above.corner < below.corner)
  }

  var town = Town.run_from_dawn(city_seed, plan, week_begins)
  var books = Books(town.scheme.fleet)
  for played in 0..ticks_per_week {
    invariant town.now == week_begins + played and town.has_usual_people()
    invariant books.people.with_vans.wanted() == people_between(week_begins, town.now)
    invariant books.people.without_vans.wanted() == people_between(week_begins, town.now)
    invariant books.end_with(town.scheme.fleet)
    invariant every corner: Int { books.docks.has(corner) == plan.docks.has(corner) }

    books.follow(edit town)
  }

  Report { plan, people: books.people, docks: ranked(books), vans: books.vans }
}

// Corners are numbered by street from the north, and then from the west.
fn ranked(books: Books) -> List<DockAccount> {
  claim is_permutation(result, books.docks.values())
  claim every corner, _ in books.docks { result.any(dock => dock.corner == corner) }

  books.docks.values().sorted_by(dock => (-dock.found_empty, dock.corner))
}

pub fn percent_of_week(ticks: Int) -> Int { ticks * 100 / ticks_per_week }
