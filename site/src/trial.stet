// Trying a plan for a week, in a town of its own.
import ./accounts { Books, DockAccount, VanAccount }
import ./city/clock { ticks_per_day }
import ./plan { Plan }
import ./town { Comparison, Town, city_seed, dawn }

// The first day isn't counted, since evenly stocked docks flatter a plan.
const week_begins = dawn + ticks_per_day
const ticks_per_week = 7 * ticks_per_day

pub data Report { plan: Plan, people: Comparison, docks: List<DockAccount>, vans: List<VanAccount> }

export fn try_week(plan: Plan) -> Report {
  var town = Town.run_from_dawn(city_seed, plan, week_begins)
  var books = Books(town.scheme.fleet)
  for _ in 0..ticks_per_week { books.follow(edit town) }

  // Corners are numbered by street from the north, and then from the west.
  docks = books.docks.values().sorted_by(dock => (-dock.found_empty, dock.corner))
  Report { plan, people: books.people, docks, vans: books.vans }
}

pub fn percent_of_week(ticks: Int) -> Int { ticks * 100 / ticks_per_week }
