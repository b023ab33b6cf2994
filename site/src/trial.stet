// Trying a plan for a week, in a town of its own.
import ./city/clock { ticks_per_day }
import ./plan { Plan }
import ./town { Comparison, Town, city_seed, dawn }

// The first day isn't counted, since evenly stocked docks flatter a plan.
const week_begins = dawn + ticks_per_day
const ticks_per_week = 7 * ticks_per_day

pub data Report { plan: Plan, people: Comparison }

pub fn try_week(plan: Plan) -> Report {
  var town = Town.run_from_dawn(city_seed, plan, week_begins), people = Comparison {}
  for _ in 0..ticks_per_week { people.count(town.step()) }
  Report { plan, people }
}
