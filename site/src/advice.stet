// What the cycling advocate thinks that the user should do next.
import ./city/streets { corner_count }
import ./rules/fleet { VanId, van_count }
import ./rules/loading
import ./town { Town, hours_remembered }

// The advocate wants this share of people to get a bike, over a day. It takes three sensible
// rounds. A long search for the best ones reached only 91%.
pub const goal_percent = 85

pub type Advice =
  | celebrate
  | draw_round(VanId)
  | call_at(dock: Int)
  | fill_gaps
  | tune_rounds
  | wait

pub fn advise(town: Town) -> Advice {
  // Whatever the advocate points at is there now, and wasn't just there earlier in the day.
  spec scheme = town.scheme
  claim match result {
    :draw_round(van) => scheme.vans[van].round.size < 2
    :call_at(dock) =>
      scheme.fleet.docks.has(dock) and scheme.vans.all(van => not van.round.has(dock))
    :fill_gaps => any corner in 0..corner_count { scheme.forecast.dock_for(corner) is none }
    :celebrate | :tune_rounds | :wait => true
  }

  // The advocate celebrates exactly when 24 hours are being counted and at least 85% got a bike.
  spec rode = town.hours.sum(hour => hour.with_vans.rode)
  spec walked = town.hours.sum(hour => hour.with_vans.found_empty)
    + town.hours.sum(hour => hour.with_vans.found_no_dock)
    + town.hours.sum(hour => hour.with_vans.found_same_dock)
  claim (result == :celebrate) == (town.hours.size == 24 and 100 * rode >= 85 * (rode + walked))

  day = town.last_day().with_vans
  is_on_course = day.percent_who_rode() >= goal_percent
  if is_on_course and town.hours.size == hours_remembered { return :celebrate }
  for van in 0..van_count {
    if town.scheme.vans[van].round.size < 2 { return :draw_round(van) }
  }

  if is_on_course { return :wait }
  if day.found_no_dock > day.found_empty and has_gap(town) { return :fill_gaps }
  if neglected_dock(town) is some(dock) { :call_at(dock) } else { :tune_rounds }
}

// Whether the map has a red dot, for a corner with no dock in reach.
fn has_gap(town: Town) -> Bool {
  for corner in 0..corner_count {
    if town.scheme.forecast.dock_for(corner) is none { return true }
  }

  false
}

// Of the docks that no van calls at, the one that loses the most bikes in a day, if that's many.
fn neglected_dock(town: Town) -> Int? {
  scheme = town.scheme
  unserved =
    scheme.fleet.docks.keys().filter(dock => not scheme.vans.any(van => van.round.has(dock)))
  worst = try unserved.max_by(dock => daily_loss(town, dock))
  if daily_loss(town, worst) > F64(loading.dock_capacity) / 2.0 { worst } else { none }
}

fn daily_loss(town: Town, dock: Int) -> F64 {
  flow = town.scheme.forecast.daily_flow(dock)
  flow.out - flow.back
}
