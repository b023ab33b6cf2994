// Changing a town's plan, and taking the changes back.
import extra/undo { History }
import ./plan { Plan }
import ./rules/fleet { VanId, van_count }
import ./scheme/stops { is_rightly_sent }
import ./starting_plan { first_plan }
import ./town { Town }

pub type Change =
  | open_dock(corner: Int)
  | close_dock(dock: Int)
  | set_round(VanId, stops: List<Int>)
  | adopt(Plan)

// The plan that Undo would bring back.
spec fn last_plan(history: History<Plan>) -> Plan? {
  var steps = history, plan = first_plan
  if steps.undo(edit plan) { plan } else { none }
}

// If the change is refused, or leaves the plan as it was, there's nothing more to take back.
pub fn make(change: Change, edit town: Town, edit history: History<Plan>) {
  require history.max_steps >= 50
  claim if fails {
    identical(town, old town) and identical(history, old history)
  }

  // Unless the plan is as it was, Undo would bring back the one that the town had.
  claim town.follows((old town).plan())
    or (last_plan(history) is some(plan) and (old town).follows(plan))
  claim every van in 0..van_count {
    is_rightly_sent((old town).scheme.vans[van], town.scheme, van)
  }

  before = town.plan()
  match change {
    :open_dock(corner) => town.open_dock(corner)
    :close_dock(dock) => town.close_dock(dock)
    :set_round(van, stops) => town.set_round(van, stops)
    :adopt(plan) => town.adopt(plan)
  }

  if town.plan() != before { history.record(before) }
}

pub fn take_back(edit town: Town, edit history: History<Plan>) {
  claim town.now == old town.now and town.hours == old town.hours
  claim if last_plan(old history) is some(plan) {
    town.follows(plan)
  } else {
    identical(town, old town)
  }

  // A dock that comes back is empty, and one that stays keeps its bikes.
  claim every dock, bikes in town.scheme.fleet.docks {
    bikes == ((old town.scheme.fleet.docks).get(dock) else 0)
  }

  claim every van in 0..van_count {
    is_rightly_sent((old town).scheme.vans[van], town.scheme, van)
  }

  var earlier = town.plan()
  if history.undo(edit earlier) { town.adopt(earlier) }
}
