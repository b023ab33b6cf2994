// Changing a town's plan, and taking the changes back.
import extra/undo { History }
import ./plan { Plan }
import ./rules/fleet { VanId }
import ./town { Town }

pub type Change =
  | open_dock(corner: Int)
  | close_dock(dock: Int)
  | set_round(VanId, stops: List<Int>)
  | adopt(Plan)

// If the change is refused, or leaves the plan as it was, there's nothing more to take back.
pub fn make(change: Change, edit town: Town, edit history: History<Plan>) {
  claim if fails {
    identical(town, old town) and identical(history, old history)
  }

  before = town.plan()
  match change {
    :open_dock(corner) => town.open_dock(corner)
    :close_dock(dock) => town.close_dock(dock)
    :set_round(van, stops) => town.set_round(van, stops)
    :adopt(plan) => town.adopt(plan)
  }

  if town.plan() != before { history.record(before) }
}

pub fn take_back(edit town: Town, edit history: History<Plan>) {
  claim town.now == old town.now and town.hours == old town.hours

  var earlier = town.plan()
  if history.undo(edit earlier) { town.adopt(earlier) }
}
