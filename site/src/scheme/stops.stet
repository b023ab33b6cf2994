// What the claims mean when they say that a van did the right thing. None of this runs.
import ../city/clock { Tick }
import ../rules/fleet { Fleet, van_count }
import ../rules/loading { Errand, VanLoad, is_best, overflows_from, shortages_from }
import ./forecast { Forecast }
import ./scheme { Scheme }
import ./vans { Van, Visit, is_emptiest, stop_after }

// Whether a van that found `bikes` and carried `load` moved the best number for that dock and that
// hour, and reported the trouble that there was and the trouble that's left.
pub spec fn is_right_stop(
  visit: Visit,
  bikes: Int,
  load: Int,
  forecast: Forecast,
  errand: Errand,
) -> Bool {
  opaque

  changes = forecast.changes(visit.dock, visit.tick)
  level = bikes + visit.left
  is_best(level, bikes, load, changes, errand)
    and visit.before.shortages == shortages_from(bikes, changes)
    and visit.before.overflows == overflows_from(bikes, changes)
    and visit.after.shortages == shortages_from(level, changes)
    and visit.after.overflows == overflows_from(level, changes)
}

// Whether a van spent a tick rightly, given the vans and their loads at the end of it. Either it
// reported nothing and moved no bike, or it reported the right stop at the dock that it was bound
// for, moved just those bikes, and set off for the dock after. One with no round sets off again
// just when it has bikes left.
pub spec fn is_right_turn(
  before: Scheme,
  vans: [Van],
  loads: [VanLoad],
  id: Int,
  tick: Tick,
) -> Bool {
  (was, van, load) = (before.vans[id], vans[id], before.fleet.loads[id])
  if van.round != was.round { return false }
  if van.last_visit == was.last_visit {
    is_kept_waiting = van.journey.has_arrived() and not van.is_loading(tick)
    return loads[id] == load
      and van.next_stop() == was.next_stop()
      and (van.next_stop() is none or not is_kept_waiting)
  }

  errand: Errand = if was.round.is_empty() { :hand_in } else { :round }
  van.last_visit is some(visit)
    and visit.tick == tick
    and visit.dock == was.next_stop()
    and is_right_stop(
      visit,
      bikes_found(before, loads, id, visit.dock),
      load,
      before.forecast,
      errand,
    )
    and loads[id] == load - visit.left
    and match errand {
      :round => van.next_stop() == stop_after(visit.dock, was.round)
      :hand_in => (van.next_stop() is none) == (loads[id] == 0)
    }
}

// Vans that reach a dock in the same tick take turns, and each finds what the last one left.
pub spec fn bikes_found(before: Scheme, loads: [VanLoad], id: Int, dock: Int) -> Int {
  require id <= van_count, loads.size == van_count

  if id <= 0 { return before.fleet.docks.get(dock) else 0 }
  earlier = id - 1
  is_here = before.vans[earlier].next_stop() == dock
  left = if is_here { before.fleet.loads[earlier] - loads[earlier] } else { 0 }
  bikes_found(before, loads, earlier, dock) + left
}

// Whether a van is rightly bound once a change to the plan is complete, given how it `was` before
// any of it. If it has a round, that and the one before say where. If it has bikes and no round, it
// keeps on to any dock that it had chosen and that's still there, or chooses the emptiest.
pub spec fn is_rightly_bound(was: Van, van: Van, load: Int, fleet: Fleet) -> Bool {
  if not van.round.is_empty() {
    return van.hand_in_dock is none and van.next_stop() == was.next_stop_on(van.round)
  }

  if load == 0 { return van.hand_in_dock is none }
  if was.hand_in_dock is some(chosen) and fleet.docks.has(chosen) {
    return van.hand_in_dock == chosen
  }

  van.hand_in_dock is some(dock) and is_emptiest(dock, fleet.docks.keys(), fleet)
}

pub spec fn is_rightly_sent(was: Van, after: Scheme, id: Int) -> Bool {
  is_rightly_bound(was, after.vans[id], after.fleet.loads[id], after.fleet)
}
