// The books that are kept on a town: what became of its people, and where each dock's and van's
// bikes came from and went.
import fields { Fields }
import ./rules/fleet { Fleet, VanId, van_count }
import ./scheme/scheme { Event }
import ./scheme/vans { Visit }
import ./town { Comparison, Town }

pub data DockAccount {
  corner: Int,
  found_empty: Int = 0,
  found_full: Int = 0,
  ticks_empty: Int = 0,
  at_start: Int,
  ridden_in: Int = 0,
  ridden_away: Int = 0,
  left_by_vans: Int = 0,
  taken_by_vans: Int = 0,
  at_end: Int,
}

// An idle stop is one that moved no bike.
pub data VanAccount {
  stops: Int = 0,
  idle_stops: Int = 0,
  at_start: Int,
  taken: Int = 0,
  left: Int = 0,
  at_end: Int,
}

pub DockAccount is Fields
pub VanAccount is Fields

pub type Books {
  pub readonly people: Comparison = Comparison {},
  pub readonly docks: Map<Int, DockAccount>,
  pub readonly vans: List<VanAccount>,
} where vans.size == van_count

pub fn Books.new(fleet: Fleet) -> Books {
  var docks = Map<Int, DockAccount>()
  for corner, bikes in fleet.docks {
    docks[corner] = DockAccount { corner, at_start: bikes, at_end: bikes }
  }

  Books { docks, vans: fleet.loads.map(load => VanAccount { at_start: load, at_end: load }) }
}

// Runs the town for one tick, and enters all that happened.
pub fn Books.follow(edit self, edit town: Town) {
  tick = town.now
  happenings = town.step()
  for van in 0..van_count {
    if town.scheme.vans[van].visit_at(tick) is some(visit) { @enter_visit(van, visit) }
  }

  for event in happenings.with_vans { @enter_event(event) }
  @people.count(happenings)
  for _, edit dock in @docks {
    if dock.at_end == 0 { dock.ticks_empty += 1 }
  }
}

fn Books.enter_visit(edit self, id: VanId, visit: Visit) {
  (left, taken) = (max(visit.left, 0), max(-visit.left, 0))
  edit dock = @docks[visit.dock]
  dock.left_by_vans += left
  dock.taken_by_vans += taken
  dock.at_end += visit.left

  edit van = @vans[id]
  van.stops += 1
  if visit.left == 0 { van.idle_stops += 1 }
  van.left += left
  van.taken += taken
  van.at_end -= visit.left
}

fn Books.enter_event(edit self, event: Event) {
  match event.outcome {
    :hired => {
      @docks[event.corner].ridden_away += 1
      @docks[event.corner].at_end -= 1
    }
    :parked => {
      @docks[event.corner].ridden_in += 1
      @docks[event.corner].at_end += 1
    }
    :found_empty => @docks[event.corner].found_empty += 1
    :found_full => @docks[event.corner].found_full += 1
    :found_no_dock | :found_same_dock | :staff_found_full => {}
  }
}
