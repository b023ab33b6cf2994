// The books that are kept on a town: what became of its people, and where each dock's and van's
// bikes came from and went.
import fields { Fields }
import ./city/crowd { people_at }
import ./comparison { Comparison }
import ./rules/fleet { Fleet, VanId, van_count }
import ./scheme/events { Event, bikes_brought }
import ./scheme/stops { bikes_found }
import ./scheme/tally { Tally }
import ./scheme/vans { Visit }
import ./town { Town }

pub data DockAccount {
  corner: Int,
  found_empty: Int = 0,
  found_full: Int = 0,
  ticks_empty: Int = 0,
  at_start: Int,
  ridden_in: Int = 0,
  ridden_away: Int = 0,
  left_by_vans: Int = 0,
  taken_by_vans: Int = 0,
  at_end: Int,
}

pub spec fn DockAccount.balances(self) -> Bool {
  @at_start + @ridden_in - @ridden_away + @left_by_vans - @taken_by_vans == @at_end
}

// An idle stop is one that moved no bike.
pub data VanAccount {
  stops: Int = 0,
  idle_stops: Int = 0,
  at_start: Int,
  taken: Int = 0,
  left: Int = 0,
  at_end: Int,
}

pub spec fn VanAccount.balances(self) -> Bool { @at_start + @taken - @left == @at_end }

// Whether the docks' accounts add up to the figures about people, and to the vans' accounts.
pub spec fn agree(people: Tally, docks: [DockAccount], vans: [VanAccount]) -> Bool {
  docks.sum(dock => dock.ridden_away) == people.rode
    and docks.sum(dock => dock.found_empty) == people.found_empty
    and docks.sum(dock => dock.found_full) == people.found_full
    and docks.sum(dock => dock.left_by_vans) == vans.sum(van => van.left)
    and docks.sum(dock => dock.taken_by_vans) == vans.sum(van => van.taken)
}

pub DockAccount is Fields
pub VanAccount is Fields

pub type Books {
  pub readonly people: Comparison = Comparison {},
  pub readonly docks: Map<Int, DockAccount>,
  pub readonly vans: List<VanAccount>,
} where vans.size == van_count
  claim every corner, dock in @docks { dock.corner == corner and dock.balances() }
  claim every van in @vans { van.balances() }
  claim agree(@people.with_vans, @docks.values(), @vans)

// Whether every account ends with the bikes that are really there.
pub spec fn Books.end_with(self, fleet: Fleet) -> Bool {
  @docks.keys() == fleet.docks.keys()
    and (every corner, dock in @docks { dock.at_end == fleet.docks[corner] })
    and every van in 0..van_count { @vans[van].at_end == fleet.loads[van] }
}

pub fn Books.new(fleet: Fleet) -> Books {
  claim result.end_with(fleet) and result.people == Comparison {}
  claim every corner: Int { result.docks.has(corner) == fleet.docks.has(corner) }

  var docks = Map<Int, DockAccount>()
  for place, corner in fleet.docks.keys() {
    invariant docks.keys() == fleet.docks.keys()[..place]
    invariant every at, dock in docks {
      dock == DockAccount { corner: at, at_start: fleet.docks[at], at_end: fleet.docks[at] }
    }

    bikes = fleet.docks[corner]
    docks[corner] = DockAccount { corner, at_start: bikes, at_end: bikes }
  }

  Books { docks, vans: fleet.loads.map(load => VanAccount { at_start: load, at_end: load }) }
}

// Runs the town for one tick, and enters all that happened.
pub fn Books.follow(edit self, edit town: Town) {
  proved require @end_with(town.scheme.fleet)
  claim @end_with(town.scheme.fleet) and @docks.keys() == old @docks.keys()
  claim town.now == old town.now + 1
  claim if old town.has_usual_people() {
    newcomers = people_at(old town.now).size
    town.has_usual_people()
      and @people.with_vans.wanted() == old @people.with_vans.wanted() + newcomers
      and @people.without_vans.wanted() == old @people.without_vans.wanted() + newcomers
  }

  tick = town.now
  happenings = town.step()
  for van in 0..van_count {
    invariant @docks.keys() == old @docks.keys()
    invariant every corner, dock in @docks {
      dock.at_end == bikes_found(old town.scheme, town.scheme.fleet.loads, van, corner)
    }

    invariant every id in 0..van_count {
      @vans[id].at_end
        == if id < van { town.scheme.fleet.loads[id] } else { (old town).scheme.fleet.loads[id] }
    }

    if town.scheme.vans[van].visit_at(tick) is some(visit) { @enter_visit(van, visit) }
  }

  @enter_events(happenings.with_vans)
  @people.without_vans.count(happenings.without_vans)
  @note_empty_docks()
}

fn Books.note_empty_docks(edit self) {
  claim @docks.keys() == old @docks.keys()
  claim every corner, dock in @docks {
    was = (old @docks)[corner]
    dock == DockAccount { ..was, ticks_empty: dock.ticks_empty }
      and dock.ticks_empty == was.ticks_empty + if dock.at_end == 0 { 1 } else { 0 }
  }

  for _, edit dock in @docks {
    if dock.at_end == 0 { dock.ticks_empty += 1 }
  }
}

fn Books.enter_events(edit self, events: [Event]) {
  claim @people.with_vans.wanted()
    == old @people.with_vans.wanted()
      + events.count(event => event.outcome == :hired)
      + events.count(event => event.outcome == :found_empty)
      + events.count(event => event.outcome == :found_no_dock)
      + events.count(event => event.outcome == :found_same_dock)
  claim @docks.keys() == old @docks.keys()
  claim every corner, dock in @docks {
    dock.at_end == (old @docks)[corner].at_end + bikes_brought(events, corner)
  }

  for done, event in events {
    invariant @docks.keys() == old @docks.keys()
    invariant every corner, dock in @docks {
      dock.at_end == (old @docks)[corner].at_end + bikes_brought(events[..done], corner)
    }

    @enter_event(event)
  }
}

fn Books.enter_visit(edit self, id: VanId, visit: Visit) {
  (left, taken) = (max(visit.left, 0), max(-visit.left, 0))
  edit dock = @docks[visit.dock]
  dock.left_by_vans += left
  dock.taken_by_vans += taken
  dock.at_end += visit.left

  edit van = @vans[id]
  van.stops += 1
  if visit.left == 0 { van.idle_stops += 1 }
  van.left += left
  van.taken += taken
  van.at_end -= visit.left
}

fn Books.enter_event(edit self, event: Event) {
  claim @docks.keys() == old @docks.keys()
  claim every corner, dock in @docks {
    dock.at_end == (old @docks)[corner].at_end + bikes_brought([event], corner)
  }

  @people.with_vans.count([event])
  match event.outcome {
    :hired => {
      @docks[event.corner].ridden_away += 1
      @docks[event.corner].at_end -= 1
    }
    :parked => {
      @docks[event.corner].ridden_in += 1
      @docks[event.corner].at_end += 1
    }
    :found_empty => @docks[event.corner].found_empty += 1
    :found_full => @docks[event.corner].found_full += 1
    :found_no_dock | :found_same_dock | :staff_found_full => {}
  }
}
