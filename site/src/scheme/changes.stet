// Changes to the docks and the rounds. Each one that can turn a van aside ends with `Van.send`.
part of scheme

// No van is bound for a new dock, and none changes course for one.
pub fn Scheme.open_dock(edit self, corner: Int) {
  claim if succeeds { @fleet.docks.keys() == old @fleet.docks.keys() + [corner] }
  claim if fails { identical(self, old self) } else { @fleet.docks.get(corner) == 0 }
  claim every other: Int {
    other == corner or @fleet.docks.get(other) == (old @fleet).docks.get(other)
  }

  @fleet.open_dock(corner)
  @forecast = Forecast(@fleet.docks.keys())
}

// The scheme's staff ride the dock's bikes to others, and the vans stop calling there.
pub fn Scheme.close_dock(edit self, dock: Int) {
  claim if fails { identical(self, old self) } else { not @fleet.docks.has(dock) }
  claim every other: Int {
    other == dock or @fleet.docks.get(other) == (old @fleet).docks.get(other)
  }

  claim if succeeds {
    @fleet.docks.keys() == order_without(dock, old @fleet.docks.keys())
  }

  claim if succeeds {
    every id, van in @vans {
      was = (old @vans)[id]
      van.round == was.round.filter(stop => stop != dock)
        and van.last_visit == was.last_visit
        and is_rightly_sent(was, self, id)
    }
  }

  // A van with a stop left skips the dock if it was bound there, and otherwise keeps on.
  claim if succeeds {
    every id, van in @vans {
      was = (old @vans)[id]
      van.round.is_empty()
        or van.next_stop()
          == if was.next_stop() == dock { stop_after(dock, was.round) } else { was.next_stop() }
    }
  }

  // The staff set out from the dock that has closed.
  claim every rider in @riders[old @riders.size..] {
    rider.is_staff and rider.journey.street().0 == dock
  }

  clear_out(dock, edit @fleet, edit @riders)
  @forecast = Forecast(@fleet.docks.keys())
  for id, edit van in @vans {
    van.send(van.round.filter(stop => stop != dock), @fleet.loads[id], @fleet, [dock])
  }
}

fn clear_out(dock: Int, edit fleet: Fleet, edit riders: List<Rider>) {
  bikes = fleet.close_dock(dock)
  riders.append(List.filled_by(bikes, place => Rider.of_staff(dock, place)))
}

// Corners that have no dock are left out of the round, and so is any second call at a dock.
pub fn Scheme.set_round(edit self, van: VanId, stops: [Int]) {
  claim if stops.all_distinct(stop => stop) {
    @vans[van].round == stops.filter(stop => @fleet.docks.has(stop))
  }

  claim is_rightly_sent((old @vans)[van], self, van)
  claim every other in 0..van_count { other == van or identical(@vans[other], (old @vans)[other]) }
  claim identical(self, Scheme { ..old self, vans: @vans })

  var round = List<Int>()
  for stop in stops {
    if @fleet.docks.has(stop) and not round.has(stop) { round.push(stop) }
  }

  @vans[van].send(round, @fleet.loads[van], @fleet, [])
}

// Takes up a whole plan as one change, so the vans are sent only once all of its docks are there.
pub fn Scheme.adopt(edit self, plan: Plan) {
  claim every corner: Int { @fleet.docks.has(corner) == plan.docks.has(corner) }
  claim @fleet.docks.keys() == order_under(plan, old @fleet.docks.keys())
  claim every dock, bikes in @fleet.docks { bikes == ((old @fleet.docks).get(dock) else 0) }
  claim @fleet.loads == old @fleet.loads and identical(@footprints, old @footprints)
  claim every id, van in @vans {
    was = (old @vans)[id]
    van.round == plan.rounds[id]
      and van.last_visit == was.last_visit
      and is_rightly_sent(was, self, id)
  }

  docks_before = @fleet.docks.keys()
  closed = adopt_docks(plan, edit @fleet, edit @riders) catch _ {
    panic("a plan has a number of docks that the city may have")
  }

  // A forecast is slow to work out, and many changes are only to a round.
  if @fleet.docks.keys() != docks_before { @forecast = Forecast(@fleet.docks.keys()) }
  for id, edit van in @vans { van.send(plan.rounds[id], @fleet.loads[id], @fleet, closed) }
}

// Docks are opened first, unless there's no room, so there are never too few or too many. Returns
// those that were closed.
fn adopt_docks(plan: Plan, edit fleet: Fleet, edit riders: List<Rider>) -> List<Int> {
  claim if succeeds {
    (every corner: Int { fleet.docks.has(corner) == plan.docks.has(corner) })
      and fleet.docks.keys() == order_under(plan, old fleet.docks.keys())
  }

  claim every dock, bikes in fleet.docks { bikes == ((old fleet.docks).get(dock) else 0) }
  claim fleet.loads == old fleet.loads
    and fleet.ridden - riders.size == old fleet.ridden - old riders.size

  var closed = List<Int>()
  loop {
    invariant order_under(plan, fleet.docks.keys()) == order_under(plan, old fleet.docks.keys())
    invariant every dock, bikes in fleet.docks { bikes == ((old fleet.docks).get(dock) else 0) }
    invariant every dock, _ in old fleet.docks { fleet.docks.has(dock) or not plan.docks.has(dock) }

    docks = fleet.docks.keys()
    missing = plan.docks.keys().first_where(dock => not docks.has(dock))
    spare = docks.first_where(dock => not plan.docks.has(dock))
    if spare is some(dock) and (missing is none or docks.size == most_docks) {
      prove order_under(plan, docks) == order_under(plan, order_without(dock, docks))
      clear_out(dock, edit fleet, edit riders)
      closed.push(dock)
    } else {
      corner = missing else return closed
      prove order_under(plan, docks) == order_under(plan, docks + [corner])
      fleet.open_dock(corner)
    }
  }
}

// The order that the docks end up in depends on nothing but their order before and the plan. That's
// how the twin city is known to keep the same order, and so to settle ties in the same way.
pub spec fn order_under(plan: Plan, docks: [Int]) -> [Int] {
  decreases plan.docks.keys().count(dock => not docks.has(dock))
    + docks.count(dock => not plan.docks.has(dock))

  missing = plan.docks.keys().first_where(dock => not docks.has(dock))
  spare = docks.first_where(dock => not plan.docks.has(dock))
  if spare is some(dock) and (missing is none or docks.size == most_docks) {
    return order_under(plan, order_without(dock, docks))
  }

  if missing is some(corner) { order_under(plan, docks + [corner]) } else { docks }
}
