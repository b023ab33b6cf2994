// Changes to a town's plan. The twin gets the same docks, and never a round.
part of town

// Changes the town to a plan, as one change. Time doesn't move.
pub fn Town.adopt(edit self, plan: Plan) {
  claim @follows(plan)
  claim @now == old @now and @hours == old @hours
  claim every van in 0..van_count { is_rightly_sent((old @scheme).vans[van], @scheme, van) }
  claim @scheme.fleet.loads == old @scheme.fleet.loads
  claim identical(@scheme.footprints, old @scheme.footprints)

  // A dock that stays keeps its bikes, and any other starts empty.
  claim every dock, bikes in @scheme.fleet.docks {
    bikes == ((old @scheme.fleet.docks).get(dock) else 0)
  }

  @scheme.adopt(plan)
  @vanless.adopt(Plan { ..plan, rounds: [[], [], []] })
}

pub fn Town.open_dock(edit self, corner: Int) {
  spec docks = old @scheme.fleet.docks
  claim succeeds == (not docks.has(corner) and docks.size < most_docks)
  claim if fails { identical(self, old self) } else { @scheme.fleet.docks.get(corner) == 0 }
  claim every other: Int {
    other == corner or @scheme.fleet.docks.get(other) == docks.get(other)
  }

  claim @scheme.fleet.loads == old @scheme.fleet.loads
  claim identical(@scheme.footprints, old @scheme.footprints)
  claim identical(@scheme.vans, old @scheme.vans)

  @scheme.open_dock(corner)
  @vanless.open_dock(corner)
}

pub fn Town.close_dock(edit self, dock: Int) {
  spec docks = old @scheme.fleet.docks
  claim succeeds == (docks.has(dock) and docks.size > fewest_docks)
  claim if fails { identical(self, old self) } else { not @scheme.fleet.docks.has(dock) }
  claim every other: Int {
    other == dock or @scheme.fleet.docks.get(other) == docks.get(other)
  }

  claim @scheme.fleet.loads == old @scheme.fleet.loads
  claim identical(@scheme.footprints, old @scheme.footprints)
  claim every van in 0..van_count { is_rightly_sent((old @scheme).vans[van], @scheme, van) }

  @scheme.close_dock(dock)
  @vanless.close_dock(dock)
}

pub fn Town.set_round(edit self, van: VanId, stops: [Int]) {
  claim if stops.all_distinct(stop => stop) {
    @scheme.vans[van].round == stops.filter(stop => @scheme.fleet.docks.has(stop))
  }

  claim identical(@scheme.footprints, old @scheme.footprints)
  claim @scheme.fleet.loads == old @scheme.fleet.loads
  claim every id in 0..van_count { is_rightly_sent((old @scheme).vans[id], @scheme, id) }

  @scheme.set_round(van, stops)
}
