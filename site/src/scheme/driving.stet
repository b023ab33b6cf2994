// The vans' share of a tick: they drive, and call at the docks that they reach.
part of scheme

fn Scheme.drive_vans(edit self, tick: Tick) {
  claim @fleet.docks.keys() == old @fleet.docks.keys()
  claim every van in 0..van_count { is_right_turn(old self, @vans, @fleet.loads, van, tick) }
  claim every dock, bikes in @fleet.docks {
    bikes == bikes_found(old self, @fleet.loads, van_count, dock)
  }

  for van in 0..van_count {
    // The keys can be inferred, but the proof then takes ten times as long.
    invariant @fleet.docks.keys() == old @fleet.docks.keys() and identical(@forecast, old @forecast)
    invariant every done in 0..van { is_right_turn(old self, @vans, @fleet.loads, done, tick) }
    invariant every later in van..van_count {
      identical(@vans[later], (old @vans)[later]) and @fleet.loads[later] == old @fleet.loads[later]
    }

    invariant every dock, bikes in @fleet.docks {
      bikes == bikes_found(old self, @fleet.loads, van, dock)
    }

    spec before = self
    if @vans[van].drive(tick) is some(dock) {
      @call_at(van, dock, tick)
      if @is_stranded(van) { @send_on(van, tick) }
    }

    // This van's turn was right, and it left the others alone. These only make the proof quicker.
    prove is_right_turn(old self, @vans, @fleet.loads, van, tick)

    // So the earlier turns are still right.
    prove every done in 0..van {
      identical(@vans[done], before.vans[done]) and @fleet.loads[done] == before.fleet.loads[done]
    }
  }
}

fn Scheme.call_at(edit self, van: VanId, dock: Int, tick: Tick) {
  proved require @vans[van].next_stop() == dock and @vans[van].journey.has_arrived()
  spec bikes = old @fleet.docks[dock]
  spec load = old @fleet.loads[van]
  claim @vans[van].last_visit is some(visit)
    and visit.dock == dock
    and visit.tick == tick
    and is_right_stop(visit, bikes, load, @forecast, @vans[van].errand())
    and @fleet.docks[dock] == bikes + visit.left
    and @fleet.loads[van] == load - visit.left

  claim every other: Int {
    other == dock or @fleet.docks.get(other) == (old @fleet).docks.get(other)
  }

  claim every other in 0..van_count {
    other == van or @fleet.loads[other] == (old @fleet).loads[other]
  }

  claim @fleet.docks.keys() == old @fleet.docks.keys()

  changes = @forecast.changes(dock, tick)
  found = @bikes_at(dock)
  @fleet.serve(van, dock, changes, errand: @vans[van].errand())
  level = @fleet.docks[dock]
  (before, after) = (loading.outlook(found, changes), loading.outlook(level, changes))
  @vans[van].finish_stop(Visit { dock, tick, left: level - found, before, after })
}

fn Scheme.is_stranded(self, van: VanId) -> Bool {
  @vans[van].round.is_empty() and @vans[van].hand_in_dock is none and @fleet.loads[van] > 0
}

// A van that couldn't hand in all of its bikes takes the rest to a dock that would have some now,
// if there is one. The dock that has just turned them down may well still be the emptiest.
fn Scheme.send_on(edit self, van: VanId, tick: Tick) {
  proved require @is_stranded(van)
  claim identical(self, Scheme { ..old self, vans: @vans })
  claim every other in 0..van_count { other == van or identical(@vans[other], (old @vans)[other]) }
  claim @vans[van].hand_in_dock is not none and @vans[van].last_visit == old @vans[van].last_visit

  docks = @fleet.docks.keys()
  willing = docks.filter(dock => @would_take_bikes(dock, van, tick))
  @vans[van].head_for_emptiest(if willing.is_empty() { docks } else { willing }, @fleet)
}

fn Scheme.would_take_bikes(self, dock: Int, van: VanId, tick: Tick) -> Bool {
  (bikes, changes) = (@bikes_at(dock), @forecast.changes(dock, tick))
  loading.best_level(bikes, @fleet.loads[van], changes, errand: :hand_in) > bikes
}
