// How people set out, and what a rider does on reaching a dock.
part of scheme

// The dock where someone would get a bike. It's none unless their trip is between two docks.
pub spec fn first_dock(wish: Wish, forecast: Forecast) -> Int? {
  start = try forecast.dock_for(wish.from)
  end = try forecast.dock_for(wish.to)
  if end == start { none } else { start }
}

pub spec fn lacks_a_dock(wish: Wish, forecast: Forecast) -> Bool {
  forecast.dock_for(wish.from) is none or forecast.dock_for(wish.to) is none
}

// Someone sets out, on a bike if they can get one and on foot if they can't.
pub fn Scheme.set_out(edit self, wish: Wish, tick: Tick) -> Event {
  // They ride just when docks serve their trip and the first has a bike. Otherwise they walk.
  claim result.outcome == match first_dock(wish, @forecast) {
    none => if lacks_a_dock(wish, @forecast) { Outcome.found_no_dock } else { :found_same_dock }
    some(dock) => if (old @fleet).docks.get(dock) is some(bikes) and bikes > 0 {
      :hired
    } else {
      :found_empty
    }
  }

  // If they have no dock in reach, the event is at a corner that has none.
  claim if result.outcome == :found_no_dock { @forecast.dock_for(result.corner) is none }

  claim if result.outcome == :hired {
    @riders.last()?.journey.destination() == @forecast.dock_for(wish.to)
      and @riders.last()?.is_staff == false
      and @riders.size == old @riders.size + 1
      and @walkers.size == old @walkers.size
  } else {
    @walkers.last()?.journey.destination() == wish.to
      and @walkers.size == old @walkers.size + 1
      and identical(@fleet, old @fleet)
  }

  // The event is at their first dock, and that's where the bike comes from and the ride begins.
  claim if first_dock(wish, @forecast) is some(dock) { result.corner == dock }
  claim if result.outcome == :hired {
    @riders.last()?.journey.street().0 == result.corner
      and @fleet.docks[result.corner] == old @fleet.docks[result.corner] - 1
  }

  claim every other: Int {
    other == result.corner or @fleet.docks.get(other) == (old @fleet).docks.get(other)
  }

  claim @fleet.docks.keys() == old @fleet.docks.keys()

  (outcome, corner) = @offer_bike(wish)
  if outcome != :hired {
    start = if outcome == :found_empty { corner } else { wish.from }
    @walkers.push(Walker { journey: Journey(start, wish.to), look: wish.look })
  }

  Event { outcome, corner, tick }
}

// Returns what happened, and on which corner.
fn Scheme.offer_bike(edit self, wish: Wish) -> (Outcome, Int) {
  start = @forecast.dock_for(wish.from) else return (:found_no_dock, wish.from)
  end = @forecast.dock_for(wish.to) else return (:found_no_dock, wish.to)
  if end == start { return (:found_same_dock, wish.to) }
  if not @fleet.hire(start) { return (:found_empty, start) }
  @riders.push(Rider(start, end, wish.look))
  (:hired, start)
}

// A rider parks if there's room, and otherwise rides on.
fn Scheme.arrive(edit self, rider: Int, tick: Tick) -> Event? {
  spec here = old @riders[rider].journey.destination()
  claim if old @fleet.has_room(here) {
    result == Event { outcome: :parked, corner: here, tick }
      and @fleet.docks[here] == old @fleet.docks[here] + 1
      and identical(@riders, (old @riders)[..rider] + (old @riders)[rider + 1..])
  } else {
    identical(@fleet, old @fleet)
      and is_nearest_with_room(@riders[rider].journey.destination(), here, @fleet)
  }

  spec is_full = old @fleet.docks.get(here) == loading.dock_capacity
  claim (result?.outcome == :found_full) == (is_full and not old @riders[rider].is_staff)
  claim (result?.outcome == :staff_found_full) == (is_full and old @riders[rider].is_staff)
  claim @fleet.docks.keys() == old @fleet.docks.keys()

  corner = @riders[rider].journey.destination()
  if @fleet.park(corner) {
    _ = @riders.remove(rider)
    return Event { outcome: :parked, corner, tick }
  }

  @riders[rider].ride_on(@fleet)
  outcome = if @riders[rider].is_staff { Outcome.staff_found_full } else { :found_full }
  if @fleet.docks.has(corner) { Event { outcome, corner, tick } } else { none }
}
