// A bike-share scheme at work: its docks, riders and vans, and the people whom it lets down.
import ../city/clock { Tick }
import ../city/demand { Wish }
import ../city/journey { Journey }
import ../city/streets
import ../plan { Plan }
import ../rules/fleet { Fleet, VanId, fleet_size, most_docks, order_without, van_count }
import ../rules/loading
import ./footprints { Footprints }
import ./forecast { Forecast }
import ./riders { Rider, is_nearest_with_room }
import ./stops { bikes_found, is_right_stop, is_right_turn, is_rightly_sent }
import ./vans { Van, Visit, stop_after }

const walking_speed: F32 = 0.06

pub data Walker { journey: Journey, look: F32 }

// Someone whose nearest dock is the same at both ends of their trip has nowhere to ride to.
pub type Outcome =
  | hired
  | parked
  | found_empty
  | found_full
  | found_no_dock
  | found_same_dock
  | staff_found_full

// Something that has just happened to a person on a corner.
pub data Event { outcome: Outcome, corner: Int, tick: Tick }

// The bikes that these people brought to a dock, less those that they rode away.
pub spec fn bikes_brought(events: [Event], dock: Int) -> Int {
  events.count(event => event.outcome == :parked and event.corner == dock)
    - events.count(event => event.outcome == :hired and event.corner == dock)
}

pub type Scheme {
  pub readonly fleet: Fleet,
  pub readonly forecast: Forecast,
  pub readonly vans: List<Van>,
  pub readonly riders: List<Rider> = [],
  pub readonly walkers: List<Walker> = [],
  pub readonly footprints: Footprints = Footprints(),
} where vans.size == van_count
  // This counts the riders who are really on the streets, and not just the fleet's record of them.
  claim @fleet.docks.values().sum() + @riders.size + @fleet.loads.sum() == fleet_size
  // The forecast is never out of date.
  claim identical(@forecast, Forecast(@fleet.docks.keys()))
  // A van never calls where there's no dock.
  claim every van in @vans {
    every stop in van.round { @fleet.docks.has(stop) }
  }
  // Nor does it go to hand in where there's none, or with nothing to hand in.
  claim every van in 0..van_count {
    if @vans[van].hand_in_dock is some(dock) { @fleet.docks.has(dock) and @fleet.loads[van] > 0 }
  }

pub fn Scheme.new(docks: [Int]) -> Scheme {
  fleet = Fleet.shared_between(docks) else panic("the city can't have these docks")
  on_the_quay =
    List.filled_by(van_count, van => Van(streets.corner_id(8 + 2 * van, streets.rows - 1)))
  Scheme { fleet, forecast: Forecast(fleet.docks.keys()), vans: on_the_quay }
}

pub fn Scheme.open_dock(edit self, corner: Int) {
  claim if succeeds { @fleet.docks.keys() == old @fleet.docks.keys() + [corner] }
  claim if fails { identical(self, old self) } else { @fleet.docks.get(corner) == 0 }
  claim every other: Int {
    other == corner or @fleet.docks.get(other) == (old @fleet).docks.get(other)
  }

  @fleet.open_dock(corner)
  @forecast = Forecast(@fleet.docks.keys())
}

// The scheme's staff ride the dock's bikes to others, and the vans stop calling there.
pub fn Scheme.close_dock(edit self, dock: Int) {
  claim if fails { identical(self, old self) } else { not @fleet.docks.has(dock) }
  claim every other: Int {
    other == dock or @fleet.docks.get(other) == (old @fleet).docks.get(other)
  }

  claim if succeeds {
    @fleet.docks.keys() == order_without(dock, old @fleet.docks.keys())
  }

  claim if succeeds {
    every id, van in @vans {
      was = (old @vans)[id]
      van.round == was.round.filter(stop => stop != dock)
        and van.last_visit == was.last_visit
        and is_rightly_sent(was, self, id)
    }
  }

  // A van with a stop left skips the dock if it was bound there, and otherwise keeps on.
  claim if succeeds {
    every id, van in @vans {
      was = (old @vans)[id]
      van.round.is_empty()
        or van.next_stop()
          == if was.next_stop() == dock { stop_after(dock, was.round) } else { was.next_stop() }
    }
  }

  // The staff set out from the dock that has closed.
  claim every rider in @riders[old @riders.size..] {
    rider.is_staff and rider.journey.street().0 == dock
  }

  clear_out(dock, edit @fleet, edit @riders)
  @forecast = Forecast(@fleet.docks.keys())
  for id, edit van in @vans {
    van.send(van.round.filter(stop => stop != dock), @fleet.loads[id], @fleet, [dock])
  }
}

fn clear_out(dock: Int, edit fleet: Fleet, edit riders: List<Rider>) {
  bikes = fleet.close_dock(dock)
  riders.append(List.filled_by(bikes, place => Rider.of_staff(dock, place)))
}

// Corners that have no dock are left out of the round, and so is any second call at a dock.
pub fn Scheme.set_round(edit self, van: VanId, stops: [Int]) {
  claim if stops.all_distinct(stop => stop) {
    @vans[van].round == stops.filter(stop => @fleet.docks.has(stop))
  }

  claim is_rightly_sent((old @vans)[van], self, van)
  claim every other in 0..van_count { other == van or identical(@vans[other], (old @vans)[other]) }
  claim identical(self, Scheme { ..old self, vans: @vans })

  var round = List<Int>()
  for stop in stops {
    if @fleet.docks.has(stop) and not round.has(stop) { round.push(stop) }
  }

  @vans[van].send(round, @fleet.loads[van], @fleet, [])
}

// Takes up a whole plan as one change, so the vans are sent only once all of its docks are there.
pub fn Scheme.adopt(edit self, plan: Plan) {
  claim every corner: Int { @fleet.docks.has(corner) == plan.docks.has(corner) }
  claim @fleet.docks.keys() == order_under(plan, old @fleet.docks.keys())
  claim every dock, bikes in @fleet.docks { bikes == ((old @fleet.docks).get(dock) else 0) }
  claim @fleet.loads == old @fleet.loads and identical(@footprints, old @footprints)
  claim every id, van in @vans {
    was = (old @vans)[id]
    van.round == plan.rounds[id]
      and van.last_visit == was.last_visit
      and is_rightly_sent(was, self, id)
  }

  docks_before = @fleet.docks.keys()
  closed = adopt_docks(plan, edit @fleet, edit @riders) catch _ {
    panic("a plan has a number of docks that the city may have")
  }

  // A forecast is slow to work out, and many changes are only to a round.
  if @fleet.docks.keys() != docks_before { @forecast = Forecast(@fleet.docks.keys()) }
  for id, edit van in @vans { van.send(plan.rounds[id], @fleet.loads[id], @fleet, closed) }
}

// Docks are opened first, unless there's no room, so there are never too few or too many. Returns
// those that were closed.
fn adopt_docks(plan: Plan, edit fleet: Fleet, edit riders: List<Rider>) -> List<Int> {
  claim if succeeds {
    (every corner: Int { fleet.docks.has(corner) == plan.docks.has(corner) })
      and fleet.docks.keys() == order_under(plan, old fleet.docks.keys())
  }

  claim every dock, bikes in fleet.docks { bikes == ((old fleet.docks).get(dock) else 0) }
  claim fleet.loads == old fleet.loads
    and fleet.ridden - riders.size == old fleet.ridden - old riders.size

  var closed = List<Int>()
  loop {
    invariant order_under(plan, fleet.docks.keys()) == order_under(plan, old fleet.docks.keys())
    invariant every dock, bikes in fleet.docks { bikes == ((old fleet.docks).get(dock) else 0) }
    invariant every dock, _ in old fleet.docks { fleet.docks.has(dock) or not plan.docks.has(dock) }

    docks = fleet.docks.keys()
    missing = plan.docks.keys().first_where(dock => not docks.has(dock))
    spare = docks.first_where(dock => not plan.docks.has(dock))
    if spare is some(dock) and (missing is none or docks.size == most_docks) {
      prove order_under(plan, docks) == order_under(plan, order_without(dock, docks))
      clear_out(dock, edit fleet, edit riders)
      closed.push(dock)
    } else {
      corner = missing else return closed
      prove order_under(plan, docks) == order_under(plan, docks + [corner])
      fleet.open_dock(corner)
    }
  }
}

// The order that the docks end up in depends on nothing but their order before and the plan. That's
// how the twin city is known to keep the same order, and so to settle ties in the same way.
pub spec fn order_under(plan: Plan, docks: [Int]) -> [Int] {
  decreases plan.docks.keys().count(dock => not docks.has(dock))
    + docks.count(dock => not plan.docks.has(dock))

  missing = plan.docks.keys().first_where(dock => not docks.has(dock))
  spare = docks.first_where(dock => not plan.docks.has(dock))
  if spare is some(dock) and (missing is none or docks.size == most_docks) {
    return order_under(plan, order_without(dock, docks))
  }

  if missing is some(corner) { order_under(plan, docks + [corner]) } else { docks }
}

fn Scheme.is_stranded(self, van: VanId) -> Bool {
  @vans[van].round.is_empty() and @vans[van].hand_in_dock is none and @fleet.loads[van] > 0
}

// The dock where someone would get a bike. It's none unless their trip is between two docks.
pub spec fn first_dock(wish: Wish, forecast: Forecast) -> Int? {
  start = try forecast.dock_for(wish.from)
  end = try forecast.dock_for(wish.to)
  if end == start { none } else { start }
}

pub spec fn lacks_a_dock(wish: Wish, forecast: Forecast) -> Bool {
  forecast.dock_for(wish.from) is none or forecast.dock_for(wish.to) is none
}

// Someone sets out, on a bike if they can get one and on foot if they can't.
pub fn Scheme.set_out(edit self, wish: Wish, tick: Tick) -> Event {
  // They ride just when docks serve their trip and the first has a bike. Otherwise they walk.
  claim result.outcome == match first_dock(wish, @forecast) {
    none => if lacks_a_dock(wish, @forecast) { Outcome.found_no_dock } else { :found_same_dock }
    some(dock) => if (old @fleet).docks.get(dock) is some(bikes) and bikes > 0 {
      :hired
    } else {
      :found_empty
    }
  }

  // People are said to have no dock in reach just when that's so, and the event says where.
  claim (result.outcome == :found_no_dock) == lacks_a_dock(wish, @forecast)
  claim if result.outcome == :found_no_dock { @forecast.dock_for(result.corner) is none }

  claim if result.outcome == :hired {
    @riders.last()?.journey.destination() == @forecast.dock_for(wish.to)
      and @riders.last()?.is_staff == false
      and @riders.size == old @riders.size + 1
      and @walkers.size == old @walkers.size
  } else {
    @walkers.last()?.journey.destination() == wish.to
      and @walkers.size == old @walkers.size + 1
      and identical(@fleet, old @fleet)
  }

  // The event is at their first dock, and that's where the bike comes from and the ride begins.
  claim if first_dock(wish, @forecast) is some(dock) { result.corner == dock }
  claim if result.outcome == :hired {
    @riders.last()?.journey.street().0 == result.corner
      and @fleet.docks[result.corner] == old @fleet.docks[result.corner] - 1
  }

  claim every other: Int {
    other == result.corner or @fleet.docks.get(other) == (old @fleet).docks.get(other)
  }

  claim @fleet.docks.keys() == old @fleet.docks.keys()

  (outcome, corner) = @offer_bike(wish)
  if outcome != :hired {
    start = if outcome == :found_empty { corner } else { wish.from }
    @walkers.push(Walker { journey: Journey(start, wish.to), look: wish.look })
  }

  Event { outcome, corner, tick }
}

// Returns what happened, and on which corner.
fn Scheme.offer_bike(edit self, wish: Wish) -> (Outcome, Int) {
  start = @forecast.dock_for(wish.from) else return (:found_no_dock, wish.from)
  end = @forecast.dock_for(wish.to) else return (:found_no_dock, wish.to)
  if end == start { return (:found_same_dock, wish.to) }
  if not @fleet.hire(start) { return (:found_empty, start) }
  @riders.push(Rider(start, end, wish.look))
  (:hired, start)
}

// Moves everyone on by one tick.
pub fn Scheme.step(edit self, tick: Tick) -> List<Event> {
  claim every van in 0..van_count { is_right_turn(old self, @vans, @fleet.loads, van, tick) }
  claim @footprints.keeps(old @footprints)
  claim @fleet.docks.keys() == old @fleet.docks.keys()
  claim every event in result { event.outcome is :parked | :found_full | :staff_found_full }
  claim every dock, bikes in @fleet.docks {
    bikes == bikes_found(old self, @fleet.loads, van_count, dock) + bikes_brought(result, dock)
  }

  @drive_vans(tick)
  for edit walker in @walkers { @footprints.walk(edit walker.journey, walking_speed, tick) }
  @walkers.retain(walker => not walker.journey.has_arrived())

  var events = List<Event>()
  for index in reverse 0..@riders.size {
    invariant every dock, bikes in @fleet.docks {
      bikes == bikes_found(old self, @fleet.loads, van_count, dock) + bikes_brought(events, dock)
    }

    @riders[index].pedal()
    if @riders[index].has_arrived() and @arrive(index, tick) is some(event) { events.push(event) }
  }

  events
}

fn Scheme.drive_vans(edit self, tick: Tick) {
  claim @fleet.docks.keys() == old @fleet.docks.keys()
  claim every van in 0..van_count { is_right_turn(old self, @vans, @fleet.loads, van, tick) }
  claim every dock, bikes in @fleet.docks {
    bikes == bikes_found(old self, @fleet.loads, van_count, dock)
  }

  for van in 0..van_count {
    // The keys can be inferred, but the proof then takes ten times as long.
    invariant @fleet.docks.keys() == old @fleet.docks.keys() and identical(@forecast, old @forecast)
    invariant every done in 0..van { is_right_turn(old self, @vans, @fleet.loads, done, tick) }
    invariant every later in van..van_count {
      identical(@vans[later], (old @vans)[later]) and @fleet.loads[later] == old @fleet.loads[later]
    }

    invariant every dock, bikes in @fleet.docks {
      bikes == bikes_found(old self, @fleet.loads, van, dock)
    }

    spec before = self
    if @vans[van].drive(tick) is some(dock) {
      @call_at(van, dock, tick)
      if @is_stranded(van) { @send_on(van, tick) }
    }

    // This van's turn was right, and it left the others alone. These only make the proof quicker.
    prove is_right_turn(old self, @vans, @fleet.loads, van, tick)

    // So the earlier turns are still right.
    prove every done in 0..van {
      identical(@vans[done], before.vans[done]) and @fleet.loads[done] == before.fleet.loads[done]
    }
  }
}

// A van that couldn't hand in all of its bikes takes the rest to a dock that would have some now,
// if there is one. The dock that has just turned them down may well still be the emptiest.
fn Scheme.send_on(edit self, van: VanId, tick: Tick) {
  proved require @is_stranded(van)
  claim identical(self, Scheme { ..old self, vans: @vans })
  claim every other in 0..van_count { other == van or identical(@vans[other], (old @vans)[other]) }
  claim @vans[van].hand_in_dock is not none and @vans[van].last_visit == old @vans[van].last_visit

  docks = @fleet.docks.keys()
  willing = docks.filter(dock => @would_take_bikes(dock, van, tick))
  @vans[van].head_for_emptiest(if willing.is_empty() { docks } else { willing }, @fleet)
}

fn Scheme.would_take_bikes(self, dock: Int, van: VanId, tick: Tick) -> Bool {
  (bikes, changes) = (@bikes_at(dock), @forecast.changes(dock, tick))
  loading.best_level(bikes, @fleet.loads[van], changes, errand: :hand_in) > bikes
}

// A rider parks if there's room, and otherwise rides on.
fn Scheme.arrive(edit self, rider: Int, tick: Tick) -> Event? {
  spec here = old @riders[rider].journey.destination()
  claim if old @fleet.has_room(here) {
    result == Event { outcome: :parked, corner: here, tick }
      and @fleet.docks[here] == old @fleet.docks[here] + 1
      and identical(@riders, (old @riders)[..rider] + (old @riders)[rider + 1..])
  } else {
    identical(@fleet, old @fleet)
      and is_nearest_with_room(@riders[rider].journey.destination(), here, @fleet)
  }

  spec is_full = old @fleet.docks.get(here) == loading.dock_capacity
  claim (result?.outcome == :found_full) == (is_full and not old @riders[rider].is_staff)
  claim (result?.outcome == :staff_found_full) == (is_full and old @riders[rider].is_staff)
  claim @fleet.docks.keys() == old @fleet.docks.keys()

  corner = @riders[rider].journey.destination()
  if @fleet.park(corner) {
    _ = @riders.remove(rider)
    return Event { outcome: :parked, corner, tick }
  }

  @riders[rider].ride_on(@fleet)
  outcome = if @riders[rider].is_staff { Outcome.staff_found_full } else { :found_full }
  if @fleet.docks.has(corner) { Event { outcome, corner, tick } } else { none }
}

fn Scheme.call_at(edit self, van: VanId, dock: Int, tick: Tick) {
  proved require @vans[van].next_stop() == dock and @vans[van].journey.has_arrived()
  spec bikes = old @fleet.docks[dock]
  spec load = old @fleet.loads[van]
  claim @vans[van].last_visit is some(visit)
    and visit.dock == dock
    and visit.tick == tick
    and is_right_stop(visit, bikes, load, @forecast, @vans[van].errand())
    and @fleet.docks[dock] == bikes + visit.left
    and @fleet.loads[van] == load - visit.left

  claim every other: Int {
    other == dock or @fleet.docks.get(other) == (old @fleet).docks.get(other)
  }

  claim every other in 0..van_count {
    other == van or @fleet.loads[other] == (old @fleet).loads[other]
  }

  claim @fleet.docks.keys() == old @fleet.docks.keys()

  changes = @forecast.changes(dock, tick)
  found = @bikes_at(dock)
  @fleet.serve(van, dock, changes, errand: @vans[van].errand())
  level = @fleet.docks[dock]
  (before, after) = (loading.outlook(found, changes), loading.outlook(level, changes))
  @vans[van].finish_stop(Visit { dock, tick, left: level - found, before, after })
}

pub fn Scheme.bikes_at(self, dock: Int) -> loading.DockLevel {
  @fleet.docks.get(dock) else panic("there's no dock on this corner")
}
