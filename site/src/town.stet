// The whole simulation. It runs the scheme twice, with the same people and the same docks, and
// gives only one of them vans. The difference between the two is the good that the vans do.
import random { Rng }
import ./city/clock { Tick, ticks_per_hour }
import ./city/crowd { chances_at, city_seed, dawn, draw_people, people_at }
import ./city/demand { Wish }
import ./comparison { Comparison, Happenings }
import ./plan { Plan }
import ./rules/fleet { VanId, fewest_docks, most_docks, van_count }
import ./scheme/events { Event, bikes_brought }
import ./scheme/forecast { Forecast }
import ./scheme/scheme { Scheme, first_dock, lacks_a_dock }
import ./scheme/stops { bikes_found, is_right_turn, is_rightly_sent }
import ./starting_plan { first_docks, first_plan }

part town_changes

// The page opens once the morning rush has upset the docks.
const opening_time: Tick = 9 * ticks_per_hour

pub const hours_remembered = 24
pub const event_ticks = 70

// `hours` ends with the hour that's under way, and `events` has those of the last `event_ticks`.
pub type Town {
  pub readonly now: Tick = dawn,
  pub readonly scheme: Scheme,
  pub readonly hours: List<Comparison> = [Comparison {}],
  pub readonly events: List<Event> = [],
  vanless: Scheme,
  rng: Rng,
}
  // The twin has the same docks, and its vans never call at one or carry a bike.
  claim @vanless.fleet.docks.keys() == @scheme.fleet.docks.keys()
  claim @vanless.vans.all(van => van.round.is_empty()) and @vanless.fleet.loads == [0, 0, 0]
  claim every hour in @hours { hour.is_fair() }
  // No bike is ever locked in a van that has no dock to go to.
  claim every van in 0..van_count {
    @scheme.fleet.loads[van] == 0 or @scheme.vans[van].next_stop() is not none
  }
  // A van's last stop is in the past, so it's never taken for a new one.
  claim every van in @scheme.vans {
    if van.last_visit is some(visit) { visit.tick < @now }
  }

// Whether the town will meet the people that `people_at` gives.
pub spec fn Town.has_usual_people(self) -> Bool {
  @now >= dawn and identical(@rng, chances_at(@now))
}

pub fn Town.at_dawn(seed: Int, docks: [Int] = first_docks) -> Town {
  scheme = Scheme(docks)
  Town { scheme, vanless: scheme, rng: random.new(seed) }
}

// The docks are sorted so that a plan always has the same morning. Corners are numbered from the
// north, so it's the hills that get any bikes that are left over.
pub fn Town.run_from_dawn(seed: Int, plan: Plan, until: Tick) -> Town {
  claim result.follows(plan) and result.now == max(until, dawn)
  claim if seed == city_seed { result.has_usual_people() }

  var town = Town.at_dawn(seed, docks: plan.docks.keys().sorted())
  town.adopt(plan)
  town.run_until(until)
  town
}

pub fn Town.at_opening_time(seed: Int, plan: Plan = first_plan) -> Town {
  claim result.follows(plan) and result.now == opening_time

  Town.run_from_dawn(seed, plan, opening_time)
}

fn Town.run_until(edit self, tick: Tick) {
  claim @now == max(tick, old @now)
  claim if old @has_usual_people() { @has_usual_people() }
  claim @scheme.fleet.docks.keys() == old @scheme.fleet.docks.keys()
  claim every van in 0..van_count { @scheme.vans[van].round == old @scheme.vans[van].round }

  while @now < tick { @step() }
}

// Whether the town has just the plan's docks, and its vans have the plan's rounds.
pub spec fn Town.follows(self, plan: Plan) -> Bool {
  (every corner: Int { @scheme.fleet.docks.has(corner) == plan.docks.has(corner) })
    and every van in 0..van_count { @scheme.vans[van].round == plan.rounds[van] }
}

pub fn Town.plan(self) -> Plan {
  claim @follows(result)

  Plan { docks: Set.of(@scheme.fleet.docks.keys()), rounds: @scheme.vans.map(van => van.round) }
}

// The totals of the hours that are remembered.
pub fn Town.last_day(self) -> Comparison {
  claim result.is_fair()
  claim result.with_vans.rode == @hours.sum(hour => hour.with_vans.rode)
  claim result.with_vans.found_empty == @hours.sum(hour => hour.with_vans.found_empty)
  claim result.with_vans.found_no_dock == @hours.sum(hour => hour.with_vans.found_no_dock)
  claim result.with_vans.found_same_dock == @hours.sum(hour => hour.with_vans.found_same_dock)

  var day = Comparison {}
  for hour in @hours {
    day.with_vans.add(hour.with_vans)
    day.without_vans.add(hour.without_vans)
  }

  day
}

pub fn Town.step(edit self) -> ignorable Happenings {
  claim @now == old @now + 1
  claim @scheme.fleet.docks.keys() == old @scheme.fleet.docks.keys()
  claim @scheme.footprints.keeps(old @scheme.footprints)
  claim every van in 0..van_count {
    is_right_turn(old @scheme, @scheme.vans, @scheme.fleet.loads, van, old @now)
  }

  // Both schemes meet the usual people, whatever their docks and rounds.
  claim if old @has_usual_people() {
    @has_usual_people()
      and meets(result.with_vans, people_at(old @now), old @scheme.forecast)
      and meets(result.without_vans, people_at(old @now), old @vanless.forecast)
  }

  // No bike comes to a dock or leaves it but by a van's stop or an event.
  claim every dock, bikes in @scheme.fleet.docks {
    bikes
      == bikes_found(old @scheme, @scheme.fleet.loads, van_count, dock)
        + bikes_brought(result.with_vans, dock)
  }

  (wishes, rng) = draw_people(@rng, @now)
  @rng = rng
  happenings = Happenings {
    with_vans: play_tick(edit @scheme, wishes, @now),
    without_vans: play_tick(edit @vanless, wishes, @now),
  }

  @hours[@hours.size - 1].count(happenings)

  @now += 1
  @events.extend(happenings.with_vans)
  @events.retain(event => @now - event.tick < event_ticks)
  if @now % ticks_per_hour == 0 { @hours.push(Comparison {}) }
  if @hours.size > hours_remembered { _ = @hours.remove(0) }
  happenings
}

fn play_tick(edit scheme: Scheme, wishes: [Wish], now: Tick) -> List<Event> {
  claim scheme.fleet.docks.keys() == old scheme.fleet.docks.keys()
  claim meets(result, wishes, old scheme.forecast)
  claim scheme.footprints.keeps(old scheme.footprints)
  claim every van in 0..van_count {
    is_right_turn(old scheme, scheme.vans, scheme.fleet.loads, van, now)
  }

  claim if (old scheme).vans.all(van => van.next_stop() is none) {
    scheme.vans.all(van => van.round.is_empty()) and scheme.fleet.loads == old scheme.fleet.loads
  }

  claim every dock, bikes in scheme.fleet.docks {
    bikes
      == bikes_found(old scheme, scheme.fleet.loads, van_count, dock) + bikes_brought(result, dock)
  }

  var events = scheme.step(now)
  for done, wish in wishes {
    invariant meets(events, wishes[..done], old scheme.forecast)
    invariant every dock, bikes in scheme.fleet.docks {
      bikes
        == bikes_found(old scheme, scheme.fleet.loads, van_count, dock)
          + bikes_brought(events, dock)
    }

    events.push(scheme.set_out(wish, now))
  }

  events
}

// Whether each of these people is counted once, and under the docks that their trip really has.
spec fn meets(events: [Event], wishes: [Wish], forecast: Forecast) -> Bool {
  hired = events.count(event => event.outcome == :hired)
  found_empty = events.count(event => event.outcome == :found_empty)
  found_no_dock = events.count(event => event.outcome == :found_no_dock)
  found_same_dock = events.count(event => event.outcome == :found_same_dock)
  hired + found_empty + found_no_dock + found_same_dock == wishes.size
    and found_no_dock + found_same_dock == wishes.count(wish => first_dock(wish, forecast) is none)
    and found_no_dock == wishes.count(wish => lacks_a_dock(wish, forecast))
}
