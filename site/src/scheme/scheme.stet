// A bike-share scheme at work: its docks, riders and vans, and the people whom it lets down.
import ../city/clock { Tick }
import ../city/demand { Wish }
import ../city/journey { Journey }
import ../city/streets
import ../plan { Plan }
import ../rules/fleet { Fleet, VanId, fleet_size, most_docks, order_without, van_count }
import ../rules/loading
import ./events { Event, Outcome, bikes_brought }
import ./footprints { Footprints }
import ./forecast { Forecast }
import ./riders { Rider, is_nearest_with_room }
import ./stops { bikes_found, is_right_stop, is_right_turn, is_rightly_sent }
import ./vans { Van, Visit, stop_after }
import ./walkers { Walker }

part changes, driving, trips

pub type Scheme {
  pub readonly fleet: Fleet,
  pub readonly forecast: Forecast,
  pub readonly vans: List<Van>,
  pub readonly riders: List<Rider> = [],
  pub readonly walkers: List<Walker> = [],
  pub readonly footprints: Footprints = Footprints(),
} where vans.size == van_count
  // This counts the riders who are really on the streets, and not just the fleet's record of them.
  claim @fleet.docks.values().sum() + @riders.size + @fleet.loads.sum() == fleet_size
  // The forecast is never out of date.
  claim identical(@forecast, Forecast(@fleet.docks.keys()))
  // A van never calls where there's no dock.
  claim every van in @vans {
    every stop in van.round { @fleet.docks.has(stop) }
  }
  // Nor does it go to hand in where there's none, or with nothing to hand in.
  claim every van in 0..van_count {
    if @vans[van].hand_in_dock is some(dock) { @fleet.docks.has(dock) and @fleet.loads[van] > 0 }
  }

pub fn Scheme.new(docks: [Int]) -> Scheme {
  fleet = Fleet.shared_between(docks) else panic("the city can't have these docks")
  on_the_quay =
    List.filled_by(van_count, van => Van(streets.corner_id(8 + 2 * van, streets.rows - 1)))
  Scheme { fleet, forecast: Forecast(fleet.docks.keys()), vans: on_the_quay }
}

// Moves everyone on by one tick.
pub fn Scheme.step(edit self, tick: Tick) -> List<Event> {
  claim every van in 0..van_count { is_right_turn(old self, @vans, @fleet.loads, van, tick) }
  claim @footprints.keeps(old @footprints)
  claim @fleet.docks.keys() == old @fleet.docks.keys()
  claim every event in result { event.outcome is :parked | :found_full | :staff_found_full }
  claim every dock, bikes in @fleet.docks {
    bikes == bikes_found(old self, @fleet.loads, van_count, dock) + bikes_brought(result, dock)
  }

  @drive_vans(tick)
  for edit walker in @walkers { walker.walk(edit @footprints, tick) }
  @walkers.retain(walker => not walker.journey.has_arrived())

  var events = List<Event>()
  for index in reverse 0..@riders.size {
    invariant every dock, bikes in @fleet.docks {
      bikes == bikes_found(old self, @fleet.loads, van_count, dock) + bikes_brought(events, dock)
    }

    @riders[index].pedal()
    if @riders[index].has_arrived() and @arrive(index, tick) is some(event) { events.push(event) }
  }

  events
}

pub fn Scheme.bikes_at(self, dock: Int) -> loading.DockLevel {
  @fleet.docks.get(dock) else panic("there's no dock on this corner")
}
