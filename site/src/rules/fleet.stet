// Where every bike is. Other modules can only move bikes through these methods, so the rules here
// hold whatever the riders, the vans and the user do.
import ./loading { DockLevel, Errand, VanLoad, dock_capacity, is_best }

pub const fleet_size = 216
pub const van_count = 3
pub const fewest_docks = 9
pub const most_docks = 24

pub type VanId = Int where 0 <= it < van_count
pub type Refusal = already_there | no_dock | too_many_docks | too_few_docks

// A dock is known by the number of the street corner that it stands on.
pub type Fleet {
  pub readonly docks: Map<Int, DockLevel>,
  pub readonly loads: List<VanLoad>,
  pub readonly ridden: Int,
} where loads.size == van_count
  // Bikes docked, ridden and in vans always equal the fleet.
  claim @docks.values().sum() + @ridden + @loads.sum() == fleet_size
  claim @ridden >= 0
  // The docks have a slot for every bike, so a rider can always park somewhere.
  claim @docks.size * dock_capacity >= fleet_size
  claim fewest_docks <= @docks.size <= most_docks

// Shares the bikes between docks on these corners, and the first ones get any that are left over.
// It's none unless the city may have those docks.
pub fn Fleet.shared_between(corners: [Int]) -> Fleet? {
  claim (result is not none)
    == (fewest_docks <= corners.size <= most_docks and corners.all_distinct(corner => corner))
  claim if result is some(fleet) {
    fleet.ridden == 0 and fleet.loads == [0, 0, 0] and fleet.docks.keys() == corners
  }

  // No dock has two bikes more than another.
  claim if result is some(fleet) {
    every _, bikes in fleet.docks {
      every _, others in fleet.docks { bikes <= others + 1 }
    }
  }

  if corners.size < fewest_docks or corners.size > most_docks { return none }
  (share, left_over) = (fleet_size / corners.size, fleet_size % corners.size)
  var docks = Map<Int, DockLevel>()
  for place, corner in corners {
    invariant docks.keys() == corners[..place]
    invariant docks.values().sum() == place * share + min(place, left_over)
    invariant every _, bikes in docks { share <= bikes <= share + 1 }

    if docks.has(corner) { return none }
    docks[corner] = if place < left_over { share + 1 } else { share }
  }

  Fleet { docks, loads: List.filled(van_count, 0), ridden: 0 }
}

pub fn Fleet.has_bike(self, dock: Int) -> Bool { @docks.get(dock) is some(bikes) and bikes > 0 }

pub fn Fleet.has_room(self, dock: Int) -> Bool {
  @docks.get(dock) is some(bikes) and bikes < dock_capacity
}

// Gives a rider a bike from a dock, unless it's empty.
pub fn Fleet.hire(edit self, dock: Int) -> Bool {
  claim never panics
  claim result == old @has_bike(dock)
  claim if result { @ridden == old @ridden + 1 } else { identical(self, old self) }
  claim every other: Int {
    other == dock or @docks.get(other) == (old @docks).get(other)
  }

  claim @loads == old @loads

  bikes = @docks.get(dock) else return false
  if bikes == 0 { return false }
  @docks[dock] = bikes - 1
  @ridden += 1
  true
}

// Takes a rider's bike into a dock, unless it's full.
pub fn Fleet.park(edit self, dock: Int) -> Bool {
  proved require @ridden > 0
  claim never panics
  claim result == old @has_room(dock)
  claim if result { @ridden == old @ridden - 1 } else { identical(self, old self) }
  claim every other: Int {
    other == dock or @docks.get(other) == (old @docks).get(other)
  }

  claim @loads == old @loads

  bikes = @docks.get(dock) else return false
  if bikes == dock_capacity { return false }
  @docks[dock] = bikes + 1
  @ridden -= 1
  true
}

// A van picks up or leaves the number of bikes that minimizes the dock's forecast shortages and
// overflows, within what it can carry.
pub fn Fleet.serve(edit self, van: VanId, dock: Int, changes: [Int], errand: Errand = :round) {
  claim never panics except [loading.outlook, loading.Outlook.trouble]
  claim if (old @docks).get(dock) is some(found) {
    @docks.get(dock) is some(left) and is_best(left, found, old @loads[van], changes, errand)
  } else {
    identical(self, old self)
  }

  claim every other: Int {
    other == dock or @docks.get(other) == (old @docks).get(other)
  }

  claim every other in 0..van_count { other == van or @loads[other] == (old @loads)[other] }
  claim @ridden == old @ridden

  bikes = @docks.get(dock) else return
  level = loading.best_level(bikes, @loads[van], changes, errand: errand)
  @loads[van] += bikes - level
  @docks[dock] = level
}

// A new dock is empty, until a rider or a van brings it a bike.
pub fn Fleet.open_dock(edit self, corner: Int) {
  claim succeeds == (not (old @docks).has(corner) and old @docks.size < most_docks)
  claim if fails { identical(self, old self) } else { @docks.get(corner) == 0 }
  claim every other: Int {
    other == corner or @docks.get(other) == (old @docks).get(other)
  }

  claim @ridden == old @ridden and @loads == old @loads

  if @docks.has(corner) { fail Refusal.already_there }
  if @docks.size >= most_docks { fail Refusal.too_many_docks }
  @docks[corner] = 0
}

// The last dock takes the place of one that closes. The order settles ties between docks.
pub spec fn order_without(dock: Int, docks: [Int]) -> [Int] {
  place = docks.find(dock) else return docks
  docks.with_item_at(place, docks[docks.size - 1])[..docks.size - 1]
}

// The dock's bikes are ridden away, and this returns how many there were.
pub fn Fleet.close_dock(edit self, dock: Int) -> DockLevel {
  claim succeeds == ((old @docks).has(dock) and old @docks.size > fewest_docks)
  claim if fails { identical(self, old self) }
  claim if succeeds { not @docks.has(dock) and @ridden == old @ridden + result }
  claim if succeeds { (old @docks).get(dock) == result }
  claim if succeeds { @docks.keys() == order_without(dock, old @docks.keys()) }
  claim every other: Int {
    other == dock or @docks.get(other) == (old @docks).get(other)
  }

  claim @loads == old @loads

  bikes = @docks.get(dock) else fail Refusal.no_dock
  if @docks.size <= fewest_docks { fail Refusal.too_few_docks }
  _ = @docks.swap_remove(dock)
  @ridden += bikes
  bikes
}

// Nobody is left with a bike that there's nowhere to put.
pub proof fn a_rider_can_always_park(fleet: Fleet) {
  claim if fleet.ridden > 0 {
    any bikes in fleet.docks.values() { bikes < dock_capacity }
  }
}
