fn fleet_of(docks: Size) -> Fleet {
  Fleet.shared_between(List.filled_by(docks, corner => corner)) else panic("the bikes don't fit")
}

expect Fleet.shared_between([]) is none
expect Fleet.shared_between([1, 2, 3]) is none
expect Fleet.shared_between([7; 18]) is none
expect Fleet.shared_between(List.filled_by(27, corner => corner)) is none

test "any number of docks that the city may have share all the bikes, as evenly as they go" {
  levels = fleet_of(each(9..=24)).docks.values()
  expect levels.sum() == 216 and levels.all(bikes => levels.all(others => bikes <= others + 1))
}

test "an empty dock has no bike to hire, and a full one has no slot" {
  var fleet = fleet_of(18)
  for _ in 0..12 { expect fleet.hire(0) }
  expect not fleet.hire(0)
  expect fleet.hire(2)
  for _ in 0..12 { expect fleet.park(1) }
  expect not fleet.park(1)
  expect fleet.docks.get(0) == 0 and fleet.docks.get(1) == 24 and fleet.ridden == 1
}

test "a van carries bikes from a dock that will flood to one that will drain" {
  var fleet = fleet_of(18)
  fleet.serve(1, 0, [20])
  expect fleet.docks.get(0) == 4 and fleet.loads == [0, 8, 0]
  fleet.serve(1, 5, [-30])
  expect fleet.docks.get(5) == 20 and fleet.loads == [0, 0, 0]
}

test "a dock can't close if that would leave too few slots for the fleet" {
  var fleet = fleet_of(9)
  expect fleet.close_dock(0) fails Refusal.too_few_docks
  fleet.open_dock(50)
  expect fleet.close_dock(0) == 24
  expect fleet.ridden == 24
  expect fleet.close_dock(0) fails Refusal.no_dock
}

test "a corner takes one dock, and the city has only so many" {
  var fleet = fleet_of(24)
  expect fleet.open_dock(3) fails Refusal.already_there
  expect fleet.open_dock(50) fails Refusal.too_many_docks
}
