import ../city/streets { corner_id }

test "a traveler faces the way that they're going, and points up a hill that they climb" {
  (west_and_low, east_and_high) = (corner_id(10, 2), corner_id(11, 2))
  climbing = Pose.of(Journey(west_and_low, east_and_high))
  expect climbing.facing == 1 and climbing.tilt > 0.2
  coasting = Pose.of(Journey(east_and_high, west_and_low))
  expect coasting.facing == -1 and coasting.tilt < -0.2
}
