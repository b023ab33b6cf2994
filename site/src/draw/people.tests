import ../city/naming { corner }

test "a traveler faces the way that they're going, and points up a hill that they climb" {
  (west_and_low, east_and_high) = (corner("Belvedere & 11th"), corner("Belvedere & 12th"))
  climbing = Pose.of(Journey(west_and_low, east_and_high))
  expect climbing.facing == 1 and climbing.tilt > 0.2
  coasting = Pose.of(Journey(east_and_high, west_and_low))
  expect coasting.facing == -1 and coasting.tilt < -0.2
}
