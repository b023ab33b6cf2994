// The plan that a new visitor gets, and that Start over brings back.
import ./city/streets { corner_id }
import ./plan { Plan }

// From the hills down to the water.
pub const first_docks: List<Int> = [
  corner_id(2, 2), corner_id(4, 1), corner_id(7, 1), corner_id(10, 1), corner_id(12, 2),
  corner_id(11, 4), corner_id(1, 4), corner_id(4, 4), corner_id(8, 3), corner_id(14, 4),
  corner_id(6, 5), corner_id(9, 5), corner_id(1, 7), corner_id(4, 7), corner_id(6, 8),
  corner_id(8, 8), corner_id(10, 7), corner_id(13, 7),
]

// One van starts with a round, as an example.
const first_round: List<Int> = [
  corner_id(6, 8), corner_id(4, 7), corner_id(2, 2), corner_id(4, 1), corner_id(6, 5),
]

pub const first_plan = Plan { docks: Set.of(first_docks), rounds: [first_round, [], []] }
