// Plans that several files' tests try.
import ./city/naming { corner, corners_at }
import ./plan { Plan }
import ./starting_plan { first_docks, first_plan }

pub fn with_docks(plan: Plan, added: [Int], removed: [Int]) -> Plan {
  Plan { ..plan, docks: Set.of(plan.docks.keys().filter(dock => not removed.has(dock)) + added) }
}

pub const no_rounds = Plan { ..first_plan, rounds: [[], [], []] }

pub const with_blue_round = Plan {
  ..first_plan,
  rounds: [first_plan.rounds[0], corners_at("Quay & 9th, Summit & 8th"), []],
}

pub const with_a_dock_moved =
  with_docks(first_plan, [corner("Summit & 2nd")], [corner("Ladder & 15th")])

pub const on_target = Plan {
  docks: Set.of(first_docks + corners_at("Summit & 2nd, Summit & 14th")),
  rounds: [
    corners_at(
      "Rope Walk & 2nd, Ladder & 2nd, Summit & 2nd, Belvedere & 3rd, Ladder & 5th, Rope Walk & 5th"
    ),
    corners_at("Quay & 7th, Orchard & 7th, Summit & 5th, Terrace & 9th, Summit & 8th, Quay & 9th"),
    corners_at(
      "Rope Walk & 11th, Rope Walk & 14th, Belvedere & 13th, Summit & 14th, Summit & 11th, Orchard & 10th"
    ),
  ],
}
