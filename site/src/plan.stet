// What the user decides: the corners that have docks, and each van's round.
import json { Json }
import ./city/streets { corner_count }
import ./rules/fleet { fewest_docks, most_docks, van_count }

// The docks have no order, so a plan is the same however it was arrived at.
pub data Plan { docks: Set<Int>, rounds: List<List<Int>> }
  where fewest_docks <= docks.size <= most_docks
    and docks.keys().all(dock => 0 <= dock < corner_count)
    and rounds.size == van_count
    and rounds.all(round => is_round(round, docks))

// A round calls only at docks, and at each at most once.
fn is_round(stops: [Int], docks: Set<Int>) -> Bool {
  claim result == (stops.all_distinct(stop => stop) and stops.all(stop => docks.has(stop)))

  for place, stop in stops {
    if not docks.has(stop) or stops[..place].has(stop) { return false }
  }

  true
}

pub Plan is Json
