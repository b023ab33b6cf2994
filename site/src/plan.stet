// What the user decides: the corners that have docks, and each van's round.
import json { Json }
import ./city/streets { corner_count }
import ./rules/fleet { fewest_docks, most_docks, van_count }

// The docks have no order, so a plan is the same however it was arrived at.
pub data Plan { docks: Set<Int>, rounds: List<List<Int>> }
  where fewest_docks <= docks.size <= most_docks
    and docks.all(dock => 0 <= dock < corner_count)
    and rounds.size == van_count
    and rounds.all(round => Set.of(round).size == round.size and round.all(stop => docks.has(stop)))

pub Plan is Json
