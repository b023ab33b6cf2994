// How a van chooses the number of bikes to pick up or leave at a dock.

pub const dock_capacity = 24
pub const van_capacity = 12

pub type DockLevel = Int where 0 <= it <= dock_capacity
pub type VanLoad = Int where 0 <= it <= van_capacity

// Why a van is stopping. It only matters where several numbers of bikes are equally good.
pub type Errand = round | hand_in

// What a forecast means for a dock. A shortage is a person who finds no bike, and an overflow is a
// rider who finds no slot. `levels` has the bikes in the dock at the end of each hour.
pub data Outlook { levels: List<DockLevel> = [], shortages: Int = 0, overflows: Int = 0 }

pub fn Outlook.trouble(self) -> Int { @shortages + @overflows }

// These define a dock's trouble for the claims, and share no code with `outlook`. `changes` has the
// rise or fall that's expected in each of the coming hours.
pub spec fn level_after(bikes: Int, changes: [Int]) -> Int {
  last = changes.last() else return bikes
  min(max(level_after(bikes, changes[..changes.size - 1]) + last, 0), dock_capacity)
}

pub spec fn shortages_from(bikes: Int, changes: [Int]) -> Int {
  last = changes.last() else return 0
  earlier = changes[..changes.size - 1]
  shortages_from(bikes, earlier) + max(-(level_after(bikes, earlier) + last), 0)
}

pub spec fn overflows_from(bikes: Int, changes: [Int]) -> Int {
  last = changes.last() else return 0
  earlier = changes[..changes.size - 1]
  overflows_from(bikes, earlier) + max(level_after(bikes, earlier) + last - dock_capacity, 0)
}

pub spec fn trouble_from(bikes: Int, changes: [Int]) -> Int {
  shortages_from(bikes, changes) + overflows_from(bikes, changes)
}

// Plays a forecast out, an hour at a time.
pub fn outlook(bikes: DockLevel, changes: [Int]) -> Outlook {
  claim result.shortages == shortages_from(bikes, changes)
  claim result.overflows == overflows_from(bikes, changes)
  claim result.levels.size == changes.size
  claim every hour, level in result.levels { level == level_after(bikes, changes[..hour + 1]) }

  var seen = Outlook {}, level = bikes
  for hour, change in changes {
    // The level is the one that the hours so far have left.
    invariant level == level_after(bikes, changes[..hour])

    // The shortages so far are those of the hours that have been played.
    invariant seen.shortages == shortages_from(bikes, changes[..hour])

    // So are the overflows.
    invariant seen.overflows == overflows_from(bikes, changes[..hour])

    wanted = level + change
    if wanted < 0 { seen.shortages -= wanted }
    if wanted > dock_capacity { seen.overflows += wanted - dock_capacity }
    level = wanted.clamp(0, dock_capacity)
    seen.levels.push(level)
  }

  seen
}

// Whether a van could bring a dock to this level, with the bikes and the room that it has.
pub spec fn is_reachable(level: Int, bikes: Int, load: Int) -> Bool {
  0 <= level <= dock_capacity and 0 <= load + bikes - level <= van_capacity
}

// Whether a van that found `bikes` and carried `load` was right to leave the dock at this level. No
// other that it could reach has less trouble, and none that has as little suits its errand better.
pub spec fn is_best(level: Int, bikes: Int, load: Int, changes: [Int], errand: Errand) -> Bool {
  is_reachable(level, bikes, load) and every other in 0..=dock_capacity {
    if is_reachable(other, bikes, load) {
      (trouble, others) = (trouble_from(level, changes), trouble_from(other, changes))
      trouble < others or (trouble == others and suits_as_well(level, other, errand))
    }
  }
}

pub spec fn suits_as_well(level: Int, other: Int, errand: Errand) -> Bool {
  match errand {
    :round => from_half_full(level) <= from_half_full(other)
    :hand_in => level >= other
  }
}

// The difference between a dock's bikes and its free slots.
pub spec fn from_half_full(level: Int) -> Int { (level - (dock_capacity - level)).abs() }

// The number of bikes that a van should leave a dock with. Of levels that are equally good, it
// chooses the nearest to half full, since riders never quite follow the forecast, or the
// fullest if it has come to hand its bikes in.
pub fn best_level(
  bikes: DockLevel,
  load: VanLoad,
  changes: [Int],
  errand: Errand = :round,
) -> DockLevel {
  claim is_best(result, bikes, load, changes, errand)

  // A dock is never worse off than if the van had driven past.
  claim trouble_from(result, changes) <= trouble_from(bikes, changes)

  lowest: DockLevel = max(bikes + load - van_capacity, 0)
  highest: DockLevel = min(bikes + load, dock_capacity)
  var best = lowest, least = outlook(lowest, changes).trouble()
  for level in lowest..=highest {
    invariant lowest <= best <= highest and best <= level and least == trouble_from(best, changes)
    invariant every other in lowest..level {
      others = trouble_from(other, changes)
      least < others or (least == others and suits_as_well(best, other, errand))
    }

    trouble = outlook(level, changes).trouble()
    wins_ties = errand == :hand_in or imbalance(level) < imbalance(best)
    if trouble < least or (trouble == least and wins_ties) { (best, least) = (level, trouble) }
  }

  best
}

fn imbalance(level: DockLevel) -> Int { (level - dock_capacity / 2).abs() }
