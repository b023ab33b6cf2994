type Change = Int where -40 <= it <= 40

expect outlook(5, [-8, 30, -4]) == Outlook { levels: [0, 24, 20], shortages: 3, overflows: 6 }

test "a van leaves all that it has at a dock that's about to drain" {
  expect best_level(2, 9, [-10, -10]) == 11
}

test "a van takes all that it has room for from a dock that's about to flood" {
  expect best_level(20, 5, [10, 10]) == 13
}

test "the order of the hours matters, and not just their total" {
  expect best_level(12, 6, [-17, 17]) == 17
  expect best_level(12, 6, [17, -17]) == 7
}

test "with no trouble in sight, a van brings a dock toward half full" {
  expect best_level(20, 0, []) == 12
  expect best_level(3, 4, [1, -1]) == 7
}

test "a van that's handing in leaves all that it can without adding to the trouble" {
  expect best_level(8, 12, [], errand: :hand_in) == 20
  expect best_level(20, 12, [], errand: :hand_in) == 24
  expect best_level(0, 12, [19], errand: :hand_in) == 5
  expect best_level(2, 8, [30], errand: :hand_in) == 0
}

// Counts the people who are let down, as they come one by one.
fn count_let_down(bikes: Int, changes: [Int]) -> Int {
  var level = bikes, let_down = 0
  for change in changes {
    for _ in 0..change.abs() {
      next = if change > 0 { level + 1 } else { level - 1 }
      if 0 <= next <= 24 { level = next } else { let_down += 1 }
    }
  }

  let_down
}

test "no other load lets fewer people down" (bikes: DockLevel, load: VanLoad, hours: List<Change>) {
  changes = hours.map(change => Int(change))
  chosen =
    count_let_down(best_level(bikes, load, changes, errand: each(Errand.round, :hand_in)), changes)
  for new_load in 0..=12 {
    level = bikes + load - new_load
    if 0 <= level <= 24 { expect chosen <= count_let_down(level, changes) }
  }
}
