// Where a van heads after a change of the whole plan, from the first plan at 09:00 on day 1.
import ./city/naming { corner, corners_at }
import ./sample_plans { with_docks }
import ./starting_plan { first_plan }
import ./watching { Watch, blue, plum }

// The Plum van's round is cleared, and it's then given each of these in turn.
fn redrawn_with_summit_and_2nd(rounds: [Str]) -> Watch {
  var watch = Watch(plum)
  watch.make(:open_dock(corner("Summit & 2nd")))
  watch.make(:set_round(plum, []))
  for stops in rounds { watch.make(:set_round(plum, corners_at(stops))) }
  watch
}

test "going back to a plan that has another round and lacks the van's dock sends it to the first stop" {
  var watch = redrawn_with_summit_and_2nd(["Summit & 2nd", "Summit & 2nd, Summit & 5th"])
  watch.make(:adopt(first_plan))
  expect watch.run_to_next_stop() == "09:17 Quay & 7th -12"
}

test "so does undoing the change to a plan that had that dock" {
  elsewhere = redrawn_with_summit_and_2nd(["Summit & 2nd, Summit & 5th"])
  var watch = Watch(plum)
  watch.make(:adopt(elsewhere.town.plan()))
  expect watch.heads_for() == "Summit & 2nd"
  watch.undo()
  expect watch.run_to_next_stop() == "09:17 Quay & 7th -12"
}

test "a round that loses the van's stop and another, whose dock goes, is begun from its first" {
  var watch = redrawn_with_summit_and_2nd([
    "Ladder & 5th",
    "Quay & 7th, Rope Walk & 5th, Ladder & 5th, Summit & 2nd, Belvedere & 3rd, Summit & 5th, Orchard & 7th",
  ])
  expect watch.heads_for() == "Ladder & 5th"
  watch.make(:adopt(first_plan))
  expect watch.run_to_next_stop() == "09:17 Quay & 7th -12"
}

test "a round that loses just the van's stop, with its dock, goes on from the one that followed" {
  var watch = redrawn_with_summit_and_2nd([
    "Summit & 2nd",
    "Quay & 7th, Rope Walk & 5th, Summit & 2nd, Belvedere & 3rd, Summit & 5th, Orchard & 7th",
  ])
  expect watch.heads_for() == "Summit & 2nd"
  watch.make(:adopt(first_plan))
  expect watch.run_to_next_stop() == "09:17 Belvedere & 3rd 0"
}

// The Blue van stands at Quay & 11th, between these two docks.
test "an empty van on a corner that loses its round parks on the way to the stop that lasts longest" {
  (stops, removed, parks_at) = each(
    ("Quay & 9th, Rope Walk & 14th", "Rope Walk & 14th", "Quay & 10th"),
    ("Quay & 9th, Rope Walk & 14th", "Quay & 9th", "Quay & 12th"),
    ("Rope Walk & 14th, Quay & 9th", "Summit & 8th", "Quay & 12th"),
    ("Rope Walk & 14th, Quay & 9th", "Rope Walk & 14th", "Quay & 10th"),
    ("Rope Walk & 14th, Quay & 9th", "Quay & 9th, Rope Walk & 14th", "Quay & 10th"),
  )
  var watch = Watch(blue)
  watch.make(:set_round(blue, corners_at(stops)))
  watch.make(:adopt(with_docks(first_plan, [], corners_at(removed))))
  watch.run_to("10:00")
  expect watch.is_at(parks_at) and watch.stops.is_empty()
}
