// A van that loses its round while it has bikes aboard, from the first plan at 09:00 on day 1.
import ./city/clock { ticks_per_day }
import ./city/naming { corner, corners_along, corners_at }
import ./plan { Plan }
import ./planning { Change }
import ./sample_plans { no_rounds, with_blue_round, with_docks }
import ./starting_plan { first_plan }
import ./watching { Watch, blue, plum }

// The Blue van has taken 12 bikes at the first stop of this round.
fn loaded_blue_van(stops: Str, until: Str) -> Watch {
  var watch = Watch(blue)
  watch.make(:set_round(blue, corners_at(stops)))
  watch.run_to(until)
  expect watch.stops == ["09:06 Quay & 9th -12"]
  watch.stops.clear()
  watch
}

fn on_the_way_to_hand_in() -> Watch {
  var watch = loaded_blue_van("Quay & 9th, Summit & 8th", "09:17")
  watch.make(:set_round(blue, []))
  watch.run_to("09:25")
  watch
}

test "a van whose round is cleared or undone leaves its bikes at the nearest empty dock, and stays" {
  var watch = loaded_blue_van("Quay & 9th, Summit & 8th", "09:17")
  expect watch.town.scheme.fleet.docks.count((_, bikes) => bikes == 0) == 5
  is_undone = each(false, true)
  if is_undone { watch.undo() } else { watch.make(:set_round(blue, [])) }
  expect watch.hands_in_at() == "Ladder & 12th" and watch.load() == 12

  watch.run_to("10:00")
  expect watch.hands_in_at() is none and watch.load() == 0
  for _ in 0..ticks_per_day { watch.step() }
  expect watch.stops == ["09:34 Ladder & 12th 12"] and watch.is_at("Ladder & 12th")
  expect watch.town.plan() == first_plan and watch.history.can_undo() == not is_undone
}

test "going back to a plan in which the van has no round makes it hand in" {
  var watch = loaded_blue_van("Quay & 9th, Summit & 8th", "09:25")
  watch.make(:adopt(first_plan))
  watch.run_to("12:00")
  expect watch.stops == ["09:36 Summit & 8th 12"]
}

test "a van finishes its loading before it goes to hand in" {
  var watch = Watch(plum)
  watch.run_to("09:10")
  visit = watch.town.scheme.vans[plum].last_visit else panic("the van has made no stop")
  expect visit.left == -5 and watch.town.now < visit.ends()
  watch.stops.clear()
  watch.make(:set_round(plum, []))
  while watch.town.now < visit.ends() { watch.step() }
  expect watch.is_at("Orchard & 7th")
  watch.run_to("12:00")
  expect watch.stops == ["09:21 Ladder & 5th 5"]
}

test "an empty van parks at the next corner, and makes no stop" {
  var watch = Watch(plum)
  watch.make(:set_round(plum, []))
  expect watch.load() == 0 and watch.hands_in_at() is none
  watch.run_to("12:00")
  expect watch.stops.is_empty() and watch.is_at("Terrace & 7th")
}

test "a van whose only stop is removed hands in" {
  var watch = loaded_blue_van("Quay & 9th", "09:10")
  watch.make(:close_dock(corner("Quay & 9th")))
  watch.run_to("12:00")
  expect watch.stops == ["09:33 Ladder & 12th 12"]
}

test "a van chooses again if its dock is removed before it arrives" {
  var watch = on_the_way_to_hand_in()
  watch.make(:close_dock(corner("Ladder & 12th")))
  expect watch.hands_in_at() == "Belvedere & 13th"
  watch.run_to("12:00")
  expect watch.stops == ["09:43 Belvedere & 13th 12"]
}

test "a van that gets its round back on the way heads for the first stop, with its bikes" {
  var watch = on_the_way_to_hand_in()
  watch.undo()
  expect watch.town.plan() == with_blue_round and watch.hands_in_at() is none
  watch.run_to("09:43")
  expect watch.stops == ["09:42 Quay & 9th 0"] and watch.load() == 12
}

test "a van keeps on to its dock if that's on the round that it's given" {
  var watch = on_the_way_to_hand_in()
  watch.make(:set_round(blue, corners_at("Quay & 9th, Ladder & 12th")))
  watch.run_to("09:35")
  expect watch.stops == ["09:34 Ladder & 12th 12"]
  expect watch.heads_for() == "Quay & 9th"
}

test "a van keeps the bikes that would flood its dock, and takes them on to one that needs them" {
  var watch = Watch(plum)
  watch.run_to("03:40")
  watch.stops.clear()
  watch.make(:set_round(plum, []))
  expect watch.hands_in_at() == "Orchard & 7th" and watch.load() == 12
  watch.run_to("12:00")
  expect watch.stops == ["03:42 Orchard & 7th 0", "04:09 Summit & 11th 12"]
}

test "when three full vans choose one dock, it doesn't overfill, and the last goes on to another" {
  var watch = Watch(plum)
  waterfront = corners_at("Quay & 9th, Rope Walk & 11th, Rope Walk & 14th, Quay & 7th")
  for van in 0..3 { watch.make(:set_round(van, waterfront)) }
  while watch.town.scheme.fleet.loads != [12, 12, 12] { watch.step() }
  watch.stops.clear()
  watch.make(:adopt(no_rounds))
  expect watch.town.scheme.vans.all(van => van.hand_in_dock == corner("Ladder & 12th"))
  watch.run_to("09:58")
  expect watch.town.scheme.bikes_at(corner("Ladder & 12th")) == 24
  watch.run_to("12:00")
  expect watch.stops == ["09:57 Ladder & 12th 1", "10:09 Belvedere & 13th 11"]
  expect watch.town.scheme.fleet.loads == [0, 0, 0]
}

// It's nearer than any other empty dock to the Blue van, from 09:10 to 09:25.
const new_site = corner("Orchard & 9th")

test "a van chooses from the docks that there are once the whole change is made" {
  var watch = loaded_blue_van("Quay & 9th", "09:10")

  // With 24 docks, the van's only stop has to close before the new dock can open.
  for site in corners_along("Skylark")[..6] { watch.make(:open_dock(site)) }
  watch.make(
    :adopt(
      with_docks(
        Plan { ..watch.town.plan(), rounds: first_plan.rounds },
        [new_site],
        corners_at("Quay & 9th"),
      )
    )
  )
  expect watch.hands_in_at() == "Orchard & 9th"
}

test "a van that loses its only stop and gains a round in one change never sets out to hand in" {
  var watch = loaded_blue_van("Quay & 9th", "09:10")
  plan = Plan { ..first_plan, rounds: [[], corners_at("Summit & 8th, Ladder & 12th"), []] }
  watch.make(:adopt(with_docks(plan, [], corners_at("Quay & 9th"))))
  expect watch.heads_for() == "Summit & 8th"
}

test "a van that loses its dock and gains a round in one change heads for the first stop" {
  var watch = on_the_way_to_hand_in()
  (_, next_corner) = watch.town.scheme.vans[blue].journey.street()
  stops = [corner("Quay & 9th"), corner("Belvedere & 13th"), next_corner]
  plan = Plan {
    ..with_docks(first_plan, [next_corner], corners_at("Ladder & 12th, Ladder & 15th")),
    rounds: [[], stops, []],
  }

  watch.make(:adopt(plan))
  expect watch.heads_for() == "Quay & 9th"
}

test "no other change turns a van aside, even one that opens an empty dock nearer to it" {
  var watch = on_the_way_to_hand_in()
  change: Change = each(
    :open_dock(new_site),
    :close_dock(corner("Summit & 8th")),
    :set_round(blue, []),
    :adopt(with_docks(no_rounds, [new_site], corners_at("Quay & 9th"))),
  )
  watch.make(change)
  watch.run_to("12:00")
  expect watch.stops == ["09:34 Ladder & 12th 12"]
}

test "unloading takes as long as at any stop, even if the van is given a round meanwhile" {
  var watch = on_the_way_to_hand_in()
  while watch.stops.is_empty() { watch.step() }
  watch.make(:set_round(blue, corners_at("Quay & 9th, Summit & 8th")))
  for _ in 1..14 + 12 * 4 { watch.step() }
  expect watch.is_at("Ladder & 12th")
  watch.step()
  expect not watch.is_at("Ladder & 12th")
}
