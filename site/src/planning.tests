import random { Rng }
import ./city/clock { ticks_per_hour }
import ./city/naming { corner, corners_at }
import ./city/streets { corner_count }
import ./rules/fleet { Refusal }
import ./starting_plan { first_plan }
import ./watching { run_for }

const belvedere_and_3rd = corner("Belvedere & 3rd")

fn plum_round(town: Town) -> List<Text> { town.scheme.vans[0].round.map(streets.name) }

fn bikes_in(town: Town) -> Int {
  town.scheme.fleet.docks.values().sum() + town.scheme.riders.size + town.scheme.fleet.loads.sum()
}

test "Undo skips a refusal, gives a round back, and then a dock, empty and in its old place" {
  var town = Town.at_opening_time(1), history = History<Plan>.new()
  expect town.scheme.bikes_at(belvedere_and_3rd) > 0
  make(:close_dock(belvedere_and_3rd), edit town, edit history)
  make(:set_round(0, []), edit town, edit history)
  expect make(:open_dock(corner("Quay & 9th")), edit town, edit history) fails Refusal.already_there
  run_for(edit town, ticks_per_hour)

  take_back(edit town, edit history)
  expect plum_round(town) == ["Quay & 7th", "Rope Walk & 5th", "Summit & 5th", "Orchard & 7th"]
  take_back(edit town, edit history)
  expect town.scheme.bikes_at(belvedere_and_3rd) == 0 and plum_round(town)[2] == "Belvedere & 3rd"
  expect town.plan() == first_plan and not history.can_undo()
  expect clock.time_text(town.now) == "10:00" and bikes_in(town) == 216
}

test "undoing an added dock is the same as removing it" {
  var town = Town.at_opening_time(1), history = History<Plan>.new()
  make(:open_dock(corner("Quay & 8th")), edit town, edit history)
  run_for(edit town, 3 * ticks_per_hour)
  expect town.scheme.bikes_at(corner("Quay & 8th")) > 0

  var by_hand = copy town
  by_hand.close_dock(corner("Quay & 8th"))
  take_back(edit town, edit history)
  expect town.scheme == by_hand.scheme
}

test "undoing the stop that a van is heading for sends it to the one after" {
  var town = Town.at_opening_time(1), history = History<Plan>.new()
  (first, added, last) = (corner("Quay & 9th"), corner("Summit & 8th"), corner("Summit & 11th"))
  make(:set_round(1, [first, last]), edit town, edit history)
  make(:set_round(1, [first, added, last]), edit town, edit history)
  while town.scheme.vans[1].journey.destination() != added { town.step() }
  take_back(edit town, edit history)
  expect town.scheme.vans[1].journey.destination() == last
}

test "drawing the round that a van has already leaves nothing to take back" {
  var town = Town.at_opening_time(1), history = History<Plan>.new()
  make(:set_round(0, first_plan.rounds[0]), edit town, edit history)
  expect not history.can_undo()
}

test "of 1,001 changes, just the last 1,000 can be taken back" {
  var town = Town.at_opening_time(1), history = History<Plan>.new(), taken_back = 0
  one_stop = corners_at("Quay & 9th")
  for made in 0..1001 {
    make(:set_round(1, if made % 2 == 0 { one_stop } else { [] }), edit town, edit history)
  }

  while history.can_undo() {
    take_back(edit town, edit history)
    taken_back += 1
  }

  expect taken_back == 1000 and town.scheme.vans[1].round == one_stop
}

fn any_change(edit user: Rng, docks: [Int], opens_in_ten: Int) -> Change {
  if user.below(3) == 0 {
    return :set_round(
      user.below(3),
      List.filled_by(user.below(9), _ => docks[user.below(docks.size)]),
    )
  }

  if user.below(10) < opens_in_ten {
    :open_dock(user.below(corner_count))
  } else {
    :close_dock(docks[user.below(docks.size)])
  }
}

// This doesn't go through `Town.plan`, which the code under test relies on.
fn docks_and_rounds(town: Town) -> (List<Int>, List<List<Int>>) {
  (town.scheme.fleet.docks.keys().sorted(), town.scheme.vans.map(van => van.round))
}

test "through any mix of changes and undos, each Undo brings back the plan before, to the very first" {
  set_time_limit(2m)
  opens_in_ten = each(2, 5, 8)
  var town = Town.at_opening_time(1), history = History<Plan>.new(), user = random.new(each(1, 2))
  var earlier = List<(List<Int>, List<List<Int>>)>(), deepest = 0, steps = 0
  while steps < 200 or not earlier.is_empty() {
    steps += 1
    (before, now) = (docks_and_rounds(town), town.now)
    if steps > 200 or user.below(6) == 0 {
      take_back(edit town, edit history)
      expect docks_and_rounds(town) == (earlier.pop() else before)
    } else {
      make(any_change(edit user, before.0, opens_in_ten), edit town, edit history) catch _ {}
      if docks_and_rounds(town) != before { earlier.push(before) }
    }

    expect history.can_undo() == not earlier.is_empty()
    expect town.now == now and bikes_in(town) == 216
    deepest = max(deepest, earlier.size)
    run_for(edit town, user.below(40))
  }

  expect deepest >= 50 and town.plan() == first_plan
}
