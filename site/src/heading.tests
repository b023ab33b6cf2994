// Where a van heads after a change of the whole plan, from the first plan at 09:00 on day 1.
import extra/undo { History }
import ./city/clock { time_text }
import ./city/naming { corner, corners_at }
import ./plan { Plan }
import ./planning { make, take_back }
import ./town { Town, first_plan }
import ./city/streets

const plum = 0

// The Plum van's round is cleared, and it's then given each of these in turn.
fn redraw_with_summit_and_2nd(edit town: Town, edit history: History<Plan>, rounds: [Str]) {
  make(:open_dock(corner("Summit & 2nd")), edit town, edit history)
  make(:set_round(plum, []), edit town, edit history)
  for stops in rounds {
    make(:set_round(plum, corners_at(stops)), edit town, edit history)
  }
}

fn heads_for(town: Town) -> Text { streets.name(town.scheme.vans[plum].journey.destination()) }

// As in "09:17 Quay & 7th -12".
fn next_stop(take town: Town) -> Text {
  loop {
    tick = town.now
    town.step()
    if town.scheme.vans[plum].visit_at(tick) is some(visit) {
      return "{time_text(tick)} {streets.name(visit.dock)} {visit.left}"
    }
  }
}

test "going back to a plan that has another round and lacks the van's dock sends it to the first stop" {
  var town = Town.at_opening_time(1), history = History<Plan>.new()
  redraw_with_summit_and_2nd(edit town, edit history, [
    "Summit & 2nd",
    "Summit & 2nd, Summit & 5th",
  ])
  make(:adopt(first_plan), edit town, edit history)
  expect next_stop(town) == "09:17 Quay & 7th -12"
}

test "so does undoing the change to a plan that had that dock" {
  var elsewhere = Town.at_opening_time(1), unused = History<Plan>.new()
  redraw_with_summit_and_2nd(edit elsewhere, edit unused, ["Summit & 2nd, Summit & 5th"])

  var town = Town.at_opening_time(1), history = History<Plan>.new()
  make(:adopt(elsewhere.plan()), edit town, edit history)
  expect heads_for(town) == "Summit & 2nd"
  take_back(edit town, edit history)
  expect next_stop(town) == "09:17 Quay & 7th -12"
}

test "a round that loses the van's stop and another, whose dock goes, is begun from its first" {
  var town = Town.at_opening_time(1), history = History<Plan>.new()
  redraw_with_summit_and_2nd(edit town, edit history, [
    "Ladder & 5th",
    "Quay & 7th, Rope Walk & 5th, Ladder & 5th, Summit & 2nd, Belvedere & 3rd, Summit & 5th, Orchard & 7th",
  ])
  expect heads_for(town) == "Ladder & 5th"
  make(:adopt(first_plan), edit town, edit history)
  expect next_stop(town) == "09:17 Quay & 7th -12"
}

test "a round that loses just the van's stop, with its dock, goes on from the one that followed" {
  var town = Town.at_opening_time(1), history = History<Plan>.new()
  redraw_with_summit_and_2nd(edit town, edit history, [
    "Summit & 2nd",
    "Quay & 7th, Rope Walk & 5th, Summit & 2nd, Belvedere & 3rd, Summit & 5th, Orchard & 7th",
  ])
  expect heads_for(town) == "Summit & 2nd"
  make(:adopt(first_plan), edit town, edit history)
  expect next_stop(town) == "09:17 Belvedere & 3rd 0"
}
