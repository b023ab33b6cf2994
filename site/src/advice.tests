import ./city/clock { ticks_per_day }
import ./city/naming { corner, corners_at }
import ./sample_plans { on_target }
import ./watching { run_for }

test "the advocate asks for a round for each van, and then for a stop on the hill that's left out" {
  var town = Town.at_opening_time(1)
  run_for(edit town, ticks_per_day / 6)
  expect advise(town) == :draw_round(1)
  town.set_round(1, corners_at("Quay & 9th, Summit & 8th"))
  expect advise(town) == :draw_round(2)
  town.set_round(2, corners_at("Rope Walk & 11th, Summit & 11th, Ladder & 12th"))
  expect advise(town) == :call_at(corner("Belvedere & 13th"))
}

test "the advocate asks for docks by the red dots, and stops asking once there are none" {
  var town = Town.at_opening_time(1)
  town.set_round(1, corners_at("Quay & 9th, Summit & 8th"))
  town.set_round(2, corners_at("Rope Walk & 11th, Summit & 11th"))
  outskirts = corners_at("Belvedere & 13th, Rope Walk & 2nd, Rope Walk & 14th")
  for dock in outskirts { town.close_dock(dock) }
  run_for(edit town, ticks_per_day / 2)
  expect advise(town) == :fill_gaps

  for site in outskirts + corners_at("Skylark & 1st, Skylark & 14th") { town.open_dock(site) }
  expect advise(town) is :call_at(_)
}

test "the advocate's goal can be reached" {
  var town = Town.at_opening_time(1)
  town.adopt(on_target)
  run_for(edit town, 2 * ticks_per_day)
  expect advise(town) == :celebrate
}

test "the goal isn't reached by doing nothing" {
  var town = Town.at_opening_time(1)
  run_for(edit town, ticks_per_day)
  expect town.last_day().with_vans.percent_who_rode() == 68
  expect town.hours.size == 24 and advise(town) == :draw_round(1)
}

test "the advocate doesn't celebrate 100% before anyone has set out" {
  town = Town.at_dawn(1)
  expect town.last_day().with_vans.percent_who_rode() == 100
  expect advise(town) == :draw_round(0)
}
