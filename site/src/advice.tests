import ./city/clock { ticks_per_day }
import ./city/streets { corner_id }

expect percent_who_rode(Tally {}) == 100

expect percent_who_rode(Tally { rode: 899, found_empty: 100, found_no_dock: 1, found_full: 50 })
  == 89

test "the advocate asks for a round for each van, and then for a stop on the hill that's left out" {
  var town = Town.at_opening_time(1)
  for _ in 0..ticks_per_day / 6 { town.step() }
  expect advise(town) == :draw_round(1)
  town.set_round(1, [corner_id(8, 8), corner_id(7, 1)])
  expect advise(town) == :draw_round(2)
  town.set_round(2, [corner_id(10, 7), corner_id(10, 1), corner_id(11, 4)])
  expect advise(town) == :call_at(corner_id(12, 2))
}

test "the advocate asks for docks by the red dots, and stops asking once there are none" {
  var town = Town.at_opening_time(1)
  town.set_round(1, [corner_id(8, 8), corner_id(7, 1)])
  town.set_round(2, [corner_id(10, 7), corner_id(10, 1)])
  outskirts = [corner_id(12, 2), corner_id(1, 7), corner_id(13, 7)]
  for dock in outskirts { town.close_dock(dock) }
  for _ in 0..ticks_per_day / 2 { town.step() }
  expect advise(town) == :fill_gaps

  for corner in outskirts[..] + [corner_id(0, 0), corner_id(13, 0)] { town.open_dock(corner) }
  expect advise(town) is :call_at(_)
}

test "the advocate's goal can be reached" {
  var town = Town.at_opening_time(1)
  town.open_dock(corner_id(1, 1))
  town.open_dock(corner_id(13, 1))
  town.set_round(0, [
    corner_id(1, 7), corner_id(1, 4), corner_id(1, 1), corner_id(2, 2), corner_id(4, 4),
    corner_id(4, 7),
  ])
  town.set_round(1, [
    corner_id(6, 8), corner_id(6, 5), corner_id(4, 1), corner_id(8, 3), corner_id(7, 1),
    corner_id(8, 8),
  ])
  town.set_round(2, [
    corner_id(10, 7), corner_id(13, 7), corner_id(12, 2), corner_id(13, 1), corner_id(10, 1),
    corner_id(9, 5),
  ])
  for _ in 0..2 * ticks_per_day { town.step() }
  expect advise(town) == :celebrate
}

test "the goal isn't reached by doing nothing" {
  var town = Town.at_opening_time(1)
  for _ in 0..ticks_per_day { town.step() }
  expect percent_who_rode(town.last_day().with_vans) == 68
  expect town.hours.size == 24 and advise(town) == :draw_round(1)
}

test "the advocate doesn't celebrate 100% before anyone has set out" {
  town = Town.at_dawn(1)
  expect percent_who_rode(town.last_day().with_vans) == 100
  expect advise(town) == :draw_round(0)
}
