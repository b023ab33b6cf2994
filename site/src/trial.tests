import ./scheme/tally { Tally }
import ./town { first_plan }

test "the first plan gives 4,152 of 6,162 people a bike, where no vans would give 3,301" {
  set_time_limit(2m)
  people = try_week(first_plan).people
  expect people.with_vans == Tally {
    rode: 4152,
    found_empty: 1617,
    found_no_dock: 379,
    found_same_dock: 14,
    found_full: 1087,
  }

  expect people.without_vans.rode == 3301
}
