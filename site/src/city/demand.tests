import ./naming { corner }
import ./streets

fn wishes_between(first_hour: Int, last_hour: Int) -> List<Wish> {
  var rng = random.new(1), all = List<Wish>()
  for tick in first_hour * clock.ticks_per_hour..last_hour * clock.ticks_per_hour {
    all.append(wishes(edit rng, tick))
  }

  all
}

test "everyone will coast down, and few will climb back" {
  (hilltop, waterfront) = (corner("Belvedere & 13th"), corner("Quay & 13th"))
  expect willingness(hilltop, waterfront) == 1.0
  expect 0.0 < willingness(waterfront, hilltop) < 0.05
}

test "nobody wants a bike to go round the corner" {
  expect willingness(corner("Quay & 5th"), corner("Quay & 6th")) == 0.0
}

test "over a day, far more people want to ride down than up" {
  day = wishes_between(0, 24)
  down = day.count(wish => streets.climb(wish.from, wish.to) < -20)
  up = day.count(wish => streets.climb(wish.from, wish.to) > 20)
  expect up > 20 and down > 3 * up
}

test "the morning is busy, and the small hours are quiet" {
  expect wishes_between(7, 9).size > 20 * wishes_between(3, 5).size
}
