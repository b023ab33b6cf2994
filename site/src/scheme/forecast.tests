import random
import ../city/streets { corner_id }

const summit = corner_id(12, 2)
const harbor = corner_id(7, 7)

test "people use the nearest dock, unless it's too far away" {
  forecast = Forecast([summit, harbor, corner_id(10, 7)])
  expect forecast.dock_for(corner_id(8, 7)) == harbor
  expect forecast.dock_for(corner_id(9, 7)) == corner_id(10, 7)
  expect forecast.dock_for(corner_id(0, 0)) is none
}

test "in the morning a hilltop is expected to fall, and the harbor to rise" {
  forecast = Forecast([summit, harbor])
  falls = forecast.changes(summit, 6 * ticks_per_hour)
  expect falls.size == 6 and falls.sum() < -5
  expect forecast.changes(harbor, 6 * ticks_per_hour).sum() > 5
}

test "the forecast for a morning agrees with what people want over many mornings" {
  docks = [summit, harbor, corner_id(2, 2), corner_id(3, 7), corner_id(7, 1)]
  forecast = Forecast(docks)
  (dawn, mornings) = (6 * ticks_per_hour, 100)

  var rng = random.new(4), seen = List.filled(corner_count, 0)
  for _ in 0..mornings {
    for tick in dawn..dawn + hours_ahead * ticks_per_hour {
      for wish in demand.wishes(edit rng, tick) {
        start = forecast.dock_for(wish.from) else continue
        end = forecast.dock_for(wish.to) else continue
        seen[start] -= 1
        seen[end] += 1
      }
    }
  }

  for dock in docks {
    expect (F64(seen[dock]) / F64(mornings) - F64(forecast.changes(dock, dawn).sum())).abs() < 2.0
  }
}

test "a dock's daily flow agrees with its hourly changes" {
  forecast = Forecast([summit, harbor])
  day = forecast.daily_flow(summit)
  fall = -[0, 6, 12, 18].sum(hour => forecast.changes(summit, hour * ticks_per_hour).sum())
  expect day.out > 5.0 * day.back and (day.out - day.back - F64(fall)).abs() <= 2.0
}
