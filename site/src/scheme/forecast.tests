import random
import ../city/naming { corner, corners_at }
import ../starting_plan { first_docks }

const belvedere_and_13th = corner("Belvedere & 13th")
const rope_walk_and_8th = corner("Rope Walk & 8th")

test "people use the nearest dock, unless it's too far away" {
  forecast = Forecast([belvedere_and_13th, rope_walk_and_8th, corner("Rope Walk & 11th")])
  expect forecast.dock_for(corner("Rope Walk & 9th")) == rope_walk_and_8th
  expect forecast.dock_for(corner("Rope Walk & 10th")) == corner("Rope Walk & 11th")
  expect forecast.dock_for(corner("Skylark & 1st")) is none
}

test "the first docks leave five corners out of reach, and Skylark & 2nd and 14th just within it" {
  forecast = Forecast(first_docks)
  gaps = List.filled_by(corner_count, id => id).filter(id => forecast.dock_for(id) is none)
  expect gaps.map(streets.name)
    == ["Skylark & 1st", "Skylark & 13th", "Skylark & 15th", "Summit & 1st", "Summit & 15th"]
  for edge in corners_at("Skylark & 2nd, Skylark & 14th") {
    expect forecast.dock_for(edge) is some(dock) and 17.5 < streets.distance(edge, dock) <= 18
  }
}

test "in the morning a hilltop is expected to fall, and the waterfront to rise" {
  forecast = Forecast([belvedere_and_13th, rope_walk_and_8th])
  falls = forecast.changes(belvedere_and_13th, 6 * ticks_per_hour)
  expect falls.size == 6 and falls.sum() < -5
  expect forecast.changes(rope_walk_and_8th, 6 * ticks_per_hour).sum() > 5
}

test "the forecast for a morning agrees with what people want over many mornings" {
  docks = [belvedere_and_13th, rope_walk_and_8th]
    + corners_at("Belvedere & 3rd, Rope Walk & 4th, Summit & 8th")
  forecast = Forecast(docks)
  (dawn, mornings) = (6 * ticks_per_hour, 100)

  var rng = random.new(4), seen = List.filled(corner_count, 0)
  for _ in 0..mornings {
    for tick in dawn..dawn + hours_ahead * ticks_per_hour {
      for wish in demand.wishes(edit rng, tick) {
        start = forecast.dock_for(wish.from) else continue
        end = forecast.dock_for(wish.to) else continue
        seen[start] -= 1
        seen[end] += 1
      }
    }
  }

  for dock in docks {
    expect (F64(seen[dock]) / F64(mornings) - F64(forecast.changes(dock, dawn).sum())).abs() < 2.0
  }
}

test "a dock's daily flow agrees with its hourly changes" {
  forecast = Forecast([belvedere_and_13th, rope_walk_and_8th])
  day = forecast.daily_flow(belvedere_and_13th)
  fall =
    -[0, 6, 12, 18].sum(hour => forecast.changes(belvedere_and_13th, hour * ticks_per_hour).sum())
  expect day.out > 5.0 * day.back and (day.out - day.back - F64(fall)).abs() <= 2.0
}

// The share of a rush's people who want to ride from one of the first docks, and to it.
fn shares_at(dock: Int, rush: Rush) -> Flow {
  serving = List.filled_by(corner_count, corner => nearest_dock(corner, first_docks))
  var flow = Flow {}
  for here in 0..corner_count {
    for there in 0..corner_count {
      if serving[here] != dock or serving[there] == dock or serving[there] is none { continue }
      flow.out += rush.from.shares()[here] * rush.to.shares()[there]
        * demand.willingness(here, there)
      flow.back += rush.from.shares()[there] * rush.to.shares()[here]
        * demand.willingness(there, here)
    }
  }

  flow
}

// Adds up, a tick at a time, the people who are expected to leave a dock and to reach it between
// two times. A ride takes half an hour.
fn expected_between(shares: [Flow], start: Tick, end: Tick) -> Flow {
  var flow = Flow {}
  for rush in Rush.all {
    for tick in start..end {
      flow.out += shares[Int(rush)].out * rush.rate(tick) / 600.0
      flow.back += shares[Int(rush)].back * rush.rate(tick - 300) / 600.0
    }
  }

  flow
}

fn rise_between(shares: [Flow], start: Tick, end: Tick) -> F64 {
  flow = expected_between(shares, start, end)
  flow.back - flow.out
}

// The forecast goes by the rate in the middle of each hour, and rounds its running total. That can
// be up to a bike further from the total over every tick.
test "hour by hour, each dock's forecast follows what's expected there" {
  forecast = Forecast(first_docks)
  for dock in first_docks {
    shares = Rush.all.map(rush => shares_at(dock, rush))
    for now in [0, 3_700, 5_000, 9_450, 13_000, 1_000 * clock.ticks_per_day + 4_200] {
      var forecast_total = 0.0, by_mid_hours = 0.0, by_ticks = 0.0
      for hour, change in forecast.changes(dock, now) {
        start = now + hour * 600
        forecast_total += F64(change)
        by_mid_hours += 600.0 * rise_between(shares, start + 300, start + 301)
        by_ticks += rise_between(shares, start, start + 600)
        expect (forecast_total - by_mid_hours).abs() <= 0.5001
        expect (forecast_total - by_ticks).abs() < 1.5
      }
    }

    (said, day) = (forecast.daily_flow(dock), expected_between(shares, 0, clock.ticks_per_day))
    expect (said.out - day.out).abs() < 0.5 and (said.back - day.back).abs() < 0.5
  }
}
