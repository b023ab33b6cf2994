// Which dock serves each corner, and so what rises and falls each dock can expect.
import ../city/clock { Tick, ticks_per_hour }
import ../city/demand { Rush }
import ../city/streets { corner_count }

// Nobody walks farther than this to a dock, or from one.
const reach: F32 = 18

// A bike that arrives now set out about this long ago.
const usual_ride = ticks_per_hour / 2

pub const hours_ahead = 6

pub fn nearest_dock(corner: Int, docks: [Int]) -> Int? {
  claim match result {
    some(nearest) => docks.has(nearest)
      and streets.distance(corner, nearest) <= reach
      and not docks.any(dock => streets.distance(corner, dock) < streets.distance(corner, nearest))
    none => not docks.any(dock => streets.distance(corner, dock) <= reach)
  }

  nearest = try docks.min_by(dock => streets.distance(corner, dock))
  if streets.distance(corner, nearest) <= reach { nearest } else { none }
}

// The people who want a bike from one dock, and those who want to bring one to it.
pub data Flow { out: F64 = 0.0, back: F64 = 0.0 }

// `flows` has a list for each rush, with each corner's shares of its people.
pub type Forecast { nearest_docks: List<Int?>, flows: List<List<Flow>> }

pub fn Forecast.new(docks: [Int]) -> Forecast {
  claim every corner in 0..corner_count { result.dock_for(corner) == nearest_dock(corner, docks) }

  nearest_docks = List.filled_by(corner_count, corner => nearest_dock(corner, docks))
  var forecast = Forecast { nearest_docks, flows: [] }
  forecast.flows = Rush.all.map(rush => forecast.flows_of(rush))
  forecast
}

// The dock that people on this corner use, if one is within reach.
pub fn Forecast.dock_for(self, corner: Int) -> Int? { @nearest_docks[corner] }

fn Forecast.flows_of(self, rush: Rush) -> List<Flow> {
  var flows = List.filled(corner_count, Flow {})
  for from, from_share in rush.from.shares() {
    start = @dock_for(from) else continue
    for to, to_share in rush.to.shares() {
      end = @dock_for(to) else continue
      if end == start { continue }
      share = from_share * to_share * demand.willingness(from, to)
      flows[start].out += share
      flows[end].back += share
    }
  }

  flows
}

// How many more bikes an hour people want to bring to a dock than to take from it.
fn Forecast.rise(self, dock: Int, tick: Tick) -> F64 {
  Rush.all.sum(rush => {
    flow = @flows[Int(rush)][dock]
    flow.back * rush.rate(tick - usual_ride) - flow.out * rush.rate(tick)
  })
}

pub fn Forecast.daily_flow(self, dock: Int) -> Flow {
  Flow {
    out: Rush.all.sum(rush => @flows[Int(rush)][dock].out * rush.people_a_day()),
    back: Rush.all.sum(rush => @flows[Int(rush)][dock].back * rush.people_a_day()),
  }
}

// The rise or fall in each of the coming hours. It's the running total that's rounded, so that a
// slow trickle still adds up to whole bikes.
pub fn Forecast.changes(self, dock: Int, now: Tick) -> List<Int> {
  var changes = List<Int>(), expected = 0.0, counted = 0
  for hour in 0..hours_ahead {
    expected += @rise(dock, now + hour * ticks_per_hour + ticks_per_hour / 2)
    rounded = expected.round().to_int_clamped()
    changes.push(rounded - counted)
    counted = rounded
  }

  changes
}
