import ../city/journey
import ../city/naming { corner, corners_along }
import ../city/streets { corner_count, corners }

// A rider goes 0.8 of a unit out of the way to save a meter of climbing.
fn effort(from: Int, to: Int) -> F32 {
  streets.distance(from, to) + 0.8 * max(corners[to].height - corners[from].height, 0)
}

fn effort_along(way: [Int]) -> F32 {
  var total: F32 = 0
  for k in 1..way.size { total += effort(way[k - 1], way[k]) }
  total
}

// The least effort that it takes to reach each corner, by trying every street again and again.
fn least_efforts(from: Int) -> List<F32> {
  var least = List<F32>.filled(corner_count, 1e9)
  least[from] = 0
  for _ in 0..corner_count {
    for here, junction in corners {
      for next in junction.neighbors {
        least[next] = min(least[next], least[here] + effort(here, next))
      }
    }
  }

  least
}

fn way_ridden(take rider: Rider) -> List<Int> {
  var way: List<Int> = [rider.journey.street().0]
  while not rider.has_arrived() {
    rider.pedal()
    (behind, _) = rider.journey.street()
    if way.last() != behind { way.push(behind) }
  }

  way
}

const quay_corners = corners_along("Quay")

// Someone who's turned away at `from`, when the only free slot in the city is at `to`.
fn riding_on(from: Int, to: Int) -> Rider {
  others = quay_corners.filter(dock => dock != to)
  var fleet = Fleet.shared_between([to] + others[..8]) else panic("the bikes don't fit")
  expect fleet.hire(to)
  var rider = Rider.of_staff(from, 0)
  rider.ride_on(fleet)
  rider
}

test "riders take the way of least effort, which often isn't the shortest" {
  from = each(corner("Terrace & 10th"), corner("Summit & 1st"), corner("Quay & 15th"))
  least = least_efforts(from)
  var detours = 0
  for to in 0..corner_count {
    for way in [way_ridden(Rider(from, to, 0)), way_ridden(riding_on(from, to))] {
      expect way.first() == from and way.last() == to
      expect (effort_along(way) - least[to]).abs() < 0.01
    }

    if effort_along(journey.route(from, to)) > least[to] + 1 { detours += 1 }
  }

  expect detours >= 10
}
