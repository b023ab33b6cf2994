import ./naming { corner, corners_along }
import ./streets { corner_count }
import ./terrain

type CornerId = Int where 0 <= it < corner_count

fn effort(way: [Int]) -> F32 {
  var total: F32 = 0
  for k in 1..way.size {
    total += streets.distance(way[k - 1], way[k]) + 2 * max(streets.climb(way[k - 1], way[k]), 0)
  }

  total
}

test "every corner is on dry land, and can be reached along streets" {
  for to in 0..corner_count {
    expect terrain.inland(corners[to].at) > 2
    way = route(0, to)
    expect way.first() == 0 and way.last() == to
    for k in 1..way.size { expect corners[way[k]].neighbors.has(way[k - 1]) }
  }
}

test "the quay is at sea level, and the hills are far above it" {
  for id in corners_along("Quay") { expect corners[id].height < 1 }
  expect terrain.height(terrain.windmill_hill.top) > 100
}

test "someone who minds climbing goes round a hill, and not over it" {
  (west, east) = (corner("Terrace & 10th"), corner("Terrace & 15th"))
  expect route(west, east).any(corner => corners[corner].height > 70)
  expect route(west, east, climb_cost: 2).all(corner => corners[corner].height < 45)
}

test "no way is made cheaper by coming in along another street" (from: CornerId, to: CornerId) {
  best = effort(route(from, to, climb_cost: 2))
  for neighbor in corners[to].neighbors {
    expect best <= effort(route(from, neighbor, climb_cost: 2) + [to]) + 0.01
  }
}

test "a journey never jumps, and ends at its destination" (from: CornerId, to: CornerId) {
  var journey = Journey(from, to)
  expect journey.position() == corners[from].at
  while not journey.has_arrived() {
    before = journey.position()
    journey.advance(2)
    expect (journey.position() - before).length() < 2.001
  }

  expect journey.position() == corners[to].at
}
