// Finding a way through the streets, and following it.
import shading { Vec2 }
import ./streets { corners }

// The corners on the cheapest way between two, including both. A street costs its length, and
// `climb_cost` more for each meter that it rises.
pub fn route(from: Int, to: Int, climb_cost: F32 = 0) -> List<Int> {
  claim result.first() == from and result.last() == to

  var costs = List<F32>.filled(corners.size, 1e9), came_from = List.filled(corners.size, from)
  var frontier = Heap<(F32, Int)>()
  costs[from] = 0
  frontier.push((0, from), is_cheaper)
  while frontier.pop(is_cheaper) is some((cost, here)) and here != to {
    for next in corners[here].neighbors {
      total = cost + streets.distance(here, next) + max(streets.climb(here, next), 0) * climb_cost
      if total >= costs[next] { continue }
      costs[next] = total
      came_from[next] = here
      frontier.push((total, next), is_cheaper)
    }
  }

  trace_back(came_from, from, to)
}

fn is_cheaper(a: (F32, Int), b: (F32, Int)) -> Bool { a.0 < b.0 }

fn trace_back(came_from: [Int], from: Int, to: Int) -> List<Int> {
  claim result.first() == from and result.last() == to

  var way: List<Int> = [to], here = to
  while here != from {
    invariant way.first() == to and way.last() == here

    here = came_from[here]
    way.push(here)
  }

  way.reversed()
}

// Someone's progress along a route. They're `along` units past the corner `way[leg]`.
pub type Journey {
  way: List<Int>,
  leg: Int = 0,
  pub readonly along: F32 = 0,
  pub readonly traveled: F32 = 0,
}
  claim 0 <= @leg < @way.size

pub fn Journey.new(from: Int, to: Int, climb_cost: F32 = 0) -> Journey {
  claim result.street().0 == from and result.destination() == to

  Journey { way: route(from, to, climb_cost: climb_cost) }
}

pub fn Journey.has_arrived(self) -> Bool { @leg == @way.size - 1 }
pub fn Journey.destination(self) -> Int { @way[@way.size - 1] }

// The corners behind and ahead, which are both the destination once it's reached.
pub fn Journey.street(self) -> (Int, Int) { (@way[@leg], @way.get(@leg + 1) else @way[@leg]) }

pub fn Journey.heading(self) -> Vec2 {
  (behind, ahead) = @street()
  (corners[ahead].at - corners[behind].at).normalize_or_zero()
}

pub fn Journey.position(self) -> Vec2 { corners[@way[@leg]].at + @heading() * @along }

// The meters that the street rises in each unit of its length.
pub fn Journey.grade(self) -> F32 {
  if @has_arrived() { return 0 }
  (behind, ahead) = @street()
  streets.climb(behind, ahead) / streets.distance(behind, ahead)
}

pub fn Journey.advance(edit self, distance: F32) {
  claim @destination() == old @destination()

  @along += distance
  @traveled += distance
  while not @has_arrived() {
    length = streets.distance(@way[@leg], @way[@leg + 1])
    if @along < length { return }
    @along -= length
    @leg += 1
  }

  @along = 0
}

// Goes on to the next corner, and from there takes the shortest way to somewhere else.
pub fn Journey.divert(edit self, to: Int) {
  claim @destination() == to

  (behind, ahead) = @street()
  @way = if @along == 0 { route(behind, to) } else { [behind] + route(ahead, to) }
  @leg = 0
}
