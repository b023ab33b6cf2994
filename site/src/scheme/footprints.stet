// The footprints of people who wanted a bike and had to walk. Each walker treads in the steps of
// those who went the same way, so prints deepen in place of piling up, and none is ever removed.
import shading { Vec2 }
import ../city/clock { Tick, ticks_per_hour }
import ../city/journey { Journey }
import ../city/streets { corners }

const stride: F32 = 1.15
const half_life = 5 * ticks_per_hour

// `treads` counts every foot that has landed here, and `recent` is the same count with the older
// ones fading from it, as it stood at `last_trodden`.
pub data Print { at: Vec2, heading: Vec2, treads: Int = 0, recent: F32 = 0, last_trodden: Tick = 0 }

pub fn Print.freshness(self, now: Tick) -> F32 { fade(@recent, F32(now - @last_trodden)) }

pub fn fade(amount: F32, ticks: F32) -> F32 { amount * F32(0.5).pow(ticks / F32(half_life)) }

// A print is known by the corners behind it and ahead of it, and its number along that street.
pub type Footprints { pub readonly prints: Map<(Int, Int, Int), Print> = Map() }

pub fn Footprints.new() -> Footprints { Footprints {} }

// Whether every earlier print is still here, in the same place and at least as deep.
pub spec fn Footprints.keeps(self, earlier: Footprints) -> Bool {
  every step, was in earlier.prints {
    @prints.get(step) is some(print)
      and identical(print.at, was.at)
      and identical(print.heading, was.heading)
      and print.treads >= was.treads
  }
}

// Moves a walker on by less than a stride, and leaves a print if a foot comes down.
pub fn Footprints.walk(edit self, edit journey: Journey, distance: F32, now: Tick) {
  claim @keeps(old self)

  before = footfall(journey)
  journey.advance(distance)
  after = footfall(journey)
  if after == before or journey.has_arrived() { return }

  (behind, _, number) = after
  edit print =
    @prints.get_or_insert(after, untrodden(corners[behind].at, journey.heading(), number))
  print.treads += 1
  print.recent = print.freshness(now) + 1
  print.last_trodden = now
}

fn footfall(journey: Journey) -> (Int, Int, Int) {
  (behind, ahead) = journey.street()
  (behind, ahead, (journey.along / stride).to_int_clamped())
}

// Walkers keep to the right, and their feet fall on either side of their line.
fn untrodden(corner: Vec2, heading: Vec2, number: Int) -> Print {
  aside: F32 = if number % 2 == 0 { 0.2 } else { 0.66 }
  Print { at: corner + heading * (F32(number) * stride) + heading.perpendicular() * aside, heading }
}
