// Who wants to ride where, and when. As many people go up the hills as come down, but most of those
// who face a climb take the tram. That reluctance is all that makes the bikes roll downhill.
import math { pi }
import random { Rng }
import shading { vec2 }
import ./clock { Tick }
import ./streets { corners }
import ./terrain

pub type Place = home | work | seafront | anywhere

// Each rush is a bell curve, which reaches `peak_rate` people an hour at `peak_hour`.
pub table Rush | from: Place | to: Place | peak_hour: F64 | spread: F64 | peak_rate: F64 {
  commute      | :home       | :work     | 8.3            | 1.6         | 100.0
  errands      | :anywhere   | :anywhere | 13.0           | 5.5         | 62.0
  homeward     | :work       | :home     | 17.3           | 1.6         | 100.0
  night_out    | :home       | :seafront | 19.5           | 1.7         | 48.0
  nightcap     | :seafront   | :home     | 23.5           | 2.4         | 34.0
}

// The share of the people bound for this kind of place who go to each corner.
pub fn Place.shares(self) -> [F64] { all_shares[Int(self)] }

const all_shares: List<List<F64>> = Place.all.map(place => {
  total = corners.sum(corner => place.pull(corner))
  corners.map(corner => place.pull(corner) / total)
})

fn Place.pull(self, corner: streets.Corner) -> F64 {
  match self {
    :home => 0.6 + F64(corner.height) / 60.0
    :work => 0.03 + bell(F64((corner.at - vec2(73, 76)).length()) / 24.0)
    :seafront => bell(F64(terrain.inland(corner.at)) / 12.0)
    :anywhere => 1.0
  }
}

fn bell(x: F64) -> F64 { (-x * x).exp() }

// The people an hour who set out, by bike or not.
pub fn Rush.rate(self, tick: Tick) -> F64 {
  hours_apart = (clock.hour_of_day(tick) - @peak_hour).abs()
  @peak_rate * bell(min(hours_apart, 24.0 - hours_apart) / @spread)
}

// The area under the bell curve.
pub fn Rush.people_a_day(self) -> F64 { @peak_rate * @spread * F64(pi).sqrt() }

// Everyone is happy to coast down, and each climb of this many meters puts off half of the rest.
const halving_climb = 22.0

// Nobody wants a bike for a trip that's shorter than this.
const shortest_ride = 22

// The chance that someone who makes this trip wants a bike for it.
pub fn willingness(from: Int, to: Int) -> F64 {
  if streets.distance(from, to) < shortest_ride { return 0.0 }
  0.5.pow(F64(max(streets.climb(from, to), 0)) / halving_climb)
}

// Someone who wants a bike. `look` is a random number that decides their looks and their fitness.
pub data Wish { from: Int, to: Int, look: F32 = 0 }

// The people who come to want a bike during one tick.
pub fn wishes(edit rng: Rng, tick: Tick) -> List<Wish> {
  var found = List<Wish>()
  for rush in Rush.all {
    if not rng.chance(rush.rate(tick) / F64(clock.ticks_per_hour)) { continue }
    from = rush.from.pick(edit rng)
    to = rush.to.pick(edit rng)
    if rng.chance(willingness(from, to)) { found.push(Wish { from, to, look: F32(rng.float()) }) }
  }

  found
}

fn Place.pick(self, edit rng: Rng) -> Int {
  rng.weighted(@shares()) else panic("every kind of place is found somewhere")
}
