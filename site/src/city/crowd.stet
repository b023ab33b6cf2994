// The people who come to the city, who are the same under every plan.
import random { Rng }
import ./clock { Tick, ticks_per_hour }
import ./demand { Wish }

// The page's town and every trial draw their people from this.
pub const city_seed = 1

// The first morning begins here, with the docks evenly stocked.
pub const dawn: Tick = 5 * ticks_per_hour

// The people of one tick, and the random numbers that are left for the next.
pub fn draw_people(take rng: Rng, tick: Tick) -> (List<Wish>, Rng) {
  wishes = demand.wishes(edit rng, tick)
  (wishes, rng)
}

// The city's random numbers as they stand at a tick. No dock or round comes into this.
pub spec fn chances_at(tick: Tick) -> Rng {
  decreases max(tick, 0)

  if tick <= dawn { random.new(city_seed) } else { draw_people(chances_at(tick - 1), tick - 1).1 }
}

// The people who come to want a bike in the city during a tick.
pub spec fn people_at(tick: Tick) -> [Wish] { draw_people(chances_at(tick), tick).0 }
