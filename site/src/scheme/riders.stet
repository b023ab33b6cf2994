// People on bikes. They coast down, toil up, and ride on to another dock when theirs is full.
import shading { clamp, fract, mix }
import ../city/journey { Journey }
import ../city/streets
import ../rules/fleet { Fleet }

// A rider goes this many units out of the way to save a meter of climbing.
const climb_cost: F32 = 0.8

// In units for each tick.
pub const level_speed: F32 = 0.14

// A rider is diverted once their own dock has turned them away.
pub data Rider {
  journey: Journey,
  look: F32,
  speed: F32 = 0,
  is_diverted: Bool = false,
  ticks_to_wait: Int = 0,
}

pub fn Rider.new(from: Int, to: Int, look: F32) -> Rider {
  Rider { journey: Journey(from, to, climb_cost: climb_cost), look }
}

// Someone who takes a bike from a dock that has closed. They wait their turn, and then ride on as
// anyone would who arrived there.
pub fn Rider.of_staff(dock: Int, place_in_line: Int) -> Rider {
  Rider { journey: Journey(dock, dock), look: 0, ticks_to_wait: place_in_line * 12 }
}

pub fn Rider.has_arrived(self) -> Bool { @ticks_to_wait == 0 and @journey.has_arrived() }

pub fn Rider.pedal(edit self) {
  @ticks_to_wait = max(@ticks_to_wait - 1, 0)
  fitness = 0.85 + fract(@look * 13) * 0.3
  wanted = level_speed * fitness * clamp(1 - @journey.grade() * 0.35, 0.45, 1.9)
  @speed = mix(@speed, wanted, 0.06)
  @journey.advance(@speed)
}

// Heads for the nearest dock that has room now, though it may have none on arrival.
pub fn Rider.ride_on(edit self, fleet: Fleet) {
  here = @journey.destination()
  next = fleet.docks.keys()
      .filter(dock => fleet.has_room(dock))
      .min_by(dock => streets.distance(here, dock))
    else panic("the docks have a slot for every bike")
  @journey = Journey(here, next, climb_cost: climb_cost)
  @is_diverted = true
}
