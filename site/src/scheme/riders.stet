// People on bikes. They coast down, toil up, and ride on to another dock when theirs is full.
import shading { clamp, fract, mix }
import ../city/journey { Journey }
import ../city/streets
import ../rules/fleet { Fleet, a_rider_can_always_park }

// A rider goes this many units out of the way to save a meter of climbing.
const climb_cost: F32 = 0.8

// In units for each tick.
pub const level_speed: F32 = 0.14

// A rider is diverted once their own dock has turned them away.
pub data Rider {
  journey: Journey,
  look: F32,
  speed: F32 = 0,
  is_diverted: Bool = false,
  is_staff: Bool = false,
  ticks_to_wait: Int = 0,
}

pub fn Rider.new(from: Int, to: Int, look: F32) -> Rider {
  Rider { journey: Journey(from, to, climb_cost: climb_cost), look }
}

// Someone who takes a bike from a dock that has closed. They wait their turn, and then ride on as
// anyone would who arrived there.
pub fn Rider.of_staff(dock: Int, place_in_line: Int) -> Rider {
  Rider { journey: Journey(dock, dock), look: 0, is_staff: true, ticks_to_wait: place_in_line * 12 }
}

pub fn Rider.has_arrived(self) -> Bool { @ticks_to_wait == 0 and @journey.has_arrived() }

pub fn Rider.pedal(edit self) {
  claim @is_staff == old @is_staff

  @ticks_to_wait = max(@ticks_to_wait - 1, 0)
  fitness = 0.85 + fract(@look * 13) * 0.3
  wanted = level_speed * fitness * clamp(1 - @journey.grade() * 0.35, 0.45, 1.9)
  @speed = mix(@speed, wanted, 0.06)
  @journey.advance(@speed)
}

// Whether a dock has room, and no other that has is nearer to `here`.
pub spec fn is_nearest_with_room(dock: Int, here: Int, fleet: Fleet) -> Bool {
  fleet.has_room(dock) and every other, _ in fleet.docks {
    not (fleet.has_room(other) and streets.distance(here, other) < streets.distance(here, dock))
  }
}

// Heads for the nearest dock that has room now, though it may have none on arrival.
pub fn Rider.ride_on(edit self, fleet: Fleet) {
  proved require fleet.ridden > 0

  // So the panic below is never reached. The exceptions only look corners up by their numbers.
  claim never panics except [journey.route, journey.trace_back, streets.distance]
  spec turned_away_at = old @journey.destination()
  claim @is_diverted and @journey.street().0 == turned_away_at
  claim is_nearest_with_room(@journey.destination(), turned_away_at, fleet)
  claim @is_staff == old @is_staff

  proof a_rider_can_always_park(fleet)
  here = @journey.destination()
  next = fleet.docks.keys()
      .filter(dock => fleet.has_room(dock))
      .min_by(dock => streets.distance(here, dock))
    else panic("the docks have a slot for every bike")
  @journey = Journey(here, next, climb_cost: climb_cost)
  @is_diverted = true
}
