// People who wanted a bike, and got none.
import ../city/clock { Tick }
import ../city/journey { Journey }
import ./footprints { Footprints }

// In units for each tick.
const speed: F32 = 0.06

pub data Walker { journey: Journey, look: F32 }

pub fn Walker.walk(edit self, edit footprints: Footprints, now: Tick) {
  footprints.walk(edit @journey, speed, now)
}
