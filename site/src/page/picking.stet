// What's under the pointer.
import shading { Vec2, vec2 }
import ../city/streets { corner_count }
import ../draw/docks { dial_center, dial_radius }
import ../draw/paint { line }
import ../draw/stage { corner_in_picture }
import ../rules/fleet { Fleet }

// A dock can be picked by its dial or by its post. A dial hides whatever stands behind it.
pub fn dock_at(place: Vec2, fleet: Fleet) -> Int? {
  docks = fleet.docks.keys()
  dials_here = docks.filter(dock => (place - dial_center(dock)).length() <= dial_radius)
  if dials_here.max_by(dock => dial_center(dock).y) is some(in_front) { return in_front }

  nearest = try docks.min_by(dock => distance_to_dock(place, dock))
  if distance_to_dock(place, nearest) < dial_radius + 0.5 { nearest } else { none }
}

// In the map's units. It's about a pixel when a large window is zoomed right in.
const stride: F32 = 0.025

// The docks that come under a pointer as it goes straight from one place to another, in that order.
pub fn docks_along(from: Vec2, to: Vec2, fleet: Fleet) -> List<Int> {
  strides = (F64((to - from).length() / stride).to_int() else panic("a place is finite")) + 1
  var docks = List<Int>()
  for taken in 1..=strides {
    dock = dock_at(from.mix(to, F32(taken) / F32(strides)), fleet) else continue
    if not docks.has(dock) { docks.push(dock) }
  }

  docks
}

fn distance_to_dock(place: Vec2, dock: Int) -> F32 {
  line(place, dial_center(dock), corner_in_picture(dock) - vec2(0, 1), 0)
}

// It's none out at sea, or in the country.
pub fn corner_at(place: Vec2) -> Int? {
  distances = List.filled_by(corner_count, corner => (corner_in_picture(corner) - place).length())
  least = try distances.min_by(distance => distance)
  if least < 8 { distances.find(least) } else { none }
}
