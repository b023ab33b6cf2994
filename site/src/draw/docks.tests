import ../city/streets { corner_count }
import ../page/picking
import ../rules/fleet { Fleet }

// The dock that's seen at a place, going by what the shader paints. Shadows don't count.
fn dock_seen_at(place: Vec2, docks: [Int]) -> Int? {
  stage = Stage(shading.Camera2d { top_left: Vec2.zero(), size: vec2(1, 1) }, 0.01, 0)
  docks
    .sorted_by(dock => dial_center(dock).y)
    .last_where(
      dock => Dial.of(dock, 1).color_at(upright(place, dial_center(dock)), stage).a > 0.99
    )
}

test "wherever two docks stand, a click on what's drawn of one picks that one" {
  set_time_limit(2m)
  every_corner = List.filled_by(corner_count, corner => corner)
  var places_tried = 0
  for dock in every_corner {
    by_distance = every_corner.sorted_by(other => (dial_center(other) - dial_center(dock)).length())
    for neighbor in by_distance[1..5] {
      pair = [dock, neighbor]
      fleet = Fleet.shared_between(pair[..] + by_distance[corner_count - 7..])
        else panic("nine docks hold the fleet")
      for across in -6..=6 {
        for down in -6..=10 {
          place = dial_center(dock) + vec2(F32(across), F32(down)) * 0.47
          seen = dock_seen_at(place, pair) else continue
          expect picking.dock_at(place, fleet) == seen
          places_tried += 1
        }
      }
    }
  }

  expect places_tried > 50_000
}
