// Marks on the map that help the user to plan.
import shading { Rgb, Vec2, white }
import ../city/streets { corner_count }
import ../rules/fleet { VanId }
import ../scheme/forecast { nearest_dock }
import ../scheme/scheme { Scheme }
import ./docks { Dial }
import ./inks
import ./roads { Stroke }
import ./stage { corner_in_picture }

// `dock` is joined to the corners that it serves, and `site` is a corner where a new one might go.
// The gaps are the corners that have no dock within reach. `van` is the one whose round is being
// drawn, and `thread` is the line that the drag has made so far.
pub data Guides {
  dock: Int? = none,
  site: Int? = none,
  shows_gaps: Bool = false,
  van: VanId? = none,
  thread: List<Vec2> = [],
}

pub fn Guides.strokes(self, scheme: Scheme) -> List<Stroke> {
  van = @van else return @coverage(scheme)
  join_up(@thread, 0.8, white) + join_up(@thread, 0.5, inks.vans[van])
}

fn join_up(places: [Vec2], radius: F32, color: Rgb) -> List<Stroke> {
  List.filled_by(max(places.size - 1, 0), k => Stroke {
    from: places[k],
    to: places[k + 1],
    radius,
    color,
  })
}

fn Guides.coverage(self, scheme: Scheme) -> List<Stroke> {
  hub = if @site is none { @dock } else { @site }
  if hub is none and not @shows_gaps { return [] }
  var docks = scheme.fleet.docks.keys(), strokes = List<Stroke>()
  if @site is some(site) { docks.push(site) }

  for corner in 0..corner_count {
    place = corner_in_picture(corner)
    match nearest_dock(corner, docks) {
      some(dock) if dock == hub => {
        strokes.push(Stroke {
          from: place,
          to: corner_in_picture(dock),
          radius: 0.14,
          color: inks.outline,
        })

        strokes.append(dot(place, 0.65, inks.outline))
      }
      none if @shows_gaps => strokes.append(dot(place, 1.2, inks.walker))
      else => {}
    }
  }

  strokes
}

fn dot(place: Vec2, radius: F32, color: Rgb) -> List<Stroke> {
  center = Stroke { from: place, to: place, radius, color }
  [Stroke { ..center, radius: radius + 0.3, color: white }, center]
}

// A ghost of the dock that a click would add.
pub fn Guides.dials(self, scheme: Scheme) -> List<Dial> {
  site = @site else return []
  if scheme.fleet.docks.has(site) { return [] }
  [Dial { ..Dial.of(site, 0), rim: inks.bike, opacity: 0.75 }]
}
