// Marks on the map that help the user to plan.
import shading { Rgb, Vec2, white }
import ../city/streets { corner_count }
import ../scheme/forecast { nearest_dock }
import ../scheme/scheme { Scheme }
import ./docks { Dial }
import ./inks
import ./roads { Stroke }
import ./stage { corner_in_picture }

// `dock` is joined to the corners that it serves, and `site` is a corner where a new one might go.
// The gaps are the corners that have no dock within reach.
pub data Guides { dock: Int? = none, site: Int? = none, shows_gaps: Bool = false }

pub fn Guides.strokes(self, scheme: Scheme) -> List<Stroke> {
  hub = if @site is none { @dock } else { @site }
  if hub is none and not @shows_gaps { return [] }
  var docks = scheme.fleet.docks.keys(), strokes = List<Stroke>()
  if @site is some(site) { docks.push(site) }

  for corner in 0..corner_count {
    place = corner_in_picture(corner)
    match nearest_dock(corner, docks) {
      some(dock) if dock == hub => {
        strokes.push(Stroke { from: place, to: corner_in_picture(dock), radius: 0.14, color: inks.outline })
        strokes.append(dot(place, 0.65, inks.outline))
      }
      none if @shows_gaps => strokes.append(dot(place, 1.2, inks.walker))
      else => {}
    }
  }

  strokes
}

fn dot(place: Vec2, radius: F32, color: Rgb) -> List<Stroke> {
  center = Stroke { from: place, to: place, radius, color }
  [Stroke { ..center, radius: radius + 0.3, color: white }, center]
}

// A ghost of the dock that a click would add.
pub fn Guides.dials(self, scheme: Scheme) -> List<Dial> {
  site = @site else return []
  if scheme.fleet.docks.has(site) { return [] }
  [Dial { ..Dial.of(site, 0), rim: inks.bike, opacity: 0.75 }]
}
