// The vans, the lines of their rounds, and the bikes that fly between a van and a dock.
import gpu
import graphics as g
import shading { Quad, Rgb, Rgba, Vec2, abs, floor, smoothstep, srgb, vec2, white }
import ../city/clock { Tick }
import ../city/streets { corners }
import ../rules/fleet { VanId }
import ../scheme/scheme { Scheme }
import ../scheme/vans { Van, Visit, ticks_per_bike }
import ./docks { dial_center }
import ./inks
import ./paint { Paint, box, circle, upright }
import ./people { Pose, bicycle }
import ./roads { Stroke }
import ./stage { Stage, corner_in_picture, lamplight }

// A van is drawn low on its street, so that a dock's dial doesn't hide it at a stop.
const sink: Vec2 = vec2(0, 1.7)

const windshield = srgb(0xd7eef5)
const empty_rack = srgb(0xe4e1d8)

// Each van's line is shifted a little, so that all of them show along a street that they share.
pub fn round_line(id: VanId, van: Van, radius: F32) -> List<Stroke> {
  shift = vec2(0.6, 0.6) * F32(id - 1)
  var strokes = List<Stroke>()
  for k in 1..van.circuit.size {
    (from, to) = (corners[van.circuit[k - 1]].at, corners[van.circuit[k]].at)
    strokes.append(roads.drape(from + shift, to + shift, radius, inks.vans[id]))
  }

  strokes
}

data Truck { pose: Pose, color: Rgb, load: F32 }

pub fn draw(edit pass: g.RenderPass, scheme: Scheme, stage: Stage) {
  trucks = List.filled_by(scheme.vans.size, id => Truck {
    pose: Pose.of(scheme.vans[id].journey),
    color: inks.vans[id],
    load: F32(scheme.fleet.loads[id]),
  })

  pass.draw_quads(
    gpu.Buffer.of(trucks),
    :premultiplied,
    truck => Quad.square(truck.pose.foot + sink, 9),
    (pixel, truck) => truck.color_at(truck.pose.local(pixel.position_2d() - sink), stage),
  )
}

fn Truck.color_at(self, p: Vec2, stage: Stage) -> Rgba {
  cargo = box(p, vec2(-0.8, 2.05), vec2(2, 1.5), rounding: 0.3)
  cab = max(
    box(p, vec2(1.8, 1.7), vec2(1.1, 1.15), rounding: 0.3),
    (p - vec2(2.9, 1.7)).dot(vec2(0.87, 0.5)),
  )
  wheels = circle(vec2(abs(p.x), p.y), vec2(1.7, 0.58), 0.58)

  var paint = Paint { pixel: stage.pixel }
  paint.fill(min(min(cargo, cab), wheels) - 0.22, white)
  paint.fill(min(cargo, cab), @color)
  paint.fill(max(cab + 0.22, max(1.8 - p.y, 1.4 - p.x)), windshield)
  paint.fill(box(p, vec2(-0.8, 2.2), vec2(1.6, 1.02), rounding: 0.2), white)

  // The side has a spot for each of the twelve bikes that it can carry, and fills from the floor.
  (rack, spacing) = (p - vec2(-2.32, 1.24), vec2(0.76, 0.64))
  cell = (rack / spacing).map(floor).max(Vec2.zero()).min(vec2(3, 2))
  is_loaded = cell.y * 4 + cell.x < @load
  paint.fill(
    circle(rack, (cell + 0.5) * spacing, 0.29),
    if is_loaded { inks.bike } else { empty_rack },
  )
  paint.fill(wheels, inks.outline)
  paint.fill(wheels + 0.36, white)
  paint.light(stage.spotlight())

  beam = max(abs(p.y - 1.1) - (p.x - 2.4) * 0.25, 2.9 - p.x)
  paint.fill(beam, lamplight, opacity: smoothstep(8, 2.5, p.x) * stage.night * 0.7)
  paint.color
}

const flight_ticks = 16

// The bikes change hands as the van arrives, and are then shown flying across one after another.
pub fn bikes_in_flight(visit: Visit, now: Tick) -> List<Vec2> {
  (van, dial) = (corner_in_picture(visit.dock) + sink, dial_center(visit.dock))
  var places = List<Vec2>()
  for bike in 0..visit.left.abs() {
    progress = F32(now - visit.tick - bike * ticks_per_bike) / F32(flight_ticks)
    if not (0 < progress < 1) { continue }
    arc = vec2(-24, -5) * (progress * (1 - progress))
    places.push(van.mix(dial, if visit.left > 0 { progress } else { 1 - progress }) + arc)
  }

  places
}

pub fn draw_loading(edit pass: g.RenderPass, scheme: Scheme, now: Tick, stage: Stage) {
  visits = scheme.vans.filter_map(van => van.last_visit)
  pass.draw_quads(
    gpu.Buffer.of(visits.flat_map(visit => bikes_in_flight(visit, now))),
    :premultiplied,
    place => Quad.square(place, 2.2),
    (pixel, place) => {
      shape = bicycle(upright(pixel.position_2d(), place))
      var paint = Paint { pixel: stage.pixel }
      paint.fill(shape - 0.2, white)
      paint.fill(shape, inks.bike)
      paint.color
    },
  )
}
