// The riders and the walkers, who are seen from the side.
import gpu
import graphics as g
import shading {
  Quad, Rgb, Rgba, Vec2, abs, clamp, direction, fract, sin, smoothstep, srgb, vec2, white,
}
import ../city/journey { Journey }
import ../scheme/riders { Rider, level_speed }
import ../scheme/walkers { Walker }
import ./inks
import ./paint { Paint, circle, line, ring, upright }
import ./stage { Stage, in_picture, lamplight }

const pale_skin = srgb(0xf6d3b3)
const dark_skin = srgb(0x6b4229)

// How a traveler stands in the picture. `facing` is 1 for east and -1 for west, and `tilt` is the
// angle in radians by which they point uphill.
pub data Pose { foot: Vec2, facing: F32, tilt: F32 }

pub fn Pose.of(journey: Journey) -> Pose {
  Pose {
    foot: in_picture(journey.position() + journey.heading().perpendicular() * 0.3) + vec2(0, 0.4),
    facing: if journey.heading().x < 0 { -1 } else { 1 },
    tilt: clamp(journey.grade() * 0.14, -0.5, 0.5),
  }
}

// A place in the picture from the traveler's side, with x running forward and y up.
pub fn Pose.local(self, place: Vec2) -> Vec2 {
  (upright(place, @foot) * vec2(@facing, 1)).rotate(direction(-@tilt))
}

// `stride` is the angle of the pedals or the legs, and `haste` is 1 for a rider who's freewheeling.
data Figure { pose: Pose, shirt: Rgb, skin: Rgb, stride: F32, haste: F32 = 0 }

fn Figure.riding(rider: Rider) -> Figure {
  haste = smoothstep(1.15, 1.6, rider.speed / level_speed)
  Figure {
    pose: Pose.of(rider.journey),
    shirt: if rider.is_diverted { inks.overflow } else { inks.bike },
    skin: pale_skin.mix(dark_skin, rider.look),
    stride: if haste > 0.2 { 0 } else { rider.journey.traveled * 1.9 },
    haste,
  }
}

fn Figure.walking(walker: Walker) -> Figure {
  Figure {
    pose: Pose { ..Pose.of(walker.journey), tilt: 0 },
    shirt: inks.walker,
    skin: pale_skin.mix(dark_skin, walker.look),
    stride: walker.journey.traveled * 2.7,
  }
}

pub fn draw_riders(edit pass: g.RenderPass, riders: [Rider], stage: Stage) {
  pass.draw_quads(
    gpu.Buffer.of(riders.map(Figure.riding).sorted_by(figure => figure.pose.foot.y)),
    :premultiplied,
    figure => Quad.square(figure.pose.foot - vec2(0, 1), 4),
    (pixel, figure) => figure.rider_color(figure.pose.local(pixel.position_2d()), stage),
  )
}

pub fn draw_walkers(edit pass: g.RenderPass, walkers: [Walker], stage: Stage) {
  pass.draw_quads(
    gpu.Buffer.of(walkers.map(Figure.walking).sorted_by(figure => figure.pose.foot.y)),
    :premultiplied,
    figure => Quad.square(figure.pose.foot - vec2(0, 2), 2.5),
    (pixel, figure) => figure.walker_color(figure.pose.local(pixel.position_2d()), stage),
  )
}

// The shape of a bicycle that's three units long.
pub fn bicycle(p: Vec2) -> F32 {
  (back, front, crank) = (vec2(-0.85, 0.6), vec2(0.85, 0.6), vec2(-0.1, 0.6))
  (saddle, bars) = (vec2(-0.35, 1.3), vec2(0.55, 1.55))
  wheels = ring(vec2(abs(p.x), p.y), front, 0.52, 0.11)
  rear = min(line(p, back, saddle, 0.08), line(p, back, crank, 0.08))
  fore = min(line(p, crank, vec2(0.6, 1.3), 0.1), line(p, front, bars, 0.09))
  min(wheels, min(rear, fore))
}

fn Figure.rider_color(self, p: Vec2, stage: Stage) -> Rgba {
  // Riders crouch as they gather speed.
  (hip, shoulder) = (vec2(-0.35, 1.55), vec2(0, 2.25).mix(vec2(0.3, 1.95), @haste))
  pedal = vec2(-0.1, 0.62) + direction(-@stride) * 0.27
  knee = hip.mix(pedal, 0.5) + vec2(0.35, 0.1)
  leg = min(line(p, hip, knee, 0.15), line(p, knee, pedal, 0.12))
  body = min(line(p, hip, shoulder, 0.26), line(p, shoulder, vec2(0.6, 1.55), 0.1))
  head = circle(p, shoulder + vec2(0.22, 0.5), 0.33)
  bike = bicycle(p)

  var paint = Paint { pixel: stage.pixel }
  streaks = line(vec2(p.x, abs(abs(p.y - 1.4) - 0.25)), vec2(-3.6, 0.25), vec2(-1.6, 0.25), 0.07)
  paint.fill(streaks, @shirt, opacity: @haste * smoothstep(-3.6, -1.6, p.x))
  paint.fill(min(min(bike, leg), min(body, head)) - 0.17, white, opacity: 0.9)
  paint.fill(bike, @shirt)
  paint.fill(leg, inks.outline)
  paint.fill(body, @shirt)
  paint.fill(head, @skin)
  paint.fill(max(head - 0.04, shoulder.y + 0.56 - p.y), inks.outline)
  paint.light(stage.spotlight())

  headlamp = smoothstep(3.8, 0.8, p.x) * stage.night
  paint.fill(abs(p.y - 1.3) - (p.x - 0.7) * 0.25, lamplight, opacity: headlamp * 0.6)
  paint.color
}

fn Figure.walker_color(self, p: Vec2, stage: Stage) -> Rgba {
  swing = sin(@stride) * 0.45
  (hip, shoulder) = (vec2(0, 1.05), vec2(0.12, 1.7))
  legs = line(vec2(abs(p.x), p.y), hip, vec2(abs(swing), 0.1), 0.13)
  body = min(line(p, hip, shoulder, 0.3), line(p, shoulder, vec2(swing, 1), 0.11))
  head = circle(p, shoulder + vec2(0.16, 0.55), 0.33)

  var paint = Paint { pixel: stage.pixel }
  paint.fill(min(legs, min(body, head)) - 0.17, white, opacity: 0.9)
  paint.fill(legs, inks.outline)
  paint.fill(body, @shirt)
  paint.fill(head, @skin)

  // A small black cloud follows them for the first few streets.
  q = vec2(abs(p.x - 0.2), p.y - 3.3)
  cloud = min(line(q, vec2(0, 0), vec2(0.45, 0), 0.26), circle(q, vec2(0, 0.22), 0.38))
  paint.fill(cloud, inks.outline, opacity: smoothstep(55, 35, @stride) * 0.9)
  paint.light(stage.spotlight())
  paint.color
}
