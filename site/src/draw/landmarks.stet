// A castle, an observatory and a windmill for the hilltops, and a lighthouse and boats for the bay.
import gpu
import graphics as g
import shading {
  Rgba, Vec2, abs, cos, direction, fract, sign, sin, smoothstep, srgb, step, vec2, white,
}
import ./paint { Paint, box, circle, line, oval, standing_quad, taper, upright }
import ./stage { Stage, lamplight }

type Kind = castle | observatory | windmill | lighthouse | boat

// `facing` is 1 for east and -1 for west, and passes between them as a boat comes about.
data Landmark { kind: Kind, foot: Vec2, facing: F32 = 1 }

const fixed: List<Landmark> = [
  Landmark { kind: :castle, foot: vec2(23.6, 35.6) },
  Landmark { kind: :observatory, foot: vec2(64, 22.8) },
  Landmark { kind: :windmill, foot: vec2(119.3, 40) },
  Landmark { kind: :lighthouse, foot: vec2(108, 101) },
]

const stone = srgb(0xe6dcc8)
const dark_stone = srgb(0x8b8478)
const brick = srgb(0xc2604a)
const timber = srgb(0x6b4a35)
const copper = srgb(0x7fb7b0)

pub fn is_near(place: Vec2) -> Bool {
  fixed.any(landmark => (landmark.foot - vec2(0, 1) - place).length() < 4.6)
}

// The boats tack to and fro across the bay.
fn boats(seconds: F32) -> List<Landmark> {
  List.filled_by(4, k => {
    phase = seconds * (0.05 - F32(k) * 0.007) + F32(k) * 2.3
    foot = vec2(
      71 + sin(phase) * (11 + F32(k) * 7),
      91 + F32(k) * 4.5 + sin(seconds * 1.5 + F32(k)) * 0.1,
    )
    breadth = min(abs(cos(phase)) * 12 + 0.2, 1)
    Landmark { kind: :boat, foot, facing: if cos(phase) < 0 { -breadth } else { breadth } }
  })
}

pub fn draw(edit pass: g.RenderPass, stage: Stage) {
  pass.draw_quads(
    gpu.Buffer.of(fixed + boats(stage.seconds)),
    :premultiplied,
    landmark => standing_quad(landmark.foot, if landmark.kind == :lighthouse { 24 } else { 4 }, 9),
    (pixel, landmark) => landmark.color_at(upright(pixel.position_2d(), landmark.foot), stage),
  )
}

fn Landmark.color_at(self, p: Vec2, stage: Stage) -> Rgba {
  var paint = Paint { pixel: stage.pixel }
  match @kind {
    :castle => paint_castle(edit paint, p, stage.seconds)
    :observatory => paint_observatory(edit paint, p)
    :windmill => paint_windmill(edit paint, p, stage.seconds)
    :lighthouse => paint_lighthouse(edit paint, p)
    :boat => paint_boat(edit paint, p / vec2(@facing, 1))
  }

  // They're floodlit at night.
  paint.light(stage.tint + lamplight * (stage.night * smoothstep(8, 0, p.y) * 0.4))
  if @kind == :lighthouse { paint_beam(edit paint, p - vec2(0, 5.9), stage) }
  paint.color
}

fn paint_castle(edit paint: Paint, p: Vec2, seconds: F32) {
  mirrored = vec2(abs(p.x), p.y)
  battlements = step(0.5, fract(p.x * 1.4 + 0.25)) * 0.35
  paint.fill(line(p, vec2(0, 4), vec2(0, 6.6), 0.06), timber)
  paint.fill(
    box(p, vec2(0.7, 6.2 + sin(p.x * 4 - seconds * 5) * 0.1 * p.x), vec2(0.7, 0.35)),
    brick,
  )
  paint.fill(taper(p, vec2(0, 0), 4.8 - battlements, 1.2, 1.2), stone * 0.62)
  paint.fill(taper(p, vec2(0, 0), 2.6 - battlements, 2.4, 2.4), stone * 0.8)
  paint.fill(taper(mirrored, vec2(2.3, 0), 3.3, 0.7, 0.62), stone)
  paint.fill(taper(mirrored, vec2(2.3, 3.3), 1.5, 0.85, 0), brick)
  paint.fill(max(line(p, vec2(0, 0), vec2(0, 0.9), 0.5), -p.y), timber)
  paint.fill(line(mirrored, vec2(2.3, 2), vec2(2.3, 2.5), 0.12), timber)
}

fn paint_observatory(edit paint: Paint, p: Vec2) {
  paint.fill(line(p, vec2(0, 2.6), vec2(2, 4.7), 0.3), timber)
  paint.fill(circle(p, vec2(0, 2.1), 1.9), copper * (0.9 - p.x * 0.15))
  paint.fill(max(line(p, vec2(0.6, 2), vec2(0.9, 4), 0.22), circle(p, vec2(0, 2.1), 1.9)), timber)
  paint.fill(taper(p, vec2(0, 0), 1.3, 3.2, 3.2), stone * 0.85)
  paint.fill(taper(p, vec2(0, 0), 2.2, 2.1, 2.1), white)
  arches = box(vec2(fract(p.x + 0.5) - 0.5, p.y), vec2(0, 0.9), vec2(0.2, 0.55), rounding: 0.2)
  paint.fill(max(arches, abs(p.x) - 1.5), dark_stone)
}

fn paint_windmill(edit paint: Paint, p: Vec2, seconds: F32) {
  paint.fill(taper(p, vec2(0, 0), 4, 1.45, 0.95), white * (0.85 - p.x * 0.1))
  paint.fill(taper(p, vec2(0, 4), 1.3, 1.2, 0.1), brick)
  paint.fill(taper(p, vec2(0, 0), 1.1, 0.3, 0.3), timber)

  // Turning each quarter onto the first lets one sail stand for all four.
  turned = (p - vec2(0, 4.3)).rotate(direction(seconds * 0.8))
  q = if abs(turned.x) > abs(turned.y) { turned } else { turned.perpendicular() }
  sail = q * sign(q.x)
  paint.fill(box(sail, vec2(2, 0.33), vec2(1.1, 0.36)), timber)
  paint.fill(box(sail, vec2(2, 0.33), vec2(1.02, 0.28)), stone)
  paint.fill(line(sail, vec2(0, 0), vec2(3.1, 0), 0.09), timber)
}

fn paint_lighthouse(edit paint: Paint, p: Vec2) {
  paint.fill(oval(p, vec2(0, 0), vec2(3.3, 0.7)), white, opacity: 0.5)
  paint.fill(max(oval(p, vec2(0, -0.1), vec2(2.6, 1.3)), -0.3 - p.y), dark_stone)
  paint.fill(taper(p, vec2(0, 0.8), 4.6, 1, 0.6), white.mix(brick, step(0.5, fract(p.y * 0.5))))
  paint.fill(taper(p, vec2(0, 5.4), 1, 0.45, 0.45), lamplight)
  paint.fill(
    min(taper(p, vec2(0, 6.3), 0.7, 0.75, 0), box(p, vec2(0, 5.4), vec2(0.85, 0.1))),
    timber,
  )
}

// The beam is seen from the side, so it shortens as it swings round.
fn paint_beam(edit paint: Paint, from_lamp: Vec2, stage: Stage) {
  swing = sin(stage.seconds * 0.9)
  reach = from_lamp.x * sign(swing) / (abs(swing) * 23 + 0.5)
  beam = step(0, reach) * smoothstep(1, 0, reach)
    * smoothstep(0.4 + abs(reach) * 3.4, 0, abs(from_lamp.y))
  glare = smoothstep(1.6, 0.2, from_lamp.length())
  paint.fill(-1, lamplight, opacity: max(beam * 0.6, glare) * stage.night)
}

fn paint_boat(edit paint: Paint, p: Vec2) {
  paint.fill(oval(p, vec2(-0.8, 0), vec2(2.6, 0.2)), white, opacity: 0.35)
  paint.fill(taper(p, vec2(0, 0), 0.55, 1.1, 1.6), timber)
  paint.fill(max(taper(p, vec2(0.1, 0.75), 3.1, 1.6, 0), p.x - 0.1), white)
  paint.fill(max(taper(p, vec2(0.25, 0.75), 2.4, 1.2, 0), 0.25 - p.x), stone)
}
