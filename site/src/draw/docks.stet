// Each dock is a dial on a post, with a notch for every slot. The page writes the number on it.
import gpu
import graphics as g
import math { tau }
import shading { Quad, Rgb, Rgba, Vec2, abs, black, fract, mix, srgb, vec2, white }
import ../rules/loading { dock_capacity }
import ../scheme/events { Event, Outcome }
import ../town { Town, event_ticks }
import ./inks
import ./paint { Paint, circle, oval, ring, taper, upright }
import ./stage { Stage, corner_in_picture }

pub const dial_radius: F32 = 2.9
const dial_height: F32 = 4.9
const empty_slot = srgb(0xdcd9d0)

pub fn dial_center(dock: Int) -> Vec2 { corner_in_picture(dock) - vec2(0, dial_height) }

pub data Dial { center: Vec2, bikes: F32, rim: Rgb, opacity: F32 = 1 }

pub fn Dial.of(dock: Int, bikes: Int) -> Dial {
  rim = if bikes == 0 {
    inks.walker
  } else if bikes == dock_capacity {
    inks.overflow
  } else {
    inks.outline
  }

  Dial { center: dial_center(dock), bikes: F32(bikes), rim }
}

pub fn draw_dials(edit pass: g.RenderPass, dials: [Dial], stage: Stage) {
  pass.draw_quads(
    gpu.Buffer.of(dials.sorted_by(dial => dial.center.y)),
    :premultiplied,
    dial => Quad.rectangle(dial.center + vec2(0, 1), vec2(7.5, 9.5), 0),
    (pixel, dial) => dial.color_at(upright(pixel.position_2d(), dial.center), stage),
  )
}

fn Dial.color_at(self, p: Vec2, stage: Stage) -> Rgba {
  var paint = Paint { pixel: stage.pixel }
  foot = vec2(0, -dial_height)
  paint.fill(
    min(oval(p, foot, vec2(1, 0.45)), circle(p, vec2(0.15, -0.35), dial_radius)),
    black,
    opacity: 0.3,
  )
  paint.fill(min(taper(p, foot, 2.6, 0.1, 1.2), p.length() - dial_radius), @rim)
  paint.fill(p.length() - dial_radius + 0.3, white)

  // The slots run clockwise from the bottom.
  slot = (p.x.atan2(p.y) / tau + 0.5) * F32(dock_capacity)
  notch = max(ring(p, Vec2.zero(), 1.97, 0.45), (abs(fract(slot) - 0.5) - 0.4) * 0.5)
  paint.fill(notch, if slot < @bikes { inks.bike } else { empty_slot })
  if @bikes == 0 or @bikes == F32(dock_capacity) { paint.fill(p.length() - 1.45, @rim) }
  paint.color * @opacity
}

// A ring that spreads over the ground. `age` goes from 0 to 1.
data Ripple { center: Vec2, color: Rgb, radius: F32, age: F32 }

table ripple_style(outcome: Outcome) -> (Rgb, F32) {
  :hired or :parked                  => (inks.bike, 3)
  :found_empty                       => (inks.walker, 8)
  :found_no_dock or :found_same_dock => (inks.walker, 5)
  :found_full or :staff_found_full   => (inks.overflow, 8)
}

fn Ripple.of(event: Event, town: Town) -> Ripple {
  (color, radius) = ripple_style(event.outcome)
  age = F32(town.now - event.tick) / F32(event_ticks)
  Ripple { center: corner_in_picture(event.corner), color, radius, age }
}

pub fn draw_ripples(edit pass: g.RenderPass, town: Town, stage: Stage) {
  pass.draw_quads(
    gpu.Buffer.of(town.events.map(event => Ripple.of(event, town))),
    :premultiplied,
    ripple => Quad.rectangle(ripple.center, vec2(2.2, 1.4) * ripple.radius, 0),
    (pixel, ripple) => {
      p = (pixel.position_2d() - ripple.center) * vec2(1, 1.6)
      left = 1 - ripple.age
      var paint = Paint { pixel: stage.pixel }
      paint.fill(
        ring(p, Vec2.zero(), ripple.radius * (1 - left * left), 0.28),
        ripple.color,
        opacity: left,
      )
      paint.color
    },
  )
}
