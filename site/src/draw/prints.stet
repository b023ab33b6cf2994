// Footprints. They're red while they're fresh, and dry to a brown stain that never goes.
import gpu
import graphics as g
import shading { Quad, Rgba, Vec2, exp, srgb, vec2 }
import ../city/clock { Tick }
import ../scheme/footprints { Footprints, Print, fade }
import ./inks
import ./paint { Paint, circle, oval }
import ./stage { Stage, in_picture }

const stain = srgb(0x8a6248)
const half_size: F32 = 0.7

// There are thousands of these, so all of their arithmetic is left to the GPU. `age` is in ticks.
data Mark { at: Vec2, heading: Vec2, treads: F32, recent: F32, age: F32 }

fn Mark.of(print: Print, now: Tick) -> Mark {
  age = F32(now - print.last_trodden)
  Mark {
    at: print.at,
    heading: print.heading,
    treads: F32(print.treads),
    recent: print.recent,
    age,
  }
}

pub fn draw(edit pass: g.RenderPass, trodden: Footprints, now: Tick, stage: Stage) {
  pass.draw_quads(
    gpu.Buffer.of(trodden.prints.map((_, print) => Mark.of(print, now))),
    :premultiplied,
    mark => mark.quad(),
    (pixel, mark) => mark.color_at((pixel.uv * 2 - 1) * half_size, stage),
  )
}

fn Mark.quad(self) -> Quad {
  across = @heading * half_size
  Quad { center: in_picture(@at), across, down: across.perpendicular() }
}

fn Mark.color_at(self, p: Vec2, stage: Stage) -> Rgba {
  wetness = 1 - exp(-fade(@recent, @age) * 0.7)
  wear = 0.6 - 0.4 * exp(-@treads / 12)
  color = (stain * stage.tint).mix(inks.walker * stage.glow(), min(wetness * 1.8, 1))
  (sole, heel) = (oval(p, vec2(0.18, 0), vec2(0.33, 0.21)), circle(p, vec2(-0.36, 0), 0.16))

  var paint = Paint { pixel: stage.pixel }
  paint.fill(min(sole, heel), color, opacity: wear + (1 - wear) * wetness)
  paint.color
}
