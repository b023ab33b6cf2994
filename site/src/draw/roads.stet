// The streets, and the lamps that light them.
import gpu
import graphics as g
import shading { Quad, Rgb, Vec2, smoothstep, srgb }
import ../city/streets { corners }
import ./paint { Paint, line }
import ./stage { Stage, in_picture, lamplight }

const half_width: F32 = 0.9
const flagstones = srgb(0xfdf6e4)
const curb = srgb(0xb9b08c)

// A straight piece of a line, with round ends.
pub data Stroke { from: Vec2, to: Vec2, radius: F32, color: Rgb }

// A line that's straight on the map curves in the picture, as it goes over a hill.
pub fn drape(from: Vec2, to: Vec2, radius: F32, color: Rgb) -> List<Stroke> {
  points = List.filled_by(4, k => in_picture(from.mix(to, F32(k) / 3)))
  List.filled_by(3, k => Stroke { from: points[k], to: points[k + 1], radius, color })
}

pub fn draw_strokes(
  edit pass: g.RenderPass,
  strokes: gpu.Buffer<Stroke>,
  stage: Stage,
  light: Rgb,
) {
  pass.draw_quads(
    strokes,
    :premultiplied,
    stroke => Quad.stroke(stroke.from, stroke.to, stroke.radius + stage.pixel),
    (pixel, stroke) => {
      var paint = Paint { pixel: stage.pixel }
      paint.fill(
        line(pixel.position_2d(), stroke.from, stroke.to, stroke.radius),
        stroke.color * light,
      )
      paint.color
    },
  )
}

pub type Roads { strokes: gpu.Buffer<Stroke>, lamps: gpu.Buffer<Vec2> }

// All of the curbs are drawn first, so that the paving joins up at the corners.
pub fn Roads.new() -> Roads {
  Roads {
    strokes: gpu.Buffer.of(every_street(half_width + 0.16, curb) + paving()),
    lamps: gpu.Buffer.of(corners.map(corner => in_picture(corner.at))),
  }
}

pub fn paving() -> List<Stroke> { every_street(half_width, flagstones) }

fn every_street(radius: F32, color: Rgb) -> List<Stroke> {
  var strokes = List<Stroke>()
  for id, corner in corners {
    for other in corner.neighbors {
      if other > id {
        strokes.append(drape(corner.at, corners[other].at, radius, color))
      }
    }
  }

  strokes
}

pub fn Roads.draw(self, edit pass: g.RenderPass, stage: Stage) {
  draw_strokes(edit pass, @strokes, stage, stage.tint)
  pass.draw_quads(
    @lamps,
    :add,
    lamp => Quad.square(lamp, if stage.night > 0 { 4 } else { 0 }),
    (pixel, lamp) => {
      nearness = smoothstep(4, -1, (pixel.position_2d() - lamp).length())
      lamplight.with_alpha(nearness * nearness * stage.night * 0.4)
    },
  )
}
