// The shaders for houses, offices and trees.
import gpu
import graphics as g
import shading { Rgba, Vec2, black, floor, fract, noise, sin, smoothstep, srgb, step, vec2 }
import ./paint { Paint, box, oval, standing_quad, taper, upright }
import ./plots { Plot }
import ./stage { Stage, lamplight }

const tiles = srgb(0xd98b62)
const old_tiles = srgb(0xb9775f)
const slate = srgb(0x8794a6)
const glass = srgb(0x6f879c)
const bark = srgb(0x7a5c43)

pub fn draw(edit pass: g.RenderPass, plots: gpu.Buffer<Plot>, stage: Stage) {
  pass.draw_quads(
    plots,
    :premultiplied,
    plot => standing_quad(plot.foot, plot.size.x + 1.1, plot.size.y),
    (pixel, plot) => color_at(plot, upright(pixel.position_2d(), plot.foot), stage),
  )
}

fn color_at(plot: Plot, p: Vec2, stage: Stage) -> Rgba {
  var paint = Paint { pixel: stage.pixel }
  shadow = oval(p, vec2(-stage.sun.x * 0.6, 0.1), vec2(plot.size.x + 0.4, 0.5))
  paint.fill(shadow, black, opacity: 0.26 * (1 - stage.night))
  match plot.kind {
    :house | :office => paint_building(edit paint, plot, p, stage)
    :tree | :cypress => paint_tree(edit paint, plot, p, stage)
  }

  paint.color
}

fn paint_building(edit paint: Paint, plot: Plot, p: Vec2, stage: Stage) {
  half_width = plot.size.x
  roof_height: F32 = if plot.kind == :house { 0.95 } else { 0.6 }
  eaves = plot.size.y - roof_height
  shade = 1 - 0.25 * step(half_width - 0.4, -p.x * stage.sun.x) - 0.2 * step(eaves - 0.15, p.y)
  paint.fill(box(p, vec2(0, eaves / 2), vec2(half_width, eaves / 2)), plot.color * shade)
  if plot.kind == :house {
    roof = taper(p, vec2(0, eaves), roof_height, half_width + 0.2, plot.seed * 0.7 + 0.1)
    paint.fill(roof, tiles.mix(old_tiles, fract(plot.seed * 7)) * (1 + p.x * stage.sun.x * 0.12))
  } else {
    paint.fill(taper(p, vec2(0, eaves), roof_height, half_width + 0.06, half_width - 0.1), slate)
  }

  // The windows fill the wall in a grid, and each has its own time of evening to light up.
  panes = vec2(floor(half_width * 2.6), floor(eaves * 1.3))
  cell_size = vec2(half_width * 2 - 0.3, eaves - 0.2) / panes
  from_corner = p + vec2(half_width - 0.15, -0.08)
  cell = (from_corner / cell_size).map(floor).max(Vec2.zero()).min(panes - 1)
  window = box(from_corner, (cell + 0.5) * cell_size, vec2(0.16, 0.2))
  paint.fill(window, glass)
  paint.light(stage.tint)
  lights_at = noise(cell * 5 + floor(plot.seed * 90)) * 1.7 + 0.01
  paint.fill(window, lamplight, opacity: step(lights_at, stage.night))
}

fn paint_tree(edit paint: Paint, plot: Plot, p: Vec2, stage: Stage) {
  paint.fill(box(p, vec2(0, 0.4), vec2(0.11, 0.4)), bark)
  sway = sin(stage.seconds * 1.3 + plot.foot.x * 0.2) * 0.03 * p.y
  radii = vec2(plot.size.x, plot.size.y / 2 - 0.2)
  center = vec2(sway, plot.size.y - radii.y)
  sunward = ((p - center) / radii).dot(vec2(stage.sun.x, 0.8))
  paint.fill(oval(p, center, radii), plot.color * (0.75 + 0.4 * smoothstep(-0.15, 0.05, sunward)))
  paint.light(stage.tint)
}
