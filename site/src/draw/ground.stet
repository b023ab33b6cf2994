// The land, drawn in terraces like a relief map, and the sea.
import graphics as g
import shading {
  Rgb, Vec2, abs, floor, fract, noise, rgb, saturate, sin, smoothstep, srgb, vec2, white,
}
import ../city/terrain
import ./stage { Stage, in_picture }

const cells_across = 80
const terrace_meters = 10

const lowland = srgb(0xd3dcab)
const meadow = srgb(0xb3d192)
const upland = srgb(0x80b877)
const summit = srgb(0xe3cd74)
const sand = srgb(0xf4e3b8)
const shallows = srgb(0x8fdcd2)
const deeps = srgb(0x2f86ab)

// `slope` is the meters that the land rises for each unit east and south.
data Spot { at: Vec2, slope: Vec2 }

// The ground is a sheet of triangles that's lifted by the hills, with a strip for each row of
// cells.
pub fn draw(edit pass: g.RenderPass, stage: Stage) {
  // Hills from beyond the bottom of the picture may reach up into it.
  sheet = stage.camera.size + vec2(0, 16)
  pass.draw(
    :triangle_strip,
    2 * (cells_across + 1),
    cells_across,
    :replace,
    (number, row) => {
      at = stage.camera.top_left
        + vec2(F32(number / 2), F32(row) + F32(number % 2)) * sheet / F32(cells_across)
      (stage.camera.project(in_picture(at)), Spot { at, slope: slope_at(at) })
    },
    (_, spot, _) => (color_at(spot, stage) * stage.tint).opaque(),
  )
}

fn slope_at(at: Vec2) -> Vec2 {
  vec2(terrain.height(at + vec2(0.5, 0)), terrain.height(at + vec2(0, 0.5))) * 2
    - terrain.height(at) * 2
}

fn color_at(spot: Spot, stage: Stage) -> Rgb {
  inland = terrain.inland(spot.at)
  if inland < 1 {
    return sea_color(spot.at, -inland, stage)
      .mix(sand, smoothstep(-stage.pixel, stage.pixel, inland))
  }

  sand.mix(land_color(spot, stage), smoothstep(2.5, 4, inland))
}

fn land_color(spot: Spot, stage: Stage) -> Rgb {
  level = terrain.height(spot.at) / terrace_meters + 0.7
  terrace = floor(level)
  color = lowland
    .mix(meadow, saturate(terrace / 3))
    .mix(upland, saturate((terrace - 3) / 3))
    .mix(summit, saturate((terrace - 6) / 4))

  // Each terrace has a bright rim, and a wall that shows most where it faces the viewer.
  units_per_level = terrace_meters / max(spot.slope.length(), 0.05)
  (from_rim, to_wall) = (fract(level) * units_per_level, (1 - fract(level)) * units_per_level)
  wall_height = 0.12 + saturate(-spot.slope.normalize_or_zero().y) * 0.4
  wall = smoothstep(wall_height + stage.pixel, wall_height, to_wall)
  shadow = (smoothstep(1.4, 0, to_wall) * 0.12 + wall * 0.2) * smoothstep(0, stage.pixel, to_wall)
  rim = smoothstep(0.15 + stage.pixel, 0.1, from_rim)
  sunlight = 1 - spot.slope.dot(stage.sun) * 0.05

  // Moonlight would turn greens and golds muddy, so at night the terraces just grow paler upward.
  moonlit = rgb(0.14, 0.26, 0.3) * (0.8 + terrace * 0.16)
  color.mix(moonlit, stage.night) * (sunlight - shadow + rim * 0.1)
}

fn sea_color(at: Vec2, offshore: F32, stage: Stage) -> Rgb {
  swell = noise(at * vec2(0.09, 0.2) + vec2(stage.seconds * 0.08, 0))
  depth = offshore + (swell - 0.5) * min(offshore * 0.5, 6)
  water = shallows.mix(deeps, smoothstep(-6, 20, depth))

  breakers = smoothstep(0.8, 1, sin(depth * 2.1 + stage.seconds * 1.2)) * smoothstep(5.5, 0, depth)
  surf = smoothstep(0.3 + swell * 0.7, 0.2, offshore)
  ripple_line = abs(fract(at.y * 0.4 + sin(at.x * 2.4 + stage.seconds) * 0.05) - 0.5)
  ripple_patch = noise(vec2(at.x * 0.3 + stage.seconds * 0.15, floor(at.y * 0.4) * 7.3))
  ripples =
    smoothstep(0.03 + stage.pixel * 0.4, 0.02, ripple_line) * smoothstep(0.68, 0.8, ripple_patch)
  water.mix(white, saturate(breakers * 0.45 + surf * 0.85 + ripples * 0.22))
}
