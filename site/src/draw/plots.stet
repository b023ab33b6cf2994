// Where the buildings and trees stand. They're only scenery, but they follow the demand: homes on
// the hills, and offices round the harbor.
import shading { Rgb, Vec2, noise, random, smoothstep, srgb, vec2 }
import ../city/streets
import ../city/terrain
import ./landmarks
import ./paint { line }
import ./roads { Stroke }
import ./stage { in_picture }

pub type Kind = house | office | tree | cypress

// `size` is half the width, and the whole height.
pub data Plot { kind: Kind, foot: Vec2, size: Vec2, color: Rgb, seed: F32 }

const house_colors = [
  srgb(0xfffaf0), srgb(0xfbe3b0), srgb(0xf8cfc0), srgb(0xfffaf0), srgb(0xd5e6ee),
]

const office_colors = [srgb(0xe9e4da), srgb(0xb9cbd9), srgb(0xe8c9a8), srgb(0xd3d8e6)]

// From back to front, which is the order to draw them in.
pub fn all() -> List<Plot> {
  streets_drawn = roads.paving()
  var plots = in_town().filter(plot => plot.is_clear_of(streets_drawn)) + in_the_country()
  plots.retain(plot => not landmarks.is_near(plot.foot))
  plots.sorted_by(plot => plot.foot.y)
}

// Each block has room for two rows of two, and for more where one of its streets was never built.
fn in_town() -> List<Plot> {
  (across, down) = ([F32(0), 0.33, 0.67], [F32(0.13), 0.5, 0.83])
  var plots = List<Plot>()
  for row in 0..3 * (streets.rows - 1) {
    for column in 0..3 * (streets.columns - 1) {
      seed = 8 * (row * 100 + column)
      at = streets.grid_point(F32(column / 3) + across[column % 3], F32(row / 3) + down[row % 3])
      if kind_in_town(at, random(seed)) is some(kind) { plots.push(Plot(kind, at, seed)) }
    }
  }

  plots
}

fn kind_in_town(at: Vec2, luck: F32) -> Kind? {
  downtown = smoothstep(36, 12, ((at - vec2(73, 76)) * vec2(1, 1.7)).length())
  is_park = noise(at * 0.075 + 3) > 0.68
  if luck < downtown * 0.8 { return :office }
  if luck < 0.58 {
    return if is_park { :tree } else { :house }
  }

  if luck < 0.66 { return :tree }
  if luck < 0.72 { :cypress } else { none }
}

// Woods and farms run on past the edges of the city, as far as a very wide or tall window shows.
fn in_the_country() -> List<Plot> {
  var plots = List<Plot>()
  for seed in 100_000..160_000 by 8 {
    at = vec2(random(seed + 5) * 340 - 100, random(seed + 6) * 170 - 70)
    is_in_town = 3.5 < at.x < 136.5 and at.y > streets.grid_point((at.x - 9) / 8.7, 0).y - 4
    if is_in_town or terrain.inland(at) < 5 { continue }
    luck = random(seed)
    if luck < 0.015 {
      plots.push(Plot(:house, at, seed))
    } else if luck < smoothstep(0.45, 0.8, noise(at * 0.07)) + 0.05 {
      plots.push(Plot(if luck < 0.12 { :cypress } else { :tree }, at, seed))
    }
  }

  plots
}

fn Plot.new(kind: Kind, at: Vec2, seed: Int) -> Plot {
  (wide, tall, hue) = (random(seed + 1), random(seed + 2), random(seed + 3))
  pick = (hue * 20).to_int_clamped(0, 19)
  (size, color) = match kind {
    :house => (vec2(1 + wide * 0.3, 2.1 + tall * 0.7), house_colors[pick % house_colors.size])
    :office => (vec2(1.15 + wide * 0.2, 2.5 + tall * 1.2), office_colors[pick % office_colors.size])
    :tree => (vec2(0.9, 2.2) * (0.85 + wide * 0.4), srgb(0x4f9a62).mix(srgb(0x8fb850), hue))
    :cypress => (vec2(0.48, 2.3 + tall * 0.8), srgb(0x35775a))
  }

  Plot { kind, foot: in_picture(at), size, color, seed: random(seed + 4) }
}

fn Plot.is_clear_of(self, strokes: [Stroke]) -> Bool {
  middle = @foot - vec2(0, 1.1)
  strokes.all(stroke => line(middle, stroke.from, stroke.to, stroke.radius) > 1.15)
}
