// The lie of the land: three hills behind a bay. The map is about 140 units from west to east and
// 110 from north to south, and heights are in meters.
import shading { Vec2, exp, sin, smoothstep, vec2 }

pub data Hill { top: Vec2, height: F32, radius: F32 }

pub const castle_hill = Hill { top: vec2(26, 38), height: 84, radius: 20 }
pub const observatory_hill = Hill { top: vec2(68, 23), height: 70, radius: 16 }
pub const windmill_hill = Hill { top: vec2(113, 40), height: 96, radius: 20 }

fn Hill.height_at(self, at: Vec2) -> F32 {
  @height * exp(-(at - @top).length_squared() / (@radius * @radius))
}

// How far south the water begins.
pub fn shore_y(x: F32) -> F32 {
  from_bay = (x - 73) / 28
  96 - 14 * exp(-from_bay * from_bay) + sin(x * 0.1 + 0.6) * 1.8
}

// The distance north of the shore, which is negative at sea.
pub fn inland(at: Vec2) -> F32 { shore_y(at.x) - at.y }

pub fn height(at: Vec2) -> F32 {
  // Bending the map a little keeps the hills from being perfect circles.
  bent = at + vec2(sin(at.y * 0.16 + at.x * 0.05), sin(at.x * 0.14 + 2)) * 2.2
  hills =
    castle_hill.height_at(bent) + observatory_hill.height_at(bent) + windmill_hill.height_at(bent)
  downs = smoothstep(0, 110, inland(at)) * (38 + sin(bent.x * 0.08) * sin(bent.y * 0.1) * 12)
  (hills + downs) * smoothstep(2, 24, inland(at))
}
