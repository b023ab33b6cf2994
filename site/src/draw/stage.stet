// What every shader needs to know: how the map is laid on the picture, and how it's lit.
import math { tau }
import shading { Camera2d, Rgb, Vec2, cos, rgb, sin, smoothstep, vec2, white }
import ../city/clock { Tick }
import ../city/streets { corners }
import ../city/terrain

// The part of the picture that has the city in it, in the map's units. It begins above the map,
// since the hills lift the northern docks and their numbers that far.
pub const picture_top_left: Vec2 = vec2(0, -6)
pub const picture_size: Vec2 = vec2(140, 116)

// The city is seen from the south, so each meter of height moves a place this far up the picture.
pub const lift: F32 = 0.115

pub fn in_picture(at: Vec2) -> Vec2 { at - vec2(0, terrain.height(at) * lift) }

// A drag asks for these thousands of times, so they're worked out once.
const corners_in_picture: List<Vec2> = corners.map(corner => in_picture(corner.at))

pub fn corner_in_picture(corner: Int) -> Vec2 { corners_in_picture[corner] }

// `pixel` is the width of one pixel in the map's units. `sun` points across the map toward the sun,
// and `night` goes from 0 by day to 1 once it's dark.
pub data Stage { camera: Camera2d, pixel: F32, seconds: F32, tint: Rgb, sun: Vec2, night: F32 }

pub fn Stage.new(camera: Camera2d, pixel: F32, now: Tick) -> Stage {
  turn = F32((clock.hour_of_day(now) - 13.2) / 24.0 * tau)
  elevation = cos(turn) + 0.42
  night = smoothstep(0.12, -0.22, elevation)
  daylight = rgb(1, 0.72, 0.72).mix(white, smoothstep(0.05, 0.7, elevation))
  Stage {
    camera,
    pixel,
    // An F32 can't count seconds finely for ever, so the scenery's motion repeats every ten days.
    seconds: F32(now % (10 * clock.ticks_per_day)) / 60,
    tint: daylight.mix(rgb(0.07, 0.11, 0.3), night),
    sun: vec2(-sin(turn), 0.35),
    night,
  }
}

pub const lamplight: Rgb = rgb(1, 0.66, 0.26)

// People and vans are the story, so the night dims them less than it does the scenery.
pub fn Stage.spotlight(self) -> Rgb { @tint.mix(white, 0.85) }

// Marks on the streets would be lost in the dark, so they shine at night.
pub fn Stage.glow(self) -> Rgb { white * (1 + @night * 1.6) }
