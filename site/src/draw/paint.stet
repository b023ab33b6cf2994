// Shaders build each picture from flat shapes, laid one over another. A shape is given as the
// distance from the pixel to its edge, which is negative inside it.
import shading { Quad, Rgb, Rgba, Vec2, abs, saturate, transparent, vec2 }

// The color is premultiplied, and `pixel` is the width of a pixel in the shapes' units.
pub data Paint { pixel: F32, color: Rgba = transparent }

pub fn Paint.fill(edit self, distance: F32, color: Rgb, opacity: F32 = 1) {
  @color = @color.mix(color.opaque(), saturate(0.5 - distance / @pixel) * opacity)
}

// Puts what has been painted so far under a light. What's painted afterward seems to glow.
pub fn Paint.light(edit self, light: Rgb) { @color = @color * light.opaque() }

pub fn circle(p: Vec2, center: Vec2, radius: F32) -> F32 { (p - center).length() - radius }

pub fn ring(p: Vec2, center: Vec2, radius: F32, half_width: F32) -> F32 {
  abs(circle(p, center, radius)) - half_width
}

pub fn oval(p: Vec2, center: Vec2, radii: Vec2) -> F32 {
  (((p - center) / radii).length() - 1) * min(radii.x, radii.y)
}

pub fn box(p: Vec2, center: Vec2, half_size: Vec2, rounding: F32 = 0) -> F32 {
  beyond = (p - center).abs() - half_size + rounding
  beyond.max(Vec2.zero()).length() + min(max(beyond.x, beyond.y), 0) - rounding
}

pub fn line(p: Vec2, from: Vec2, to: Vec2, radius: F32) -> F32 {
  along = saturate((p - from).dot(to - from) / max((to - from).length_squared(), 1e-6))
  circle(p, from.mix(to, along), radius)
}

// A shape that stands on `base` with y running up, and narrows from one half width to another.
pub fn taper(p: Vec2, base: Vec2, height: F32, at_bottom: F32, at_top: F32) -> F32 {
  q = p - base
  outward = vec2(height, at_bottom - at_top).normalize_or_zero()
  max(vec2(abs(q.x) - at_bottom, q.y).dot(outward), abs(q.y - height / 2) - height / 2)
}

// A place in the picture as seen by something that stands at `foot`, with y running up.
pub fn upright(place: Vec2, foot: Vec2) -> Vec2 { vec2(place.x - foot.x, foot.y - place.y) }

// The quad for something that stands at `foot`, with a little room below for its shadow.
pub fn standing_quad(foot: Vec2, half_width: F32, height: F32) -> Quad {
  Quad.rectangle(foot - vec2(0, height / 2 - 0.4), vec2(half_width * 2, height + 0.8), 0)
}
