// Which part of the picture is on the screen.
import shading { Camera2d, Vec2, vec2 }
import extra/gestures { Motion }
import extra/zoomable/zoom { Extent, Zoom }
import ../draw/stage { picture_size, picture_top_left }

pub const closest_zoom = 5.0

// The size is the canvas's, in CSS pixels.
pub data Viewport { width: F64 = 1.0, height: F64 = 1.0, zoom: Zoom = Zoom() }

// When it's zoomed right out, the whole city just fits.
fn Viewport.extents(self) -> (Extent, Extent) {
  size = picture_size.to_f64()
  fit = min(@width / size.x, @height / size.y)
  (Extent(@width, size.x * fit), Extent(@height, size.y * fit))
}

pub fn Viewport.follow(edit self, motion: Motion) {
  (across, down) = @extents()
  @zoom.follow(motion, across, down, closest_zoom)
}

// The place in the picture that's drawn at this pixel.
pub fn Viewport.place_at(self, x: F64, y: F64) -> Vec2 {
  (across, down) = @extents()
  share_across = zoom.point_at(x, @zoom.x, @zoom.scale, across)
  share_down = zoom.point_at(y, @zoom.y, @zoom.scale, down)
  picture_top_left + vec2(F32(share_across), F32(share_down)) * picture_size
}

// Brings a place as near to the middle as the edges of the picture allow.
pub fn Viewport.center_on(edit self, place: Vec2) {
  camera = @camera()
  share = ((place - camera.top_left) / camera.size).to_f64()
  (x, y) = (@width / 2.0, @height / 2.0)
  @follow(Motion { x, y, dx: x - share.x * @width, dy: y - share.y * @height })
}

pub fn Viewport.camera(self) -> Camera2d {
  top_left = @place_at(0.0, 0.0)
  Camera2d { top_left, size: @place_at(@width, @height) - top_left }
}
