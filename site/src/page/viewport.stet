// Which part of the picture is on the screen.
import shading { Camera2d, Vec2, vec2 }
import extra/gestures { Motion }
import extra/zoomable/zoom { Extent, Zoom }
import ../draw/stage { picture_size, picture_top_left }

pub const closest_zoom = 5.0

// The buttons in the top corners end this many pixels down the map.
const top_buttons_height = 44.0

// In the picture, the dials under those buttons begin at `north`, and the quay ends at `south`.
const north = 3.0
const south = 95.0

// The sizes are in CSS pixels. The toolbar lies over the bottom of the canvas.
pub data Viewport {
  width: F64 = 1.0,
  height: F64 = 1.0,
  toolbar_height: F64 = 0.0,
  zoom: Zoom = Zoom(),
}

// The part of the picture that just fits when it's zoomed right out. That's the whole city, with
// more country and sea if the controls would otherwise cover a dock.
fn Viewport.whole_picture(self) -> Camera2d {
  (top, size) = (F64(picture_top_left.y), picture_size.to_f64())
  bare_fit = min(@width / size.x, @height / size.y)
  above = max(top_buttons_height, (north - top) * bare_fit)
  below = max(@toolbar_height, (top + size.y - south) * bare_fit)
  fit = min(bare_fit, max(@height - above - below, 1.0) / (south - north))
  Camera2d {
    top_left: vec2(picture_top_left.x, F32(north - above / fit)),
    size: vec2(picture_size.x, F32(south - north + (above + below) / fit)),
  }
}

fn Viewport.extents(self) -> (Extent, Extent) {
  size = @whole_picture().size.to_f64()
  fit = min(@width / size.x, @height / size.y)
  (Extent(@width, size.x * fit), Extent(@height, size.y * fit))
}

pub fn Viewport.follow(edit self, motion: Motion) {
  (across, down) = @extents()
  @zoom.follow(motion, across, down, closest_zoom)
}

// The place in the picture that's drawn at this pixel.
pub fn Viewport.place_at(self, x: F64, y: F64) -> Vec2 {
  (across, down) = @extents()
  share_across = zoom.point_at(x, @zoom.x, @zoom.scale, across)
  share_down = zoom.point_at(y, @zoom.y, @zoom.scale, down)
  whole = @whole_picture()
  whole.top_left + vec2(F32(share_across), F32(share_down)) * whole.size
}

// Brings a place as near to the middle as the edges of the picture allow.
pub fn Viewport.center_on(edit self, place: Vec2) {
  camera = @camera()
  share = ((place - camera.top_left) / camera.size).to_f64()
  (x, y) = (@width / 2.0, @height / 2.0)
  @follow(Motion { x, y, dx: x - share.x * @width, dy: y - share.y * @height })
}

pub fn Viewport.camera(self) -> Camera2d {
  top_left = @place_at(0.0, 0.0)
  Camera2d { top_left, size: @place_at(@width, @height) - top_left }
}
