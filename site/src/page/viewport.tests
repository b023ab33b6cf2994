import ../city/streets { corner_count }
import ../draw/docks { dial_center }
import ../draw/stage { corner_in_picture }

// A stop's number sits beside a dial, and the number of bikes that a van moved drifts up from it.
const room_for_numbers: Vec2 = vec2(4.8, 8)

test "zoomed right out, any window shows the whole of any dock, with its numbers" {
  (width, height) = each((760.0, 620.0), (1060.0, 700.0), (3000.0, 500.0), (360.0, 403.0))
  camera = Viewport { width, height }.camera()
  (first, last) = (camera.top_left, camera.top_left + camera.size)
  for corner in 0..corner_count {
    dial = dial_center(corner)
    for place in [
      dial - room_for_numbers,
      corner_in_picture(corner) + vec2(room_for_numbers.x, 0),
    ] {
      expect first.x <= place.x <= last.x and first.y <= place.y <= last.y
    }
  }
}
