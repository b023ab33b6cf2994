// What the user is pointing at on the map, with the mouse, a finger or the arrow keys.
import shading { Vec2 }
import ../city/streets { columns, corner_beside, corner_id, rows }
import ../draw/stage { corner_in_picture }
import ./picking
import ./session

// It's a place in the picture.
pub var place: Vec2? = none

pub live dock = if @place is some(place) { picking.dock_at(place, session.fleet) } else { none }
pub live corner = if @place is some(place) { picking.corner_at(place) } else { none }

pub fn move_to(to: Vec2?) { @place = to }

// Points at the next corner, starting from the middle of the city, and returns where that is.
pub fn step(across: Int, down: Int) -> Vec2 {
  from = @corner else corner_id(columns / 2, rows / 2)
  to = corner_in_picture(corner_beside(from, across, down))
  @place = to
  to
}
