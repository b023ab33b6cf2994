// Tests name a corner as the page does, such as "Quay & 9th".
import ./streets { corner_count }

pub fn corner(name: Str) -> Int {
  List.filled_by(corner_count, id => streets.name(id)).find(name)
    else panic("there's no such corner")
}

// The corners in a list such as "Quay & 9th, Summit & 8th", in that order.
pub fn corners_at(names: Str) -> List<Int> {
  names.split_text(", ").list().map(name => corner(name))
}

// The corners of a street such as "Skylark", from 1st to 15th.
pub fn corners_along(street: Str) -> List<Int> {
  List.filled_by(streets.columns, column => corner("{street} & 1st") + column)
}
