// The streets: a grid that bends round the bay, with a few of its streets left out.
import shading { Vec2, mix, random, sin, vec2 }
import ./terrain

pub const columns = 15
pub const rows = 9
pub const corner_count = columns * rows

// Corners are numbered a row at a time, from the northwest.
pub data Corner { at: Vec2, height: F32, neighbors: List<Int> }

pub const corners: List<Corner> = List.filled_by(corner_count, id => lay_out(id))

pub fn corner_id(column: Int, row: Int) -> Int { row * columns + column }

// The corner that's so many columns to the east and rows to the south, as far as the city goes.
pub fn corner_beside(corner: Int, across: Int, down: Int) -> Int {
  column = (corner % columns + across).clamp(0, columns - 1)
  corner_id(column, (corner / columns + down).clamp(0, rows - 1))
}

// A place in the grid, which may be between its streets or beyond them. The last row is the quay.
pub fn grid_point(column: F32, row: F32) -> Vec2 {
  x = 9 + column * 8.7 + sin(row * 0.75 + column * 0.45) * 1.9
  north_edge = 19 + sin(column * 0.43 + 1.6) * 4
  wiggle = sin(column * 0.9 + row * 0.7) * (F32(rows - 1) - row) * 0.16
  vec2(x, mix(north_edge, terrain.shore_y(x) - 3.4, row / F32(rows - 1)) + wiggle)
}

fn lay_out(id: Int) -> Corner {
  (column, row) = (id % columns, id / columns)
  var neighbors = List<Int>()
  if column > 0 { neighbors.push(id - 1) }
  if column < columns - 1 { neighbors.push(id + 1) }
  if row > 0 { neighbors.push(id - columns) }
  if row < rows - 1 { neighbors.push(id + columns) }
  neighbors.retain(other => is_built(min(id, other), max(id, other)))

  at = grid_point(F32(column), F32(row))
  Corner { at, height: terrain.height(at), neighbors }
}

fn is_built(lower: Int, higher: Int) -> Bool {
  is_quay = lower / columns == rows - 1
  is_quay or random(lower * corner_count + higher + 3) > 0.11
}

// As the crow flies.
pub fn distance(from: Int, to: Int) -> F32 { (corners[to].at - corners[from].at).length() }

// In meters, and negative for a descent.
pub fn climb(from: Int, to: Int) -> F32 { corners[to].height - corners[from].height }

const row_names: List<Text> = [
  "Skylark", "Summit", "Belvedere", "Terrace", "Ladder", "Orchard", "Market", "Rope Walk", "Quay",
]

table ordinal_ending(number: Int) -> Str {
  1    => "st"
  2    => "nd"
  3    => "rd"
  else => "th"
}

pub fn name(corner: Int) -> Text {
  number = corner % columns + 1
  "{row_names[corner / columns]} & {number}{ordinal_ending(number)}"
}

expect name(corner_id(1, 8)) == "Quay & 2nd"
expect name(corner_id(11, 0)) == "Skylark & 12th"
