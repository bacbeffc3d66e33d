// The rule of sight as README.md words it, worked out one cell at a time with no masks.

import ../core/cells { Cell }

// The top of each cell, as tops[y][x].
pub type Tops = List<List<Int>>

pub fn can_see(tops: Tops, from: Cell, eye: Int, range: Int, to: Cell) -> Bool {
  if not is_in_range(from, range, to) { return false }
  if sees_directly(tops, from, eye, to) { return true }
  if tops[to.y][to.x] <= eye { return false }

  // It's a blocker, which may be seen by a face.
  beside = Cell { x: to.x - (to.x - from.x).sign(), y: to.y }
  before = Cell { x: to.x, y: to.y - (to.y - from.y).sign() }
  [beside, before].any(cell => tops[cell.y][cell.x] <= eye and sees_directly(tops, from, eye, cell))
}

// It takes both of the cells between them to hide one that's diagonally next to the unit.
fn sees_directly(tops: Tops, from: Cell, eye: Int, to: Cell) -> Bool {
  if (to.x - from.x).abs() == 1 and (to.y - from.y).abs() == 1 {
    return min(tops[from.y][to.x], tops[to.y][from.x]) <= eye
  }

  has_clear_line(tops, from, eye, to)
}

// The distance rounds to the range or less.
pub fn is_in_range(from: Cell, range: Int, to: Cell) -> Bool {
  4 * ((to.x - from.x).pow(2) + (to.y - from.y).pow(2)) < (2 * range + 1).pow(2)
}

// Walks the line from cell to cell. Where it crosses a corner, it touches the cells on both sides.
fn has_clear_line(tops: Tops, from: Cell, eye: Int, to: Cell) -> Bool {
  (across, down) = ((to.x - from.x).abs(), (to.y - from.y).abs())
  (step_x, step_y) = ((to.x - from.x).sign(), (to.y - from.y).sign())
  var at = from
  while at != to {
    if at != from and tops[at.y][at.x] > eye { return false }

    // These are in proportion to how far along the line the cell's side and its end are.
    to_side = (2 * (at.x - from.x).abs() + 1) * down
    to_end = (2 * (at.y - from.y).abs() + 1) * across
    if to_side == to_end and max(tops[at.y][at.x + step_x], tops[at.y + step_y][at.x]) > eye {
      return false
    }

    if to_side <= to_end { at.x += step_x }
    if to_end <= to_side { at.y += step_y }
  }

  true
}
