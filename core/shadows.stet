// The precomputed masks: the cells that a blocker at each offset from a unit would hide, and the
// cells that are within each range.
//
// The masks cover one quadrant, which has the unit in its top left corner. The other three are its
// mirror images. A quadrant is cut into squares, which are numbered along each row of them in turn.

import ./cells { Square, bits_between, empty_square, square_side }

// The masks' memory grows with the cube of the range, and is tens of MB at this one.
pub const max_range = 255

pub type Range = Int where 0 <= it <= max_range

// A quadrant has a power of two of squares along each side, so that similar ranges share their
// masks.
pub fn squares_for(range: Range) -> Int { 1 << (range / square_side).bit_width() }

// The masks for a quadrant of `side` by `side` squares, which serve every range that fits in it.
pub type Shadows {
  pub readonly side: Int,

  // The pieces of all the shadows, the square that each is for, and where each blocker's start.
  pub readonly pieces: List<Square> = [],
  pub readonly places: List<u8> = [],
  pub readonly starts: List<u32> = [0],

  // A whole quadrant for each range.
  discs: List<Square> = [],
}

// Blockers are numbered along each row of the quadrant in turn. If that's a single square, each has
// just one piece, which is at its own number.
pub fn Shadows.new(range: Range) -> Shadows {
  var shadows = Shadows { side: squares_for(range) }
  rows = shadows.side * square_side
  half_widths = List.filled_by(rows, dy => half_width(rows - 1, dy))
  for dy in 0..rows {
    for dx in 0..rows {
      if shadows.side == 1 { _ = shadows.piece_for(0, shadows.pieces.size) }
      if (dx, dy) != (0, 0) and dx <= half_widths[dy] { shadows.add_shadow(dx, dy, half_widths) }
      shadows.starts.push(u32(shadows.pieces.size))
    }
  }

  for each_range in 0..rows { shadows.add_disc(each_range) }
  shadows
}

pub inline fn Shadows.disc(self, range: Range) -> [Square] { @discs.chunk(range, @side * @side) }

// How far a range reaches to each side, `dy` rows from the unit. A cell is in range if its distance
// rounds to the range or less, which gives a rounder disc than an exact comparison would.
pub fn half_width(range: Range, dy: Range) -> Int {
  require dy <= range
  claim 0 <= result <= range
  claim every dx: Size { (dx <= result) == is_in_range(dx, dy, range) }

  (range * range + range - dy * dy).isqrt()
}

fn Shadows.add_disc(edit self, range: Range) {
  start = @discs.size
  @discs.grow_by(@side * @side, empty_square)
  for dy in 0..=range {
    last = half_width(range, dy)
    for across in 0..@side {
      @discs[start + dy / square_side * @side + across][dy % square_side] =
        bits_between(0, last - across * square_side)
    }
  }
}

fn Shadows.add_shadow(edit self, dx: Range, dy: Range, half_widths: [Int]) {
  start = Int(@starts[@starts.size - 1])
  for row in dy..half_widths.size {
    span = shadow_span(dx, dy, row, half_widths[row])

    // Below the blocker's own row, a shadow that has left the disc never comes back.
    if row > dy and span.first > half_widths[row] { break }
    if span.first > span.last { continue }
    for across in span.first / square_side..=span.last / square_side {
      left = across * square_side
      piece = @piece_for(u8(row / square_side * @side + across), start)
      @pieces[piece][row % square_side] = bits_between(span.first - left, span.last - left)
    }
  }
}

// Finds or adds the piece for a square, in the shadow whose pieces begin at `start`.
fn Shadows.piece_for(edit self, place: u8, start: Int) -> Int {
  if @places[start..].find_last(place) is some(index) { return start + index }
  @places.push(place)
  @pieces.push(empty_square)
  @pieces.size - 1
}

// A run of columns, counted from the unit's. It's empty if last < first.
pub data Span { first: Int, last: Int }

// Returns the columns from 0 to `limit` that a blocker at (dx, dy) hides in one row. The shadow's
// edges are the rays that graze the blocker's corners.
pub fn shadow_span(dx: Range, dy: Range, row: Range, limit: Range) -> Span {
  require dy <= row

  claim every x in 0..=limit {
    (result.first <= x <= result.last) == is_in_the_way(dx, dy, x, row)
  }

  nearest = if row == dy { dx + 1 } else { dx }
  Span {
    first: max(nearest, (row * (2 * dx - 1)).ceil_div(2 * dy + 1)),
    last: if dy == 0 { limit } else { min(limit, row * (2 * dx + 1) / (2 * dy - 1)) },
  }
}

// Whether the line from the middle of the unit's cell to the middle of the cell (x, y) touches the
// square of another cell, (dx, dy). None of the offsets is negative.
pub spec fn is_in_the_way(dx: Int, dy: Int, x: Int, y: Int) -> Bool {
  opaque

  claim if result { dx <= x and dy <= y and (dx != x or dy != y) }

  dx <= x and dy <= y and (dx != x or dy != y) and 2 * (dx * y - dy * x).abs() <= x + y
}

// Whether a cell's distance from the unit rounds to the range or less. Neither offset is negative.
pub spec fn is_in_range(dx: Int, dy: Int, range: Int) -> Bool {
  opaque

  claim if result and range >= 0 { dx <= range and dy <= range }

  4 * (dx * dx + dy * dy) < (2 * range + 1) * (2 * range + 1)
}

pub proof fn nearer_is_in_range(dx: Int, dy: Int, range: Range) {
  require is_in_range(dx, dy, range)

  claim every y in 0..=dy {
    every x in 0..=dx { is_in_range(x, y, range) }
  } by {
    prove x * x <= dx * dx and y * y <= dy * dy
  }
}
