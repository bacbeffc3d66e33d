// The precomputed masks: the cells that a blocker at each offset from a unit would hide, and the
// cells that are within each range.
//
// The masks cover a half window, which is the unit's own row and the rows below it. The half above
// is its mirror image. A half window is cut into strips of 64 columns, with the unit in the middle,
// and is stored one strip after another, with a word for each row.

import ./cells { bits_between }

// The masks' memory grows with the cube of the range, and is about 70 MB at this one.
pub const max_range = 255

pub type Range = Int where 0 <= it <= max_range

// A half window has a power of two of rows, so that similar ranges share their masks.
pub fn rows_for(range: Range) -> Int { max(piece_height, 1 << range.bit_width()) }

pub const piece_height = 16

// Part of a shadow. `at` is the position of its first word in the half window.
pub data Piece { at: Int, words: [u64; piece_height] }

// The masks for a half window of `rows` rows, which serve every range below that.
pub type Shadows {
  pub readonly rows: Int,
  strips: Int,

  // The pieces of all the shadows, and where each blocker's pieces start.
  pieces: List<Piece> = [],
  starts: List<Int> = [0],

  // A whole half window for each range.
  discs: List<u64> = [],
}

pub fn Shadows.new(range: Range) -> Shadows {
  rows = rows_for(range)
  var shadows = Shadows { rows, strips: (2 * rows).ceil_div(64) }
  half_widths = List.filled_by(rows, dy => half_width(rows - 1, dy))
  for dy in 0..rows {
    for dx in -32 * shadows.strips..32 * shadows.strips {
      if (dx, dy) != (0, 0) and dx.abs() <= half_widths[dy] {
        shadows.add_shadow(dx, dy, half_widths)
      }

      shadows.starts.push(shadows.pieces.size)
    }
  }

  for each_range in 0..rows { shadows.add_disc(each_range) }
  shadows
}

// Returns a blocker's shadow. Blockers are numbered along each row of the half window in turn.
pub inline fn Shadows.cast_by(self, blocker: u32) -> [Piece] {
  @pieces[@starts[blocker]..@starts[Int(blocker) + 1]]
}

pub inline fn Shadows.disc(self, range: Range) -> [u64] {
  size = @strips * @rows
  @discs[range * size..(range + 1) * size]
}

// How far a range reaches to each side, `dy` rows from the unit. A cell is in range if its distance
// rounds to the range or less, which gives a rounder disc than an exact comparison would.
fn half_width(range: Range, dy: Range) -> Int {
  require dy <= range

  (range * range + range - dy * dy).isqrt()
}

fn Shadows.add_disc(edit self, range: Range) {
  for strip in 0..@strips {
    for dy in 0..@rows {
      if dy > range {
        @discs.push(0)
      } else {
        side = half_width(range, dy)
        @discs.push(@bits_in(strip, Span { first: -side, last: side }))
      }
    }
  }
}

fn Shadows.add_shadow(edit self, dx: Int, dy: Range, half_widths: [Int]) {
  start = @pieces.size
  for row in dy..@rows {
    span = shadow_span(dx.abs(), dy, row, half_widths[row])

    // Below the blocker's own row, a shadow that has left the disc never comes back.
    if row > dy and span.first > half_widths[row] { break }
    if dx >= 0 { @paint(start, row, span) }
    if dx <= 0 {
      @paint(start, row, Span { first: -span.last, last: -span.first })
    }
  }
}

// Adds one row to the shadow whose pieces begin at `start`.
fn Shadows.paint(edit self, start: Int, row: Range, span: Span) {
  for strip in 0..@strips {
    bits = @bits_in(strip, span)
    if bits == 0 { continue }
    at = strip * @rows + row - row % piece_height
    index = @pieces[start..].find_last_where(piece => piece.at == at) else (@pieces.size - start)
    @pieces.grow_to(start + index + 1, Piece { at, words: [0; piece_height] })
    @pieces[start + index].words[row % piece_height] |= bits
  }
}

fn Shadows.bits_in(self, strip: Int, span: Span) -> u64 {
  left = 64 * strip - 32 * @strips
  bits_between(span.first - left, span.last - left)
}

// A run of columns, counted from the unit's. It's empty if last < first.
data Span { first: Int, last: Int }

// Returns the columns from 0 to `limit` that a blocker at (dx, dy) hides in one row. The shadow's
// edges are the rays that graze the blocker's corners.
fn shadow_span(dx: Range, dy: Range, row: Range, limit: Range) -> Span {
  require dy <= row

  claim every x in 0..=limit {
    (result.first <= x <= result.last) == is_in_the_way(dx, dy, x, row)
  }

  nearest = if row == dy { dx + 1 } else { dx }
  Span {
    first: max(nearest, (row * (2 * dx - 1)).ceil_div(2 * dy + 1)),
    last: if dy == 0 { limit } else { min(limit, row * (2 * dx + 1) / (2 * dy - 1)) },
  }
}

// Whether the line from the middle of the unit's cell to the middle of the cell (x, y) touches the
// square of another cell, (dx, dy). None of the offsets is negative.
spec fn is_in_the_way(dx: Int, dy: Int, x: Int, y: Int) -> Bool {
  dx <= x and dy <= y and (dx != x or dy != y) and 2 * (dx * y - dy * x).abs() <= x + y
}
