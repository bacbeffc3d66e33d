// The precomputed masks: the cells that a blocker at each offset from a unit would hide, and the
// cells that are within each range.
//
// The masks cover one quadrant, which has the unit in its top left corner. The other three are its
// mirror images. A quadrant is cut into squares, which are numbered along each row of them in turn.

import ./cells { Square, bits_between, empty_square, is_set, square_side }
import ./ranges { squares_for }

part proofs/shadows

// The masks' memory grows with the cube of the range, and is tens of MB at this one.
pub const max_range = 255

pub type Range = Int where 0 <= it <= max_range

// The masks for a quadrant of `side` by `side` squares, which serve every range that fits in it.
pub type Shadows {
  pub readonly side: Int,

  // The pieces of all the shadows, the square that each is for, and where each blocker's start.
  pub readonly pieces: List<Square> = [],
  pub readonly places: List<u8> = [],
  pub readonly starts: List<u32> = [0],

  // A whole quadrant for each range.
  discs: List<Square> = [],
}
  claim @side is 1 | 2 | 4 | 8 and @places.size == @pieces.size

// Whether every mask has just the cells that it should.
pub spec fn Shadows.is_exact(self) -> Bool {
  (every blocker in 0..1024 * @side * @side { @has_shadow(blocker) })
    and every range in 0..32 * @side { has_disc(@discs, @side, range) }
}

pub spec fn Shadows.has_shadow(self, blocker: Int) -> Bool {
  opaque

  claim if result { 0 <= blocker < @starts.size - 1 }

  if not 0 <= blocker < @starts.size - 1 { return false }
  (first, end) = (@starts[blocker], @starts[blocker + 1])
  (dx, dy) = (blocker % (32 * @side), blocker / (32 * @side))
  (@side != 1 or (first == blocker and end == blocker + 1 and @places.get(blocker) == 0))
    and every y in 0..32 * @side {
      every x in 0..32 * @side {
        @pieces_have(first, end, x, y) == is_in_shadow(@side, dx, dy, x, y)
      }
    }
}

pub spec fn is_in_shadow(side: Int, dx: Int, dy: Int, x: Int, y: Int) -> Bool {
  (dx != 0 or dy != 0) and is_in_the_way(dx, dy, x, y) and is_in_range(x, y, 32 * side - 1)
}

pub spec fn Shadows.pieces_have(self, first: Int, end: Int, x: Int, y: Int) -> Bool {
  any piece in first..end { @piece_has(piece, x, y) }
}

pub spec fn Shadows.piece_has(self, piece: Int, x: Int, y: Int) -> Bool {
  0 <= piece < @pieces.size
    and @places[piece] == place_of(@side, x, y)
    and is_set(@pieces[piece], x % 32, y % 32)
}

// The number of the square that a cell of a quadrant is in.
pub spec fn place_of(side: Int, x: Int, y: Int) -> Int {
  claim if 0 <= x < 32 * side and 0 <= y < 32 * side { 0 <= result < side * side }

  y / 32 * side + x / 32
}

// Whether the quadrant that starts at the square `first` has a cell.
pub spec fn quadrant_has(squares: [Square], first: Int, side: Int, x: Int, y: Int) -> Bool {
  at = first + place_of(side, x, y)
  0 <= at < squares.size and is_set(squares[at], x % 32, y % 32)
}

spec fn has_disc(discs: [Square], side: Int, range: Int) -> Bool {
  opaque

  first = range * (side * side)
  first + side * side <= discs.size and every y in 0..32 * side {
    every x in 0..32 * side {
      quadrant_has(discs, first, side, x, y) == is_in_range(x, y, range)
    }
  }
}

// Blockers are numbered along each row of the quadrant in turn. If that's a single square, each has
// just one piece, which is at its own number.
pub fn Shadows.new(range: Range) -> Shadows {
  claim result.side == squares_for(range) and result.is_exact()

  var shadows = Shadows { side: squares_for(range) }
  rows = shadows.side * square_side
  half_widths = List.filled_by(rows, dy => half_width(rows - 1, dy))
  for blocker in 0..rows * rows { shadows.add_blocker(blocker, half_widths) }

  shadows.discs = all_discs(shadows.side)

  shadows
}

fn Shadows.add_blocker(edit self, blocker: Size, half_widths: [Int]) {
  proved require @has_first_shadows(blocker) and are_half_widths(half_widths, @side)
  claim @has_first_shadows(blocker + 1)

  (dx, dy) = (blocker % (square_side * @side), blocker / (square_side * @side))
  if @side == 1 { _ = @piece_for(0, @pieces.size) }
  if (dx, dy) != (0, 0) and dx <= half_widths[dy] {
    @add_shadow(dx, dy, half_widths)
  } else {
    prove every y in 0..32 * @side {
      every x in 0..32 * @side { not is_in_shadow(@side, dx, dy, x, y) }
    } by {
      nearer_is_in_range(x, y, 32 * @side - 1)
    }
  }

  @starts.push(u32(@pieces.size))

  prove every earlier in 0..blocker { @has_shadow(earlier) } by {
    shadow_is_kept(old self, self, earlier)
  }
}

pub inline fn Shadows.disc(self, range: Range) -> [Square] {
  claim if @is_exact() and range < 32 * @side {
    every y in 0..32 * @side {
      every x in 0..32 * @side {
        quadrant_has(result, 0, @side, x, y) == is_in_range(x, y, range)
      }
    }
  }

  @discs.chunk(range, @side * @side)
}

// How far a range reaches to each side, `dy` rows from the unit. A cell is in range if its distance
// rounds to the range or less, which gives a rounder disc than an exact comparison would.
pub fn half_width(range: Range, dy: Range) -> Int {
  require dy <= range
  claim 0 <= result <= range
  claim every dx: Size { (dx <= result) == is_in_range(dx, dy, range) }

  (range * range + range - dy * dy).isqrt()
}

fn all_discs(side: Int) -> List<Square> {
  proved require side is 1 | 2 | 4 | 8
  claim every range in 0..32 * side { has_disc(result, side, range) }

  var discs = List<Square>()
  for range in 0..side * square_side { add_disc(edit discs, side, range) }

  discs
}

fn add_disc(edit discs: List<Square>, side: Int, range: Range) {
  proved require side is 1 | 2 | 4 | 8 and range < 32 * side and discs.size == range * (side * side)
  claim discs.size == old discs.size + side * side and (old discs).is_prefix_of(discs)
  claim has_disc(discs, side, range)

  start = discs.size
  discs.grow_by(side * side, empty_square)
  for dy in 0..range + 1 {
    invariant every y in 0..32 * side {
      every x in 0..32 * side {
        quadrant_has(discs, start, side, x, y) == (y < dy and is_in_range(x, y, range))
      }
    }

    last = half_width(range, dy)
    for across in 0..side {
      discs[start + dy / square_side * side + across][dy % square_side] =
        bits_between(0, last - across * square_side)
    }
  }
}

fn Shadows.add_shadow(edit self, dx: Range, dy: Range, half_widths: [Int]) {
  spec first = Int((old @starts).last() else 0)

  proved require are_half_widths(half_widths, @side) and (dx != 0 or dy != 0)
  proved require first <= @pieces.size and @has_shadow_so_far(first, dx, dy, 0, 0)
  claim @has_shadow_so_far(first, dx, dy, 32 * @side, 0) and @extends(old self, first)
  claim if (old self).has_only_piece(first) { @has_only_piece(first) }

  start = Int(@starts[@starts.size - 1])
  for row in dy..half_widths.size {
    invariant @has_shadow_so_far(start, dx, dy, row, 0) and @extends(old self, start)
    invariant if (old self).has_only_piece(start) { @has_only_piece(start) }

    span = shadow_span(dx, dy, row, half_widths[row])
    prove every x in 0..32 * @side {
      is_in_shadow(@side, dx, dy, x, row) == (span.first <= x <= span.last)
    }

    // Below the blocker's own row, a shadow that has left the disc never comes back.
    if row > dy and span.first > half_widths[row] {
      prove every y in 0..32 * @side {
        every x in 0..32 * @side { y < row or not is_in_shadow(@side, dx, dy, x, y) }
      } by {
        shadow_never_returns(dx, dy, row, 32 * @side - 1, half_widths[row], x, y)
      }

      break
    }

    if span.first > span.last { continue }
    for across in span.first / square_side..span.last / square_side + 1 {
      invariant @has_shadow_so_far(start, dx, dy, row, across) and @extends(old self, start)

      @set_row(start, across, row, span)
    }
  }
}

// Writes one square's part of a row, in the shadow whose pieces begin at `start`.
inline fn Shadows.set_row(edit self, start: Int, across: Int, row: Int, span: Span) {
  proved require 0 <= start <= @pieces.size and 0 <= across < @side and 0 <= row < 32 * @side
  proved require every x in 32 * across..32 * across + 32 {
    not @pieces_have(start, @pieces.size, x, row)
  }

  claim @extends(old self, start)
  claim if (old self).has_only_piece(start) { @has_only_piece(start) }
  claim every y in 0..32 * @side {
    every x in 0..32 * @side {
      @pieces_have(start, @pieces.size, x, y)
        == if y == row and x / 32 == across {
          span.first <= x <= span.last
        } else {
          (old self).pieces_have(start, old @pieces.size, x, y)
        }
    }
  }

  left = across * square_side
  piece = @piece_for(u8(row / square_side * @side + across), start)
  @pieces[piece][row % square_side] = bits_between(span.first - left, span.last - left)
}

// Finds or adds the piece for a square, in the shadow whose pieces begin at `start`.
fn Shadows.piece_for(edit self, place: u8, start: Int) -> Int {
  claim start <= result < @pieces.size and @places[result] == place
  claim @extends(old self, old @pieces.size)
  claim if @side == 1
      and place == 0
      and (start == old @pieces.size or (old self).has_only_piece(start)) {
    @has_only_piece(start)
  }

  claim every y in 0..32 * @side {
    every x in 0..32 * @side {
      @pieces_have(start, @pieces.size, x, y)
        == (old self).pieces_have(start, old @pieces.size, x, y)
    }
  }

  if @places[start..].find_last(place) is some(index) { return start + index }
  @places.push(place)
  @pieces.push(empty_square)
  @pieces.size - 1
}

// A run of columns, counted from the unit's. It's empty if last < first.
pub data Span { first: Int, last: Int }

// Returns the columns from 0 to `limit` that a blocker at (dx, dy) hides in one row. The shadow's
// edges are the rays that graze the blocker's corners.
pub fn shadow_span(dx: Range, dy: Range, row: Range, limit: Range) -> Span {
  require dy <= row

  claim every x in 0..=limit {
    (result.first <= x <= result.last) == is_in_the_way(dx, dy, x, row)
  }

  nearest = if row == dy { dx + 1 } else { dx }
  Span {
    first: max(nearest, (row * (2 * dx - 1)).ceil_div(2 * dy + 1)),
    last: if dy == 0 { limit } else { min(limit, row * (2 * dx + 1) / (2 * dy - 1)) },
  }
}

// Whether the line from the middle of the unit's cell to the middle of the cell (x, y) touches the
// square of another cell, (dx, dy). None of the offsets is negative.
pub spec fn is_in_the_way(dx: Int, dy: Int, x: Int, y: Int) -> Bool {
  opaque

  claim if result { dx <= x and dy <= y and (dx != x or dy != y) }

  dx <= x and dy <= y and (dx != x or dy != y) and 2 * (dx * y - dy * x).abs() <= x + y
}

// Whether a cell's distance from the unit rounds to the range or less. Neither offset is negative.
pub spec fn is_in_range(dx: Int, dy: Int, range: Int) -> Bool {
  opaque

  claim if result and range >= 0 { dx <= range and dy <= range }

  4 * (dx * dx + dy * dy) < (2 * range + 1) * (2 * range + 1)
}
