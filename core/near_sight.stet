// Builds the view of a unit with a short range, which fits in one square with the unit in the
// middle.
//
// It follows the same rule as sight.stet. But each half of the square is a single block, and the
// masks are combined in advance for each pattern of blockers in four columns.

import masks
import ./cells {
  Block, Cell, Square, bits_between, block_height, empty_block, empty_square, intersection, rows_of,
  square_side, union, without, wrapped,
}
import ./shadows { half_width, shadow_span }
import ./terrain { Terrain }

pub const max_near_range = 15

pub type NearRange = Int where 0 <= it <= max_near_range

// The unit's row and column in its square.
const middle = 16

pub inline fn corner_around(cell: Cell) -> Cell { Cell { x: cell.x - middle, y: cell.y - middle } }

// Returns the cells that a unit sees, as a wrapped square. `eye` is measured from height 0.
pub inline fn look_near(terrain: Terrain, cell: Cell, eye: u8, range: NearRange) -> Square {
  corner = corner_around(cell)
  in_range = terrain.grid.clip(corner, discs[range])
  blockers = without(intersection(in_range, terrain.blockers(corner, eye)), discs[0])
  (upper, lower) = (upper_half(blockers), lower_half(blockers))
  (upper_shade, lower_shade) = shades(casters(upper, range), casters(lower, range))
  above = seen(upper_half(in_range), upper, upper_shade)
  below = seen(lower_half(in_range), lower, lower_shade)
  wrapped(joined(above, below), corner.x)
}

// A half starts at the unit's own row, and goes outward.
inline fn upper_half(square: Square) -> Block { rows_of<block_height>(dy => square[middle - dy]) }
inline fn lower_half(square: Square) -> Block { rows_of<block_height>(dy => square[middle + dy]) }

inline fn joined(upper: Block, lower: Block) -> Square {
  var square = [u32(0); square_side]
  for row in 0..middle {
    square[row] = if row == 0 { 0 } else { upper[middle - row] }
  }

  for dy in 0..block_height { square[middle + dy] = lower[dy] }
  square
}

// Gives each cell the bit of its neighbor that's a row nearer the unit, if it has one.
inline fn inner_row(half: Block) -> Block {
  rows_of<block_height>(dy => if dy == 0 { 0 } else { half[dy - 1] })
}

// Gives each cell the bit of its neighbor that's a column nearer the unit, if it has one.
inline fn inner_column(half: Block) -> Block {
  rows_of<block_height>(dy => ((half[dy] <<% 1) & right_side) | ((half[dy] >> 1) & left_side))
}

const left_side = bits_between(0, middle - 1)
const right_side = bits_between(middle + 1, 31)
const own_column: Block = [1 << middle; block_height]

// Leaves out the blockers that are buried behind others, and those with nothing in range behind
// them.
inline fn casters(blockers: Block, range: NearRange) -> Block {
  buried = intersection(union(inner_column(blockers), own_column), inner_row(blockers))
  without(intersection(blockers, interiors[range]), buried)
}

// Returns the cells that are lit, and the blockers that have a lit and open cell in front of them.
inline fn seen(in_range: Block, blockers: Block, shade: Block) -> Block {
  lit = without(in_range, shade)
  open = without(lit, blockers)
  union(lit, intersection(blockers, union(inner_column(open), inner_row(open))))
}

// Returns the union of the shadows in each half. They share a loop, since the branch that ends it
// is usually mispredicted.
inline fn shades(upper: Block, lower: Block) -> (Block, Block) {
  var above = Shading.new(upper), below = Shading.new(lower)
  while above.pending | below.pending != 0 {
    above.cast_next()
    below.cast_next()
  }

  (above.shade, below.shade)
}

// The blockers of a half, as bytes. `pending` has a bit for each byte that's still to be cast.
type Shading { bytes: [u8; 64], pending: u64, shade: Block = empty_block }

inline fn Shading.new(blockers: Block) -> Shading {
  var bytes = [u8(0); 64]
  for dy in 0..block_height { bytes.store_le32(4 * dy, blockers[dy]) }
  Shading { bytes, pending: masks.bitmask_x64(k => bytes[k] != 0) }
}

// If no byte is pending, it casts the first again, which changes nothing.
inline fn Shading.cast_next(edit self) {
  at = masks.first_set_bit(@pending) % 64
  @pending = masks.clear_first_set_bit(@pending)
  byte = @bytes[at]
  @shade = union(@shade, union(patterns[2 * at][byte & 15], patterns[2 * at + 1][byte >> 4]))
}

// For each run of four cells in a half, the shadow of each pattern of blockers there.
const patterns: [[Block; 16]; 128] = combine_shadows()

fn combine_shadows() -> [[Block; 16]; 128] {
  var all = [[empty_block; 16]; 128]
  for run, edit by_pattern in all {
    for k in 0..4 {
      shadow = shadow_of(run % 8 * 4 + k - middle, run / 8)
      for pattern in 0..1 << k {
        by_pattern[(1 << k) + pattern] = union(by_pattern[pattern], shadow)
      }
    }
  }

  all
}

fn shadow_of(dx: Int, dy: NearRange) -> Block {
  var shadow = empty_block
  for row in dy..block_height {
    span = shadow_span(dx.abs(), dy, row, max_near_range)
    if dx >= 0 {
      shadow[row] |= bits_between(middle + span.first, middle + span.last)
    }

    if dx <= 0 {
      shadow[row] |= bits_between(middle - span.last, middle - span.first)
    }
  }

  shadow
}

fn for_each_range<T: Copy>(blank: T, mask_of: fn(NearRange) -> T) -> [T; 16] {
  var all = [blank; 16]
  for range in 0..=max_near_range { all[range] = mask_of(range) }
  all
}

// The cells that are within each range.
const discs: [Square; 16] = for_each_range(empty_square, range => disc_of(range))

fn disc_of(range: NearRange) -> Square {
  rows_of<square_side>(row => {
    dy = (row - middle).abs()
    if dy > range { return 0 }
    bits_between(middle - half_width(range, dy), middle + half_width(range, dy))
  })
}

// The cells of a half that have a neighbor which is further out, and still in range.
const interiors: [Block; 16] = for_each_range(empty_block, range => interior_of(range))

fn interior_of(range: NearRange) -> Block {
  half = lower_half(discs[range])
  rows_of<block_height>(dy => ((half[dy] <<% 1) & (half[dy] >> 1)) | (half.get(dy + 1) else 0))
}
