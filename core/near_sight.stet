// Builds the view of a unit with a short range, which fits in one square with the unit in the
// middle.
//
// It follows the same rule as sight.stet. But each half of the square is a single block, and the
// masks are combined in advance for each pattern of blockers in four columns.

import masks
import ./cells {
  Block, Cell, Square, bits_between, block_height, covers, empty_block, empty_square, intersection,
  is_set, rows_of, square_side, union, without, wrapped,
}
import ./ranges { NearRange, max_near_range }
import ./rule_of_sight { Scene, inward, touches, turned }
import ./shadows { half_width, is_in_range, shadow_span }
import ./terrain { Terrain }

part proofs/near_sight

// The unit's row and column in its square.
const middle = 16

pub inline fn corner_around(cell: Cell) -> Cell { Cell { x: cell.x - middle, y: cell.y - middle } }

// Returns the cells that a unit sees, as a wrapped square. `eye` is measured from height 0.
pub inline fn look_near(terrain: Terrain, cell: Cell, eye: u8, range: NearRange) -> Square {
  spec scene = Scene { land: terrain.now(), cell, eye, range }

  proved require terrain.grid.has(cell)
  claim every other: Cell {
    covers(corner_around(cell), result, other) == scene.shows(other)
  }

  corner = corner_around(cell)
  in_range = terrain.grid.clip(corner, discs[range])
  blockers = without(intersection(in_range, terrain.blockers(corner, eye)), discs[0])
  proof {
    disc_is_exact(range)
    disc_is_exact(0)
  }

  prove every y in 0..32 {
    every x in 0..32 {
      is_set(in_range, x, y) == scene.reaches(x - middle, y - middle)
    }
  }

  prove every y in 0..32 {
    every x in 0..32 {
      is_set(blockers, x, y) == (is_set(in_range, x, y) and scene.blocks(x - middle, y - middle))
    }
  }

  (upper, lower) = (upper_half(blockers), lower_half(blockers))
  (upper_range, lower_range) = (upper_half(in_range), lower_half(in_range))
  (upper_casters, lower_casters) = (casters(upper, range), casters(lower, range))
  (upper_shade, lower_shade) = shades(upper_casters, lower_casters)
  (above, below) = (seen(upper_range, upper, upper_shade), seen(lower_range, lower, lower_shade))
  proof half_is_exact(scene, true, upper_range, upper, upper_casters, upper_shade, above)
  proof half_is_exact(scene, false, lower_range, lower, lower_casters, lower_shade, below)

  view = joined(above, below)
  prove every y in 0..32 {
    every x in 0..32 { is_set(view, x, y) == scene.is_seen(x - middle, y - middle) }
  }

  wrapped(view, corner.x)
}

// A half starts at the unit's own row, and goes outward.
inline fn upper_half(square: Square) -> Block {
  claim every y in 0..16 {
    every x in 0..32 { is_set(result, x, y) == is_set(square, x, middle - y) }
  }

  rows_of<block_height>(dy => square[middle - dy])
}

inline fn lower_half(square: Square) -> Block {
  claim every y in 0..16 {
    every x in 0..32 { is_set(result, x, y) == is_set(square, x, middle + y) }
  }

  rows_of<block_height>(dy => square[middle + dy])
}

inline fn joined(upper: Block, lower: Block) -> Square {
  claim every y in 0..32 {
    every x in 0..32 {
      is_set(result, x, y)
        == if y < middle { is_set(upper, x, middle - y) } else { is_set(lower, x, y - middle) }
    }
  }

  var square = [u32(0); square_side]
  for row in 0..middle {
    square[row] = if row == 0 { 0 } else { upper[middle - row] }
  }

  for dy in 0..block_height { square[middle + dy] = lower[dy] }
  square
}

// Gives each cell the bit of its neighbor that's a row nearer the unit, if it has one.
inline fn inner_row(half: Block) -> Block {
  claim every y in 0..16 {
    every x in 0..32 { is_set(result, x, y) == is_set(half, x, y - 1) }
  }

  rows_of<block_height>(dy => if dy == 0 { 0 } else { half[dy - 1] })
}

// Gives each cell the bit of its neighbor that's a column nearer the unit, if it has one.
inline fn inner_column(half: Block) -> Block {
  claim every y in 0..16 {
    every x in 0..32 {
      is_set(result, x, y) == (x != middle and is_set(half, middle + inward(x - middle), y))
    }
  }

  rows_of<block_height>(dy => ((half[dy] <<% 1) & right_side) | ((half[dy] >> 1) & left_side))
}

const left_side = bits_between(0, middle - 1)
const right_side = bits_between(middle + 1, 31)
const own_column: Block = [1 << middle; block_height]

// The two cells of a half that are diagonally next to the unit.
const diagonals: Block =
  rows_of<block_height>(dy => if dy == 1 { 0b101 << (middle - 1) } else { 0 })

// Returns the cells whose inner neighbors are all blockers.
inline fn buried_by(blockers: Block) -> Block {
  intersection(union(inner_column(blockers), own_column), inner_row(blockers))
}

// Leaves out the blockers that are buried behind others, and those with nothing in range behind
// them.
inline fn casters(blockers: Block, range: NearRange) -> Block {
  claim are_casters(result, blockers, range)

  without(intersection(blockers, interiors[range]), buried_by(blockers))
}

// Returns the cells that are lit, and the blockers that have a lit and open cell in front of them.
inline fn seen(in_range: Block, blockers: Block, shade: Block) -> Block {
  claim is_lit_or_faced(result, in_range, blockers, shade)

  // It takes both of its inner neighbors to hide a cell that's diagonally next to the unit.
  lit = without(in_range, without(shade, without(diagonals, buried_by(blockers))))
  open = without(lit, blockers)
  union(lit, intersection(blockers, union(inner_column(open), inner_row(open))))
}

// Returns the union of the shadows in each half. They share a loop, since the branch that ends it
// is usually mispredicted.
inline fn shades(upper: Block, lower: Block) -> (Block, Block) {
  claim is_shadow_of(result.0, upper) and is_shadow_of(result.1, lower)

  var above = Shading.new(upper), below = Shading.new(lower)
  while above.pending | below.pending != 0 {
    invariant above.is_casting(upper) and below.is_casting(lower)

    above.cast_next()
    below.cast_next()
  }

  (above.shade, below.shade)
}

// The blockers of a half, as bytes. `pending` has a bit for each byte that's still to be cast.
type Shading { bytes: [u8; 64], pending: u64, shade: Block = empty_block }

inline fn Shading.new(blockers: Block) -> Shading {
  claim result.is_casting(blockers)

  var bytes = [u8(0); 64]
  for dy in 0..block_height {
    invariant every row in 0..dy {
      every column in 0..32 {
        has_bit(bytes[4 * row + column / 8], column % 8) == is_set(blockers, column, row)
      }
    }

    bytes.store_le32(4 * dy, blockers[dy])
  }

  Shading { bytes, pending: masks.bitmask_x64(k => bytes[k] != 0) }
}

// If no byte is pending, it casts the first again, which changes nothing.
inline fn Shading.cast_next(edit self) {
  claim every blockers: Block {
    if (old self).is_casting(blockers) { @is_casting(blockers) }
  }

  at = masks.first_set_bit(@pending) % 64
  @pending = masks.clear_first_set_bit(@pending)
  byte = @bytes[at]
  @shade =
    union(@shade, union(patterns.by_run[2 * at][byte & 15], patterns.by_run[2 * at + 1][byte >> 4]))

  prove every y in 0..16 {
    every x in 1..32 {
      is_set(@shade, x, y)
        == (is_set(old @shade, x, y) or any column in at % 4 * 8..at % 4 * 8 + 8 {
          has_bit(byte, column % 8) and hides(column, at / 4, x, y)
        })
    }
  } by {
    byte_hides(byte, at, x, y)
  }
}

// For each run of four cells in a half, the shadow of each pattern of blockers there.
type Patterns { by_run: [[Block; 16]; 128] }
  claim every run in 0..128 {
    every pattern in 0..16 { is_shadow_of_run(@by_run[run][pattern], run, pattern) }
  }

const patterns: Patterns = combine_shadows()

fn combine_shadows() -> Patterns {
  var all = [[empty_block; 16]; 128]
  for run in 0..128 { all[run] = shadows_of_run(run) }

  Patterns { by_run: all }
}

fn shadows_of_run(run: Size) -> [Block; 16] {
  claim every pattern in 0..16 { is_shadow_of_run(result[pattern], run, pattern) }

  var by_pattern = [empty_block; 16]
  for k in 0..4 {
    invariant every done in 0..1 << k { is_shadow_of_run(by_pattern[done], run, done) }

    shadow = shadow_of(run % 8 * 4 + k - middle, run / 8)
    for pattern in 0..1 << k {
      invariant every done in 0..(1 << k) + pattern {
        is_shadow_of_run(by_pattern[done], run, done)
      }

      proof one_more_blocker(run, pattern, k)
      by_pattern[(1 << k) + pattern] = union(by_pattern[pattern], shadow)
    }
  }

  by_pattern
}

fn shadow_of(dx: Int, dy: NearRange) -> Block {
  claim every y in 0..16 {
    every x in 1..32 { is_set(result, x, y) == hides(dx + middle, dy, x, y) }
  }

  var shadow = empty_block
  for row in dy..block_height {
    invariant every y in 0..16 {
      every x in 1..32 {
        is_set(shadow, x, y) == (y < row and hides(dx + middle, dy, x, y))
      }
    }

    span = shadow_span(dx.abs(), dy, row, max_near_range)
    if dx >= 0 {
      shadow[row] |= bits_between(middle + span.first, middle + span.last)
    }

    if dx <= 0 {
      shadow[row] |= bits_between(middle - span.last, middle - span.first)
    }
  }

  shadow
}

fn for_each_range<T: Copy>(blank: T, mask_of: fn(NearRange) -> T) -> [T; 16] {
  var all = [blank; 16]
  for range in 0..=max_near_range { all[range] = mask_of(range) }
  all
}

// The cells that are within each range.
const discs: [Square; 16] = for_each_range(empty_square, range => disc_of(range))

fn disc_of(range: NearRange) -> Square {
  claim is_disc(result, range)

  rows_of<square_side>(row => {
    dy = (row - middle).abs()
    if dy > range { return 0 }
    bits_between(middle - half_width(range, dy), middle + half_width(range, dy))
  })
}

// The cells of a half that have a neighbor which is further out, and still in range.
const interiors: [Block; 16] = for_each_range(empty_block, range => interior_of(range))

fn interior_of(range: NearRange) -> Block {
  claim is_interior(result, range)

  half = lower_half(discs[range])
  rows_of<block_height>(dy => ((half[dy] <<% 1) & (half[dy] >> 1)) | (half.get(dy + 1) else 0))
}
