// How many of a team's units are watching each cell.
//
// The counts are bit-sliced: plane k holds binary digit k of every count. So one pass up the planes
// changes all 1,024 counts of a square, as a ripple-carry adder would change one.

import masks
import ./bit_list { each_bit }
import ./cells {
  Block, Frame, Grid, Plane, Spot, Square, block_height, empty_block, is_clear, rows_of,
  square_side, union,
}

pub type Counts {
  grid: Grid,

  // A plane is added when some count first needs it, so a count can't overflow.
  planes: List<Plane> = [],

  // A bit for each block whose counts may have changed.
  touched: List<u8>,
}

pub fn Counts.new(grid: Grid) -> Counts {
  Counts { grid, touched: List.filled((grid.block_count() + 8).round_up(512) / 8, u8(0)) }
}

pub fn Counts.at(self, spot: Spot) -> Int {
  var count = 0
  for plane in reverse @planes { count = 2 * count + Int(plane.has(spot)) }
  count
}

// Returns the cells of a block whose counts aren't 0.
pub inline fn Counts.watched(self, block: Size) -> Block {
  var watched = empty_block
  for plane in @planes { watched = union(watched, plane.block(block)) }
  watched
}

// Records that a unit which was watching the cells `before` is now watching the cells `after`. Both
// are wrapped squares. The counts that go up and those that go down share one pass.
pub inline fn Counts.replace(edit self, frame: Frame, before: Square, after: Square) {
  var left = rows_of<square_side>(row => (before[row] ^ after[row]) & frame.left_columns)
  var right = rows_of<square_side>(row => (before[row] ^ after[row]) & ~frame.left_columns)

  // Stopping at the last carry would cost more in mispredicted branches than it saves.
  for edit plane in @planes {
    carry_into(edit plane, frame.left, edit left, before)
    carry_into(edit plane, frame.right, edit right, before)
  }

  @touch(frame.left / block_height, 0b111)
  @touch(frame.right / block_height, 0b111)

  // allow(slow-guard): a team only adds a plane a few times in a game.
  if not is_clear(union(left, right)) { @add_plane(frame, union(left, right), before) }
}

// Bit k of `blocks` stands for the block that's k after the first.
pub inline fn Counts.touch(edit self, first: Size, blocks: u8) {
  @touched.store_le16(first / 8, @touched.load_le16(first / 8) | (u16(blocks) << (first % 8)))
}

// Calls `visit(block, watched)` for each block that has been touched since the last call.
pub inline fn Counts.take_touched(edit self, visit: fn(Size, Block)) {
  for line in 0..@touched.size by 64 {
    bytes = @touched[line..line + 64]
    if masks.bitmask_x64(k => bytes[k] != 0) == 0 { continue }
    for at in line..line + 64 by 8 {
      blocks = @touched.load_le64(at)
      @touched.store_le64(at, 0)
      each_bit(blocks, bit => visit(8 * at + bit, @watched(8 * at + bit)))
    }
  }
}

inline fn carry_into(edit plane: Plane, first: Size, edit carries: Square, is_falling: Square) {
  var digits = plane.rows<square_side>(first)
  for row in 0..square_side {
    (digits[row], carries[row]) = add_digits(digits[row], carries[row], is_falling[row])
  }

  plane.set_rows(first, digits)
}

// Adds each carry to its digit, or subtracts it where `is_falling` has a bit. Returns the new
// digits, and the carries for the next plane.
inline fn add_digits(digits: u32, carries: u32, is_falling: u32) -> (u32, u32) {
  claim every k in 0..32 {
    sign = if digit(is_falling, k) == 1 { -1 } else { 1 }
    digit(result.0, k) + 2 * sign * digit(result.1, k)
      == digit(digits, k) + sign * digit(carries, k)
  }

  (digits ^ carries, carries & (digits ^ is_falling))
}

spec fn digit(word: u32, k: Int) -> Int {
  if has_bit(word, k) { 1 } else { 0 }
}

fn Counts.add_plane(edit self, frame: Frame, carries: Square, is_falling: Square) {
  // A count that falls below 0 would also carry out of the top plane.
  require every row in 0..square_side { carries[row] & is_falling[row] == 0 }

  var plane = Plane.new(@grid)
  for row in 0..square_side {
    plane.words[frame.left + row] |= carries[row] & frame.left_columns
    plane.words[frame.right + row] |= carries[row] & ~frame.left_columns
  }

  @planes.push(plane)
}
