// How many of a team's units are watching each cell.
//
// The counts are bit-sliced: plane k holds binary digit k of every count. So one pass up the planes
// changes all 1,024 counts of a square, as a ripple-carry adder would change one.

import masks
import ./cells {
  Block, Cell, Frame, Grid, Plane, Spot, Square, block_height, cells_per_block, covers, empty_block,
  has_index, is_clear, is_set, rows_of, square_side, union,
}

part proofs/counts

// A batch is the 64 blocks whose bits in `touched` make a u64, and a line is the batches whose bits
// fill a cache line.
pub const batches_per_line = 8
pub const blocks_per_line = 64 * batches_per_line

pub type Counts {
  pub readonly grid: Grid,

  // A plane is added when some count first needs it, so a count can't overflow.
  planes: List<Plane> = [],

  // A bit for each block whose counts may have changed.
  touched: List<u8>,
}

// The count at the spot with this index.
pub spec fn Counts.count(self, index: Size) -> Int { low_digits(@planes, @planes.size, index) }

pub spec fn Counts.watchers(self, cell: Cell) -> Int {
  if @grid.has(cell) { @count(@grid.index_of(cell)) } else { 0 }
}

pub spec fn Counts.is_zero_off_map(self) -> Bool {
  every index: Size { @grid.is_on_map(index) or @count(index) == 0 }
}

// The number that the first `size` planes spell at a spot.
spec fn low_digits(planes: [Plane], size: Int, index: Size) -> Int {
  require 0 <= size <= planes.size
  claim 0 <= result < weight(size)

  if size == 0 { return 0 }
  low_digits(planes, size - 1, index)
    + if planes[size - 1].has_index(index) { weight(size - 1) } else { 0 }
}

spec fn weight(place: Int) -> Int {
  claim result >= 1

  if place <= 0 { 1 } else { 2 * weight(place - 1) }
}

pub spec fn Counts.is_touched(self, block: Int) -> Bool { has_flag(@touched, block) }

spec fn has_flag(bytes: [u8], number: Int) -> Bool {
  0 <= number < 8 * bytes.size and has_bit(bytes[number / 8], number % 8)
}

pub fn Counts.new(grid: Grid) -> Counts {
  claim every index: Size { result.count(index) == 0 }

  Counts {
    grid,
    touched: List.filled((grid.block_count() + 8).round_up(blocks_per_line) / 8, u8(0)),
  }
}

pub fn Counts.at(self, spot: Spot) -> Int {
  claim every index: Size {
    if index == spot.number() { result == @count(index) }
  }

  var count = 0
  for place, plane in reverse @planes {
    invariant every index: Size {
      if index == spot.number() {
        count * weight(place) + low_digits(@planes, place, index) == @count(index)
      }
    }

    count = 2 * count + Int(plane.has(spot))
  }

  count
}

// Returns the cells of a block whose counts aren't 0.
pub inline fn Counts.watched(self, block: Size) -> Block {
  claim every index: Size {
    if index / cells_per_block == block { has_index(result, index) == (@count(index) > 0) }
  }

  var watched = empty_block
  for place, plane in @planes {
    invariant every index: Size {
      if index / cells_per_block == block {
        has_index(watched, index) == (low_digits(@planes, place, index) > 0)
      }
    }

    watched = union(watched, plane.block(block))
  }

  watched
}

// Takes the cells of one wrapped square out of the counts, and puts another's in.
pub inline fn Counts.recount(edit self, corner: Cell, before: Square, after: Square) {
  proved require @is_zero_off_map()
    and @grid.has_all(corner, before)
    and @grid.has_all(corner, after)
  claim every cell: Cell {
    @watchers(cell)
      == (old self).watchers(cell)
        - Int(covers(corner, before, cell))
        + Int(covers(corner, after, cell))
  }

  claim @is_zero_off_map() and @has_noted_changes_since(old self)

  frame = @grid.frame(corner)
  prove every index: Size {
    frame.has(before, index)
        == (@grid.is_on_map(index) and covers(corner, before, @grid.cell_of(index)))
      and frame.has(after, index)
        == (@grid.is_on_map(index) and covers(corner, after, @grid.cell_of(index)))
  } by {
    // Both squares are all on the map, so neither has a bit that stands for some other cell.
    cells.frame_has_own_cells(@grid, frame, corner, after, index)
    cells.frame_has_own_cells(@grid, frame, corner, before, index)
  }

  @replace(frame, before, after)
}

// Records that a unit which was watching the cells `before` is now watching the cells `after`. Both
// are wrapped squares. The counts that go up and those that go down share one pass.
pub inline fn Counts.replace(edit self, frame: Frame, before: Square, after: Square) {
  claim every index: Size {
    @count(index)
      == (old self).count(index) - Int(frame.has(before, index)) + Int(frame.has(after, index))
  }

  claim @has_noted_changes_since(old self)

  var left = rows_of<square_side>(row => (before[row] ^ after[row]) & frame.left_columns)
  var right = rows_of<square_side>(row => (before[row] ^ after[row]) & ~frame.left_columns)

  // Stopping at the last carry would cost more in mispredicted branches than it saves.
  for place in 0..@planes.size {
    invariant every index: Size {
      @count(index)
          + carry_worth(carry_at(frame, left, right, index), frame.has(before, index), place)
        == (old self).count(index) - Int(frame.has(before, index)) + Int(frame.has(after, index))
    }

    spec earlier = @planes
    carry_across(edit @planes[place], frame, edit left, edit right, before)
    proof one_plane_changes(earlier, @planes, place, @planes.size)
  }

  @touch(frame.left / block_height, 0b111)
  @touch(frame.right / block_height, 0b111)

  // allow(slow-guard): a team only adds a plane a few times in a game.
  if not is_clear(union(left, right)) { @add_plane(frame, union(left, right), before) }
}

// Whether each block whose counts differ from the earlier ones is touched, as are all that were
// then.
pub spec fn Counts.has_noted_changes_since(self, earlier: Counts) -> Bool {
  every index: Size {
    @is_touched(index / cells_per_block)
      or (@count(index) == earlier.count(index) and not earlier.is_touched(index / cells_per_block))
  }
}

// Bit k of `blocks` stands for the block that's k after the first.
pub inline fn Counts.touch(edit self, first: Size, blocks: u8) {
  claim every index: Size { @count(index) == (old self).count(index) }
  claim every block: Size {
    @is_touched(block) == ((old self).is_touched(block) or has_bit(blocks, block - first))
  }

  @touched.store_le16(first / 8, @touched.load_le16(first / 8) | (u16(blocks) << (first % 8)))
}

pub inline fn Counts.line_count(self) -> Size {
  claim every block: Size {
    if @is_touched(block) { block / blocks_per_line < result }
  }

  @touched.size.ceil_div(64)
}

pub inline fn Counts.is_line_touched(self, line: Size) -> Bool {
  claim result or every block: Size {
    if block / blocks_per_line == line { not @is_touched(block) }
  }

  bytes = @touched[64 * line..64 * line + 64]
  masks.bitmask_x64(k => bytes[k] != 0) != 0
}

// Returns a bit for each block of a batch that has been touched since the last call.
pub inline fn Counts.take_touched(edit self, batch: Size) -> u64 {
  claim every k in 0..64 { has_bit(result, k) == (old self).is_touched(64 * batch + k) }
  claim every block: Size {
    @is_touched(block) == ((old self).is_touched(block) and block / 64 != batch)
  }

  claim every index: Size { @count(index) == (old self).count(index) }

  blocks = @touched.load_le64(8 * batch)
  @touched.store_le64(8 * batch, 0)
  blocks
}

// Adds a square's carries to one plane, in both of its strips, and leaves those for the next plane.
inline fn carry_across(
  edit plane: Plane,
  frame: Frame,
  edit left: Square,
  edit right: Square,
  is_falling: Square,
) {
  proved require is_split(frame, left, right)
  claim is_split(frame, left, right)
  claim every index: Size {
    plane.has_index(index)
      == ((old plane).has_index(index) != carry_at(frame, old left, old right, index))
  }

  claim every index: Size {
    carry_at(frame, left, right, index)
      == (carry_at(frame, old left, old right, index)
        and (old plane).has_index(index) != frame.has(is_falling, index))
  }

  carry_into(edit plane, frame.left, edit left, is_falling)
  carry_into(edit plane, frame.right, edit right, is_falling)
}

inline fn carry_into(edit plane: Plane, first: Size, edit carries: Square, is_falling: Square) {
  claim every index: Size {
    plane.has_index(index)
      == ((old plane).has_index(index) != is_set(old carries, index % 32, index / 32 - first))
  }

  claim every y in 0..32 {
    every x in 0..32 {
      is_set(carries, x, y)
        == (is_set(old carries, x, y)
          and is_set(old plane.words, x, first + y) != is_set(is_falling, x, y))
    }
  }

  var digits = plane.rows<square_side>(first)
  for row in 0..square_side {
    (digits[row], carries[row]) = add_digits(digits[row], carries[row], is_falling[row])
  }

  plane.set_rows(first, digits)
}

// Adds each carry to its digit, or subtracts it where `is_falling` has a bit. Returns the new
// digits, and the carries for the next plane.
inline fn add_digits(digits: u32, carries: u32, is_falling: u32) -> (u32, u32) {
  claim every k in 0..32 {
    sign = if digit(is_falling, k) == 1 { -1 } else { 1 }
    digit(result.0, k) + 2 * sign * digit(result.1, k)
      == digit(digits, k) + sign * digit(carries, k)
  }

  (digits ^ carries, carries & (digits ^ is_falling))
}

spec fn digit(word: u32, k: Int) -> Int {
  if has_bit(word, k) { 1 } else { 0 }
}

fn Counts.add_plane(edit self, frame: Frame, carries: Square, is_falling: Square) {
  // A count that falls below 0 would also carry out of the top plane.
  require every row in 0..square_side { carries[row] & is_falling[row] == 0 }

  claim every index: Size {
    @count(index)
      == (old self).count(index)
        + carry_worth(frame.has(carries, index), frame.has(is_falling, index), old @planes.size)
  }

  var plane = Plane.new(@grid)
  for row in 0..square_side {
    invariant every index: Size {
      plane.has_index(index) == (frame.has(carries, index) and frame.row_of(index) < row)
    }

    plane.words[frame.left + row] |= carries[row] & frame.left_columns
    plane.words[frame.right + row] |= carries[row] & ~frame.left_columns
  }

  @planes.push(plane)
}
