// Cells, and sets of them that are held as bits.
//
// The map is cut into strips of 32 columns, with a word for each row of a strip. Sixteen words make
// a block, which fills one cache line, so a few vector instructions handle all of its 512 cells.

import masks

pub const strip_width = 32
pub const block_height = 16

// x counts columns from the left of the map, and y counts rows from its top. Both start at 0.
pub data Cell { x: Int, y: Int }

// Bit x of word y stands for the cell that's x columns and y rows from the block's top left corner.
pub type Block = [u32; block_height]

pub const empty_block: Block = [0; block_height]

// A square of cells is laid out like a block, but its corner may be anywhere.
pub type Square = [u32; square_side]

pub const square_side = 32
pub const empty_square: Square = [0; square_side]

pub inline fn is_clear<n>(rows: [u32; n]) -> Bool {
  masks.bitmask_x32(row => row < n and rows[row] != 0) == 0
}

// Returns the rows that a function gives, which it does for all of them at once if it's simple.
pub inline fn rows_of<n>(row_at: fn(Int) -> u32) -> [u32; n] {
  var rows = [u32(0); n]
  for row in 0..n { rows[row] = row_at(row) }
  rows
}

// Returns the cells of `rows` that aren't in `other`.
pub inline fn without<n>(rows: [u32; n], other: [u32; n]) -> [u32; n] {
  rows_of<n>(row => rows[row] & ~other[row])
}

pub inline fn union<n>(a: [u32; n], b: [u32; n]) -> [u32; n] { rows_of<n>(row => a[row] | b[row]) }

pub inline fn intersection<n>(a: [u32; n], b: [u32; n]) -> [u32; n] {
  rows_of<n>(row => a[row] & b[row])
}

// Returns a word in which bit k is set if first <= k <= last.
pub inline fn bits_between(first: Int, last: Int) -> u32 {
  claim every k in 0..32 { has_bit(result, k) == (first <= k <= last) }

  if first > 31 or last < 0 { return 0 }
  (u32.max_value() <<% max(first, 0)) & (u32.max_value() >> (31 - min(last, 31)))
}

// Rotates the rows of a square whose first column is `left`, so that each cell has the bit that it
// has in its strip of the map.
pub inline fn wrapped(square: Square, left: Int) -> Square {
  rows_of<square_side>(row => square[row].rotate_left(left & 31))
}

pub inline fn unwrapped(square: Square, left: Int) -> Square {
  rows_of<square_side>(row => square[row].rotate_right(left & 31))
}

// Returns two rows of a block as one number, with the upper row in its low half.
pub inline fn row_pair(cells: Block, pair: Int) -> u64 {
  u64(cells[2 * pair]) | (u64(cells[2 * pair + 1]) << 32)
}

// Some of the cells of two rows of a strip, and the place of their top left corner.
pub data Patch { bits: u64 = 0, left: Size = 0, top: Size = 0 }

// A set of cells, which are only unpacked from their bits if someone asks for them. None of its
// patches is empty.
pub type CellSet { internal patches: List<Patch> = [] }

pub fn CellSet.is_empty(self) -> Bool { @patches.is_empty() }

pub fn CellSet.count(self) -> Int { @patches.sum(patch => patch.bits.count_ones()) }

// Visits each cell once, in an order that's the same on every run.
pub inline fn CellSet.each<E>(self, visit: fn(Cell) fails E) fails E {
  // It moves on to the next patch without a branch, which would often be mispredicted.
  var at = 0, rest = @bits_at(0)
  while rest != 0 {
    Patch { left, top, .. } = @patches[at]
    bit = masks.first_set_bit(rest)
    cell = Cell { x: left + bit % strip_width, y: top + bit / strip_width }
    (others, next) = (masks.clear_first_set_bit(rest), @bits_at(at + 1))
    rest = others | (next & (0 -% u64(others == 0)))
    at += Int(others == 0)
    visit(cell)
  }
}

inline fn CellSet.bits_at(self, at: Int) -> u64 { @patches.get(at)?.bits else 0 }

pub fn CellSet.list(self) -> List<Cell> {
  var cells = List<Cell>()
  @each(cell => cells.push(cell))
  cells
}

internal inline fn CellSet.clear(edit self) { @patches.clear() }

// Adds some cells of the block that has this corner. The set mustn't have any of that block yet.
internal inline fn CellSet.add(edit self, corner: Cell, cells: Block) {
  start = @patches.size
  @patches.grow_by(block_height / 2, Patch {})
  edit room = @patches[start..start + block_height / 2]
  var used = 0
  for pair in 0..block_height / 2 {
    bits = row_pair(cells, pair)
    room[used] = Patch { bits, left: corner.x, top: corner.y + 2 * pair }
    used += Int(bits != 0)
  }

  @patches.truncate(start + used)
}

// No list can be longer than a Size, so no map that fits in memory has a longer side.
pub type Side = Size where it >= 1

// The map's size. Words are numbered down each strip, and then across. There's a margin before the
// first and after the last, for the squares that hang over the map's edge.
pub data Grid { width: Side, height: Side, strip_size: Side }

const margin = square_side

pub fn Grid.new(width: Side, height: Side) -> Grid {
  Grid { width, height, strip_size: height.round_up(block_height) }
}

pub inline fn Grid.has(self, cell: Cell) -> Bool { 0 <= cell.x < @width and 0 <= cell.y < @height }

inline fn Grid.last_strip(self) -> Int { (@width - 1) / strip_width }

pub fn Grid.block_count(self) -> Int {
  ((@last_strip() + 1) * @strip_size + 2 * margin) / block_height
}

// Where a cell's bit is, in any Plane of the map.
pub data Spot { block: Int, row: Row, column: Column }

pub type Row = Int where 0 <= it < block_height
pub type Column = Int where 0 <= it < strip_width

pub inline fn Spot.word(self) -> Int { @block * block_height + @row }
pub inline fn Spot.bit(self) -> u32 { u32(1) << @column }

// A spot as one number, for keeping.
pub inline fn Spot.index(self) -> Size { @word() * strip_width + @column }

pub inline fn Spot.at(index: Size) -> Spot {
  word = index / strip_width
  Spot { block: word / block_height, row: word % block_height, column: index % strip_width }
}

// These take some cells of the spot's own block.
pub inline fn Spot.is_in(self, cells: Block) -> Bool { (cells[@row] >> @column) & 1 != 0 }
pub inline fn Spot.flip_in(self, edit cells: Block) { cells[@row] ^= @bit() }

pub inline fn Grid.spot(self, cell: Cell) -> Spot {
  require @has(cell)

  Spot {
    block: cell.x / strip_width * (@strip_size / block_height) + (margin + cell.y) / block_height,
    row: cell.y % block_height,
    column: cell.x % strip_width,
  }
}

// The spot mustn't be in a margin.
pub inline fn Grid.cell_at(self, spot: Spot) -> Cell {
  word = spot.word() - margin
  Cell { x: word / @strip_size * strip_width + spot.column, y: word % @strip_size }
}

pub inline fn Grid.corner_of(self, block: Size) -> Cell {
  @cell_at(Spot { block, row: 0, column: 0 })
}

// Where a square is, in any Plane of the map. It lies across two strips, and starts at the word
// `left` in one and `right` in the other. `left_columns` has the bits that are in the first.
pub data Frame { left: Size, right: Size, left_columns: u32 }

// The square has to have a cell on the map. Its cells that are off the map are given the bits of
// some others, so a reader has to mask those out, and a writer mustn't change them.
pub inline fn Grid.frame(self, corner: Cell) -> Frame {
  strip = corner.x >> 5
  Frame {
    left: margin + max(strip, 0) * @strip_size + corner.y,
    right: margin + min(strip + 1, @last_strip()) * @strip_size + corner.y,
    left_columns: u32.max_value() <<% (corner.x & 31),
  }
}

// Returns the cells of a square that are on the map.
pub inline fn Grid.clip(self, corner: Cell, square: Square) -> Square {
  columns = bits_between(-corner.x, @width - 1 - corner.x)
  rows = bits_between(-corner.y, @height - 1 - corner.y)
  rows_of<square_side>(row => if (rows >> row) & 1 != 0 { square[row] & columns } else { 0 })
}

// One bit for each cell of the map.
pub data Plane { words: List<u32> }

pub fn Plane.new(grid: Grid) -> Plane {
  Plane { words: List.filled(grid.block_count() * block_height, u32(0)) }
}

pub inline fn Plane.has(self, spot: Spot) -> Bool { @words[spot.word()] & spot.bit() != 0 }

pub inline fn Plane.add(edit self, spot: Spot) { @words[spot.word()] |= spot.bit() }

pub inline fn Plane.flip(edit self, spot: Spot) { @words[spot.word()] ^= spot.bit() }

pub inline fn Plane.rows<n>(self, first: Size) -> [u32; n] {
  words = @words[first..first + n]
  rows_of<n>(row => words[row])
}

pub inline fn Plane.set_rows<n>(edit self, first: Size, rows: [u32; n]) {
  edit words = @words[first..first + n]
  for row in 0..n { words[row] = rows[row] }
}

pub inline fn Plane.block(self, block: Size) -> Block { @rows<block_height>(block * block_height) }

pub inline fn Plane.set_block(edit self, block: Size, bits: Block) {
  @set_rows(block * block_height, bits)
}

// Returns the cells in a frame, as a wrapped square.
pub inline fn Plane.square(self, frame: Frame) -> Square {
  (left, right) = (@rows<square_side>(frame.left), @rows<square_side>(frame.right))
  rows_of<square_side>(row => (left[row] & frame.left_columns) | (right[row] & ~frame.left_columns))
}
