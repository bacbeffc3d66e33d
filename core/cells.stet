// Cells, and sets of them that are held as bits.
//
// The map is cut into strips of 32 columns, with a word for each row of a strip. Sixteen words make
// a block, which fills one cache line, so a few vector instructions handle all of its 512 cells.

import masks

part proofs/cells

pub const strip_width = 32
pub const block_height = 16
pub const cells_per_block = strip_width * block_height

// x counts columns from the left of the map, and y counts rows from its top. Both start at 0.
pub data Cell { x: Int, y: Int }

// Bit x of word y stands for the cell that's x columns and y rows from the block's top left corner.
pub type Block = [u32; block_height]

pub const empty_block: Block = [0; block_height]

// A square of cells is laid out like a block, but its corner may be anywhere.
pub type Square = [u32; square_side]

pub const square_side = 32
pub const empty_square: Square = [0; square_side]

// Whether some rows have the cell that's x columns and y rows from their top left corner.
pub spec fn is_set(rows: [u32], x: Int, y: Int) -> Bool {
  0 <= x < 32 and 0 <= y < rows.size and has_bit(rows[y], x)
}

pub inline fn is_clear<n>(rows: [u32; n]) -> Bool {
  proved require n <= 32
  claim result == every row in 0..n { rows[row] == 0 }
  claim if result {
    every y in 0..n {
      every x in 0..32 { not is_set(rows, x, y) }
    }
  }

  masks.bitmask_x32(row => row < n and rows[row] != 0) == 0
}

// Returns the rows that a function gives, which it does for all of them at once if it's simple.
pub inline fn rows_of<n>(row_at: fn(Int) -> u32) -> [u32; n] {
  var rows = [u32(0); n]
  for row in 0..n { rows[row] = row_at(row) }
  rows
}

// Returns the cells of `rows` that aren't in `other`.
pub inline fn without<n>(rows: [u32; n], other: [u32; n]) -> [u32; n] {
  claim every y in 0..n {
    every x in 0..32 {
      is_set(result, x, y) == (is_set(rows, x, y) and not is_set(other, x, y))
    }
  }

  rows_of<n>(row => rows[row] & ~other[row])
}

pub inline fn union<n>(a: [u32; n], b: [u32; n]) -> [u32; n] {
  claim every y in 0..n {
    every x in 0..32 { is_set(result, x, y) == (is_set(a, x, y) or is_set(b, x, y)) }
  }

  rows_of<n>(row => a[row] | b[row])
}

pub inline fn intersection<n>(a: [u32; n], b: [u32; n]) -> [u32; n] {
  claim every y in 0..n {
    every x in 0..32 {
      is_set(result, x, y) == (is_set(a, x, y) and is_set(b, x, y))
    }
  }

  rows_of<n>(row => a[row] & b[row])
}

// Returns a word in which bit k is set if first <= k <= last.
pub inline fn bits_between(first: Int, last: Int) -> u32 {
  claim every k in 0..32 { has_bit(result, k) == (first <= k <= last) }

  if first > 31 or last < 0 { return 0 }
  (u32.max_value() <<% max(first, 0)) & (u32.max_value() >> (31 - min(last, 31)))
}

// Rotates the rows of a square whose first column is `left`, so that each cell has the bit that it
// has in its strip of the map.
pub inline fn wrapped(square: Square, left: Int) -> Square {
  claim every y in 0..32 {
    every x in 0..32 { is_set(result, x, y) == is_set(square, (x - left) & 31, y) }
  }

  rows_of<square_side>(row => square[row].rotate_left(left & 31))
}

pub inline fn unwrapped(square: Square, left: Int) -> Square {
  claim every y in 0..32 {
    every x in 0..32 { is_set(result, x, y) == is_set(square, (x + left) & 31, y) }
  }

  rows_of<square_side>(row => square[row].rotate_right(left & 31))
}

// Whether a wrapped square with this corner has a cell.
pub spec fn covers(corner: Cell, square: Square, cell: Cell) -> Bool {
  0 <= cell.x - corner.x < square_side and is_set(square, cell.x & 31, cell.y - corner.y)
}

// Returns two rows of a block as one number, with the upper row in its low half.
pub inline fn row_pair(cells: Block, pair: Int) -> u64 {
  claim every k in 0..64 {
    has_bit(result, k) == is_set(cells, k % 32, 2 * pair + k / 32)
  }

  u64(cells[2 * pair]) | (u64(cells[2 * pair + 1]) << 32)
}

// Some of the cells of two rows of a strip, and the place of their top left corner.
pub data Patch { bits: u64 = 0, left: Size = 0, top: Size = 0 }

spec fn Patch.has(self, cell: Cell) -> Bool {
  0 <= cell.x - @left < 32 and has_bit(@bits, 32 * (cell.y - @top) + cell.x - @left)
}

// A set of cells, which are only unpacked from their bits if someone asks for them.
pub type CellSet { patches: List<Patch> = [] }
  claim every patch in @patches { patch.bits != 0 }

// How many times the set lists a cell.
pub spec fn CellSet.times(self, cell: Cell) -> Int { @patches.count(patch => patch.has(cell)) }

internal fn CellSet.empty() -> CellSet { CellSet {} }

pub fn CellSet.is_empty(self) -> Bool {
  claim result == every cell: Cell { @times(cell) == 0 }

  proof if @patches.first() is some(patch) {
    bit = masks.first_set_bit(patch.bits)
    prove @times(Cell { x: patch.left + bit % 32, y: patch.top + bit / 32 }) > 0
  }

  @patches.is_empty()
}

pub fn CellSet.count(self) -> Int { @patches.sum(patch => patch.bits.count_ones()) }

// Visits each cell once, in an order that's the same on every run.
pub inline fn CellSet.each<E>(self, visit: fn(Cell) fails E) fails E {
  var at = 0, rest = @bits_at(0)
  while rest != 0 { visit(@take_cell(edit at, edit rest)) }
}

// Takes a cell from the bits that are left of the patch `at`. It moves on to the next patch without
// a branch, which would often be mispredicted.
inline fn CellSet.take_cell(self, edit at: Int, edit rest: u64) -> Cell {
  proved require rest != 0
  claim 0 <= at <= @patches.size and (rest != 0 or at == @patches.size)
  claim every cell: Cell {
    @times_left(at, rest, cell) + Int(cell == result) == @times_left(old at, old rest, cell)
  }

  Patch { left, top, .. } = @patches[at]
  bit = masks.first_set_bit(rest)
  (others, next) = (masks.clear_first_set_bit(rest), @bits_at(at + 1))
  rest = others | (next & (0 -% u64(others == 0)))
  prove rest == if others == 0 { next } else { others }
  at += Int(others == 0)
  Cell { x: left + bit % strip_width, y: top + bit / strip_width }
}

spec fn CellSet.times_left(self, at: Int, rest: u64, cell: Cell) -> Int {
  patch = @patches.get(at) else return 0
  Int(Patch { ..patch, bits: rest }.has(cell)) + @patches[at + 1..].count(later => later.has(cell))
}

inline fn CellSet.bits_at(self, at: Int) -> u64 { @patches.get(at)?.bits else 0 }

pub fn CellSet.list(self) -> List<Cell> {
  claim every cell: Cell { result.count_of(cell) == @times(cell) }

  var cells = List<Cell>(), at = 0, rest = @bits_at(0)
  while rest != 0 {
    invariant every cell: Cell {
      cells.count_of(cell) + @times_left(at, rest, cell) == @times(cell)
    }

    cells.push(@take_cell(edit at, edit rest))
  }

  cells
}

internal inline fn CellSet.clear(edit self) { @patches.clear() }

// Adds some cells of the block that has this corner. The set mustn't have any of that block yet.
internal inline fn CellSet.add(edit self, corner: Cell, cells: Block) {
  claim every cell: Cell {
    @times(cell)
      == (old self).times(cell) + Int(is_set(cells, cell.x - corner.x, cell.y - corner.y))
  }

  start = @patches.size
  @patches.grow_by(block_height / 2, Patch {})
  used = write_patches(edit @patches[start..start + block_height / 2], corner, cells)
  spec added = @patches[start..start + block_height / 2][..used]
  @patches.truncate(start + used)
  prove @patches == old @patches + added
}

// Writes a block's patches that aren't empty, and returns how many there are.
inline fn write_patches(edit room: [Patch], corner: Cell, cells: Block) -> Int {
  claim 0 <= result <= room.size and are_patches_of(room[..result], corner, cells, block_height)

  var used = 0
  for pair in 0..block_height / 2 {
    invariant 0 <= used <= room.size and are_patches_of(room[..used], corner, cells, 2 * pair)

    spec done = room[..used]
    bits = row_pair(cells, pair)
    room[used] = Patch { bits, left: corner.x, top: corner.y + 2 * pair }
    prove room[..used] == done and room[..used + 1] == done + [room[used]]
    used += Int(bits != 0)
  }

  used
}

// No list can be longer than a Size, so no map that fits in memory has a longer side.
pub type Side = Size where it >= 1

// The map's size. Words are numbered down each strip, and then across. There's a margin before the
// first and after the last, for the squares that hang over the map's edge.
pub type Grid { pub readonly width: Side, pub readonly height: Side, pub readonly strip_size: Side }
  claim @height <= @strip_size and @strip_size % block_height == 0
  claim ((@width - 1) / strip_width + 1) * @strip_size <= max_words

// No list has room for more.
const max_words = 1 << 48

const margin = square_side

pub fn Grid.new(width: Side, height: Side) -> Grid {
  claim result.width == width and result.height == height

  strip_size = height.round_up(block_height)
  if ((width - 1) / strip_width + 1) * strip_size > max_words { panic("no list can hold the map") }
  Grid { width, height, strip_size }
}

pub inline fn Grid.has(self, cell: Cell) -> Bool { 0 <= cell.x < @width and 0 <= cell.y < @height }

inline fn Grid.last_strip(self) -> Int { (@width - 1) / strip_width }

pub fn Grid.block_count(self) -> Int {
  ((@last_strip() + 1) * @strip_size + 2 * margin) / block_height
}

// The number of a cell's bit, in any Plane of the map. No two cells share one.
pub spec fn Grid.index_of(self, cell: Cell) -> Size {
  opaque

  claim if @has(cell) {
    @is_on_map(result) and @cell_of(result) == cell and result % 32 == cell.x % 32
  }

  if not @has(cell) { return 0 }
  word_in_strip(self, cell.x / 32, cell.y)
  (margin + cell.x / 32 * @strip_size + cell.y) * 32 + cell.x % 32
}

pub spec fn Grid.cell_of(self, index: Size) -> Cell {
  opaque

  word = max(index / 32 - margin, 0)
  Cell { x: word / @strip_size * 32 + index % 32, y: word % @strip_size }
}

// Whether a bit stands for a cell, and isn't in a margin or past the map's edge.
pub spec fn Grid.is_on_map(self, index: Size) -> Bool {
  // This follows from `max_words`, and leaves room to add to an index and still have a Size.
  claim if result { index < 1 << 55 }

  index >= margin * 32 and @has(@cell_of(index))
}

// Where a cell's bit is, in any Plane of the map.
pub data Spot { block: Int, row: Row, column: Column }

pub type Row = Int where 0 <= it < block_height
pub type Column = Int where 0 <= it < strip_width

pub inline fn Spot.word(self) -> Int { @block * block_height + @row }
pub inline fn Spot.bit(self) -> u32 { u32(1) << @column }

pub spec fn Spot.number(self) -> Int { @block * cells_per_block + @row * 32 + @column }

// Whether some cells of a block have the spot with this index, which is in that block.
pub spec fn has_index(cells: Block, index: Size) -> Bool {
  is_set(cells, index % 32, index / 32 % 16)
}

// A spot as one number, for keeping.
pub inline fn Spot.index(self) -> Size {
  claim result == @number()

  @word() * strip_width + @column
}

pub inline fn Spot.at(index: Size) -> Spot {
  claim result.number() == index

  word = index / strip_width
  Spot { block: word / block_height, row: word % block_height, column: index % strip_width }
}

// These take some cells of the spot's own block.
pub inline fn Spot.is_in(self, cells: Block) -> Bool {
  claim result == is_set(cells, @column, @row)

  (cells[@row] >> @column) & 1 != 0
}

pub inline fn Spot.flip_in(self, edit cells: Block) {
  claim every y in 0..16 {
    every x in 0..32 {
      is_set(cells, x, y) == (is_set(old cells, x, y) != (x == @column and y == @row))
    }
  }

  cells[@row] ^= @bit()
}

pub inline fn Grid.spot(self, cell: Cell) -> Spot {
  require @has(cell)
  claim result.number() == @index_of(cell)

  Spot {
    block: cell.x / strip_width * (@strip_size / block_height) + (margin + cell.y) / block_height,
    row: cell.y % block_height,
    column: cell.x % strip_width,
  }
}

// The spot mustn't be in a margin.
pub inline fn Grid.cell_at(self, spot: Spot) -> Cell {
  claim if margin * 32 <= spot.number() <= Size.largest() { result == @cell_of(spot.number()) }

  word = spot.word() - margin
  Cell { x: word / @strip_size * strip_width + spot.column, y: word % @strip_size }
}

pub inline fn Grid.corner_of(self, block: Size) -> Cell {
  @cell_at(Spot { block, row: 0, column: 0 })
}

// Returns those of a block's cells that are on the map.
pub fn Grid.cells_in(self, block: Size) -> Block {
  claim every index: Size {
    if index / cells_per_block == block { has_index(result, index) == @is_on_map(index) }
  }

  if block * block_height < margin { return empty_block }
  corner = @corner_of(block)
  columns = bits_between(0, @width - 1 - corner.x)
  rows_of<block_height>(row => if corner.y + row < @height { columns } else { 0 })
}

// Where a square is, in any Plane of the map. It lies across two strips, and starts at the word
// `left` in one and `right` in the other. `left_columns` has the bits that are in the first.
pub data Frame { left: Size, right: Size, left_columns: u32 }

// The row of the square that a bit is in, if it's in any.
pub spec fn Frame.row_of(self, index: Size) -> Int {
  index / 32 - (if has_bit(@left_columns, index % 32) { @left } else { @right })
}

// Whether a wrapped square in this frame has the bit with this index.
pub spec fn Frame.has(self, square: Square, index: Size) -> Bool {
  is_set(square, index % 32, @row_of(index))
}

// Whether a frame puts each cell of the map that's in the square at its own bit.
pub spec fn Grid.is_frame_for(self, frame: Frame, corner: Cell) -> Bool {
  every cell: Cell {
    if @has(cell) and 0 <= cell.x - corner.x < square_side {
      frame.row_of(@index_of(cell)) == cell.y - corner.y
    }
  }
}

// Whether all the cells of a wrapped square are on the map.
pub spec fn Grid.has_all(self, corner: Cell, square: Square) -> Bool {
  corner.x < @width and corner.y < @height and every cell: Cell {
    if covers(corner, square, cell) { @has(cell) }
  }
}

// The square has to have a cell on the map. Its cells that are off the map are given the bits of
// some others, so a reader has to mask those out, and a writer mustn't change them.
pub inline fn Grid.frame(self, corner: Cell) -> Frame {
  claim @is_frame_for(result, corner)

  strip = corner.x >> 5
  Frame {
    left: margin + max(strip, 0) * @strip_size + corner.y,
    right: margin + min(strip + 1, @last_strip()) * @strip_size + corner.y,
    left_columns: u32.max_value() <<% (corner.x & 31),
  }
}

// Returns the cells of a square that are on the map.
pub inline fn Grid.clip(self, corner: Cell, square: Square) -> Square {
  claim every y in 0..32 {
    every x in 0..32 {
      is_set(result, x, y)
        == (is_set(square, x, y) and 0 <= corner.x + x < @width and 0 <= corner.y + y < @height)
    }
  }

  columns = bits_between(-corner.x, @width - 1 - corner.x)
  rows = bits_between(-corner.y, @height - 1 - corner.y)
  rows_of<square_side>(row => if (rows >> row) & 1 != 0 { square[row] & columns } else { 0 })
}

// One bit for each cell of the map.
pub data Plane { words: List<u32> }

pub spec fn Plane.has_index(self, index: Size) -> Bool { is_set(@words, index % 32, index / 32) }

pub fn Plane.new(grid: Grid) -> Plane {
  claim every index: Size { not result.has_index(index) }

  Plane { words: List.filled(grid.block_count() * block_height, u32(0)) }
}

pub inline fn Plane.has(self, spot: Spot) -> Bool {
  claim 0 <= spot.number() < 32 * @words.size and result == @has_index(spot.number())

  @words[spot.word()] & spot.bit() != 0
}

pub inline fn Plane.add(edit self, spot: Spot) {
  claim every index: Size {
    @has_index(index) == ((old self).has_index(index) or index == spot.number())
  }

  @words[spot.word()] |= spot.bit()
}

pub inline fn Plane.flip(edit self, spot: Spot) {
  claim every index: Size {
    @has_index(index) == ((old self).has_index(index) != (index == spot.number()))
  }

  @words[spot.word()] ^= spot.bit()
}

pub inline fn Plane.rows<n>(self, first: Size) -> [u32; n] {
  claim first + n <= @words.size and every row in 0..n { result[row] == @words[first + row] }

  words = @words[first..first + n]
  rows_of<n>(row => words[row])
}

pub inline fn Plane.set_rows<n>(edit self, first: Size, rows: [u32; n]) {
  claim @words.size == old @words.size and first + n <= @words.size
  claim every at in 0..@words.size {
    @words[at] == if first <= at < first + n { rows[at - first] } else { (old @words)[at] }
  }

  edit words = @words[first..first + n]
  for row in 0..n { words[row] = rows[row] }
}

pub inline fn Plane.block(self, block: Size) -> Block { @rows<block_height>(block * block_height) }

pub inline fn Plane.set_block(edit self, block: Size, bits: Block) {
  @set_rows(block * block_height, bits)
}

// Returns the cells in a frame, as a wrapped square.
pub inline fn Plane.square(self, frame: Frame) -> Square {
  claim every index: Size {
    if 0 <= frame.row_of(index) < square_side { frame.has(result, index) == @has_index(index) }
  }

  (left, right) = (@rows<square_side>(frame.left), @rows<square_side>(frame.right))
  rows_of<square_side>(row => (left[row] & frame.left_columns) | (right[row] & ~frame.left_columns))
}
