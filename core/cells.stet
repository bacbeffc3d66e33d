// Cells, and sets of them that are held as bits.
//
// The map is cut into blocks of 64 columns and 8 rows. A block has a word for each row, and fills
// one cache line, so a few vector instructions handle all of its 512 cells.

import masks

pub const block_width = 64
pub const block_height = 8

// x counts columns from the left of the map, and y counts rows from its top. Both start at 0.
pub data Cell { x: Int, y: Int }

// Bit x of word y stands for the cell that's x columns and y rows from the block's top left corner.
pub type Block = [u64; block_height]

pub const empty_block: Block = [0; block_height]

pub inline fn is_clear(block: Block) -> Bool {
  var any_bits: u64 = 0
  for row in 0..block_height { any_bits |= block[row] }
  any_bits == 0
}

// Returns the cells of `block` that aren't in `other`.
pub inline fn without(block: Block, other: Block) -> Block {
  var rest = empty_block
  for row in 0..block_height { rest[row] = block[row] & ~other[row] }
  rest
}

pub inline fn union(a: Block, b: Block) -> Block {
  var both = empty_block
  for row in 0..block_height { both[row] = a[row] | b[row] }
  both
}

pub inline fn intersection(a: Block, b: Block) -> Block {
  var common = empty_block
  for row in 0..block_height { common[row] = a[row] & b[row] }
  common
}

// Returns a word in which bit k is set if first <= k <= last.
pub inline fn bits_between(first: Int, last: Int) -> u64 {
  claim every k in 0..64 { has_bit(result, k) == (first <= k <= last) }

  if first > 63 or last < 0 { return 0 }
  (u64.max_value() <<% max(first, 0)) & (u64.max_value() >> (63 - min(last, 63)))
}

// Returns the top left corner of the block that a cell of the map is in.
pub fn corner_of(cell: Cell) -> Cell {
  Cell { x: cell.x.round_down(block_width), y: cell.y.round_down(block_height) }
}

// Some of the cells of one block, with the place of that block's top left corner.
pub data Patch { corner: Cell, bits: Block }

pub fn Patch.each<E>(self, visit: fn(Cell) fails E) fails E {
  for row in 0..block_height {
    var rest = @bits[row]
    while rest != 0 {
      decreases rest

      visit(Cell { x: @corner.x + masks.first_set_bit(rest), y: @corner.y + row })
      rest = masks.clear_first_set_bit(rest)
    }
  }
}

// A set of cells, which are only unpacked from their bits if someone asks for them.
pub type CellSet { internal patches: List<Patch> = [] }

pub fn CellSet.is_empty(self) -> Bool { @patches.is_empty() }

pub fn CellSet.count(self) -> Int {
  @patches.sum(patch => patch.bits.sum(row => row.count_ones()))
}

// Visits each cell once, in an order that's the same on every run.
pub fn CellSet.each<E>(self, visit: fn(Cell) fails E) fails E {
  for patch in @patches { patch.each(cell => visit(cell)) }
}

pub fn CellSet.list(self) -> List<Cell> {
  var cells = List<Cell>()
  @each(cell => cells.push(cell))
  cells
}

// The set mustn't have any cells of this patch's block yet.
internal inline fn CellSet.add(edit self, patch: Patch) {
  if not is_clear(patch.bits) { @patches.push(patch) }
}

pub type Side = Int where it >= 1

// The map's size. Blocks are numbered down each strip of 64 columns, and then across.
pub data Grid { width: Side, height: Side }

pub fn Grid.has(self, cell: Cell) -> Bool { 0 <= cell.x < @width and 0 <= cell.y < @height }

pub fn Grid.block_count(self) -> Int { @width.ceil_div(block_width) * @blocks_per_strip() }

fn Grid.blocks_per_strip(self) -> Int { @height.ceil_div(block_height) }

// Where a cell's bit is, in any list that has a Block for each block of the map.
pub data Spot { block: Int, row: Row, column: Column }

pub type Row = Int where 0 <= it < block_height
pub type Column = Int where 0 <= it < block_width

pub inline fn Grid.spot(self, cell: Cell) -> Spot {
  require @has(cell)

  Spot {
    block: cell.x / block_width * @blocks_per_strip() + cell.y / block_height,
    row: cell.y % block_height,
    column: cell.x % block_width,
  }
}

// One bit for each cell of the map.
pub data Plane { blocks: List<Block> }

pub fn Plane.new(grid: Grid) -> Plane {
  Plane { blocks: List.filled(grid.block_count(), empty_block) }
}

pub inline fn Plane.has(self, spot: Spot) -> Bool {
  (@blocks[spot.block][spot.row] >> spot.column) & 1 == 1
}

pub fn Plane.add(edit self, spot: Spot) { @blocks[spot.block][spot.row] |= u64(1) << spot.column }
