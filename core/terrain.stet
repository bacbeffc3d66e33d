// What's in each cell, and which cells block sight.

import masks
import ./cells { Cell, Grid, Plane, bits_between, block_width, empty_block, is_clear }
import ./shadows { Range, max_range }

// Two heights add up to a byte, so a vector compares 32 cells with an eye at once.
pub type Height = u8 where it <= 127

// `wall` is how far a wall rises above the ground, and is 0 where there's none. `content` is the
// game's own number for whatever else is there, such as a building or the gold that's left in a
// mine. It's remembered with the rest, and has no effect on sight.
pub data Tile { ground: Height = 0, wall: Height = 0, content: u32 = 0 }

pub fn Tile.top(self) -> u8 { @ground + @wall }

// The widest window reaches this far before the first cell and after the last.
const margin = max_range + 1

pub type Terrain {
  pub readonly grid: Grid,

  // The tiles, in rows, with a list for each part so that sight only brings what it needs into the
  // cache. `tops` has a margin at each end.
  grounds: List<Height>,
  tops: List<u8>,
  contents: List<u32>,

  // The cells whose heights have changed since `settle`, and the blocks that have any of them.
  reshaped: Plane,
  reshaped_blocks: List<Int> = [],
}

pub fn Terrain.new(grid: Grid) -> Terrain {
  size = grid.width * grid.height
  Terrain {
    grid,
    grounds: List.filled(size, Height(0)),
    tops: List.filled(size + 2 * margin, u8(0)),
    contents: List.filled(size, u32(0)),
    reshaped: Plane.new(grid),
  }
}

pub fn Terrain.ground(self, cell: Cell) -> Height { @grounds[@position(cell)] }

pub fn Terrain.tile(self, cell: Cell) -> Tile {
  at = @position(cell)
  Tile { ground: @grounds[at], wall: @tops[margin + at] - @grounds[at], content: @contents[at] }
}

pub fn Terrain.set(edit self, cell: Cell, tile: Tile) {
  at = @position(cell)
  @contents[at] = tile.content
  if @grounds[at] == tile.ground and @tops[margin + at] == tile.top() { return }
  @grounds[at] = tile.ground
  @tops[margin + at] = tile.top()
  spot = @grid.spot(cell)
  if is_clear(@reshaped.blocks[spot.block]) { @reshaped_blocks.push(spot.block) }
  @reshaped.add(spot)
}

pub fn Terrain.is_reshaped(self) -> Bool { not @reshaped_blocks.is_empty() }

// Whether a height has changed in the square that a range spans around a cell.
pub fn Terrain.is_reshaped_near(self, cell: Cell, range: Range) -> Bool {
  first_x = max(cell.x - range, 0).round_down(block_width)
  for x in first_x..min(cell.x + range + 1, @grid.width) by block_width {
    columns = bits_between(cell.x - range - x, cell.x + range - x)
    for y in max(cell.y - range, 0)..min(cell.y + range + 1, @grid.height) {
      spot = @grid.spot(Cell { x, y })
      if @reshaped.blocks[spot.block][spot.row] & columns != 0 { return true }
    }
  }

  false
}

// Forgets which heights have changed, once the views allow for them.
pub fn Terrain.settle(edit self) {
  while @reshaped_blocks.pop() is some(block) { @reshaped.blocks[block] = empty_block }
}

fn Terrain.position(self, cell: Cell) -> Int {
  require @grid.has(cell)

  cell.y * @grid.width + cell.x
}

// Returns a bit for each of the 64 cells from (left, y) that's higher than the eye. Bits for
// columns that are off the map mean nothing, so the caller has to mask them.
pub inline fn Terrain.blockers(self, left: Int, y: Int, eye: u8) -> u64 {
  start = margin + y * @grid.width + left
  tops = @tops[start..start + 64]
  masks.bitmask_x64(k => tops[k] > eye)
}
