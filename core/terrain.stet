// What's in each cell, and which cells block sight.

import masks
import ./cells { Cell, Grid }
import ./shadows { max_range }

// Two heights add up to a byte, so a vector compares 32 cells with an eye at once.
pub type Height = u8 where it <= 127

// `wall` is how far a wall rises above the ground, and is 0 where there's none. `content` is the
// game's own number for whatever else is there, such as a building or the gold that's left in a
// mine. It's remembered with the rest, and has no effect on sight.
pub data Tile { ground: Height = 0, wall: Height = 0, content: u32 = 0 }

pub fn Tile.top(self) -> u8 { @ground + @wall }

// The widest window reaches this far before the first cell and after the last.
const margin = max_range + 1

// `tops` has each tile's top again, packed closely, between two margins.
pub type Terrain { pub readonly grid: Grid, tiles: List<Tile>, tops: List<u8> }

pub fn Terrain.new(grid: Grid) -> Terrain {
  size = grid.width * grid.height
  Terrain { grid, tiles: List.filled(size, Tile {}), tops: List.filled(size + 2 * margin, u8(0)) }
}

pub fn Terrain.tile(self, cell: Cell) -> Tile { @tiles[@position(cell)] }

pub fn Terrain.set(edit self, cell: Cell, tile: Tile) {
  at = @position(cell)
  @tiles[at] = tile
  @tops[margin + at] = tile.top()
}

fn Terrain.position(self, cell: Cell) -> Int {
  require @grid.has(cell)

  cell.y * @grid.width + cell.x
}

// Returns a bit for each of the 64 cells from (left, y) that's higher than the eye. Bits for
// columns that are off the map mean nothing, so the caller has to mask them.
pub inline fn Terrain.blockers(self, left: Int, y: Int, eye: u8) -> u64 {
  start = margin + y * @grid.width + left
  tops = @tops[start..start + 64]
  masks.bitmask_x64(k => tops[k] > eye)
}
