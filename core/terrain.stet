// What's in each cell, and which cells block sight.

import ./cells {
  Cell, Grid, Plane, Square, block_height, empty_block, empty_square, intersection, is_clear,
  bits_between, rows_of, square_side, unwrapped,
}
import ./shadows { Range }

// Two heights add up to a byte.
pub type Height = u8 where it <= 127

// `wall` is how far a wall rises above the ground, and is 0 where there's none. `content` is the
// game's own number for whatever else is there, such as a building or the gold that's left in a
// mine. It's remembered with the rest, and has no effect on sight.
pub data Tile { ground: Height = 0, wall: Height = 0, content: u32 = 0 }

pub fn Tile.top(self) -> u8 { @ground + @wall }

// A tile in six bytes, where a Tile is padded to eight.
pub data PackedTile { ground: Height = 0, wall: Height = 0, content: [u8; 4] = [0; 4] }

internal inline fn Tile.packed(self) -> PackedTile {
  PackedTile { ground: @ground, wall: @wall, content: @content.le_bytes() }
}

pub inline fn PackedTile.unpacked(self) -> Tile {
  Tile { ground: @ground, wall: @wall, content: @content.load_le32(0) }
}

pub type Terrain {
  pub readonly grid: Grid,

  // The tiles, in rows.
  tiles: List<PackedTile>,

  // Plane k has binary digit k of each cell's top. A plane is added when some top first needs it.
  tops: List<Plane> = [],

  // The cells whose heights have changed since `settle`, and the blocks that have any of them.
  reshaped: Plane,
  reshaped_blocks: List<Int> = [],

  // Whether each block is one of those, or is next to one.
  is_nearby: List<Bool>,

  // The lowest and the highest of those cells' tops, before and after they changed.
  lowest: u8 = 255,
  highest: u8 = 0,
}

pub fn Terrain.new(grid: Grid) -> Terrain {
  Terrain {
    grid,
    tiles: List.filled(grid.width * grid.height, PackedTile {}),
    reshaped: Plane.new(grid),
    is_nearby: List.filled(grid.block_count(), false),
  }
}

pub inline fn Terrain.tile(self, cell: Cell) -> Tile { @tiles[@position(cell)].unpacked() }

pub fn Terrain.set(edit self, cell: Cell, tile: Tile) {
  before = @tile(cell)
  @tiles[@position(cell)] = tile.packed()
  if (before.ground, before.wall) == (tile.ground, tile.wall) { return }

  spot = @grid.spot(cell)
  for _ in @tops.size..tile.top().bit_width() { @tops.push(Plane.new(@grid)) }
  for digit, edit plane in @tops {
    if ((before.top() ^ tile.top()) >> digit) & 1 == 1 { plane.flip(spot) }
  }

  if is_clear(@reshaped.block(spot.block)) {
    @reshaped_blocks.push(spot.block)
    @mark_nearby(spot.block, true)
  }

  @reshaped.add(spot)
  @lowest = min(@lowest, min(before.top(), tile.top()))
  @highest = max(@highest, max(before.top(), tile.top()))
}

fn Terrain.mark_nearby(edit self, block: Int, is_nearby: Bool) {
  for across in -1..=1 {
    middle = block + across * (@grid.strip_size / block_height)
    for near in max(middle - 1, 0)..min(middle + 2, @is_nearby.size) {
      @is_nearby[near] = is_nearby
    }
  }
}

pub fn Terrain.reshaped_block_count(self) -> Size { @reshaped_blocks.size }

// Whether the heights that have changed may have changed the view of a unit that has stood still.
pub inline fn Terrain.may_disturb(self, cell: Cell, range: Range, eye_height: Height) -> Bool {
  spot = @grid.spot(cell)
  if range <= block_height and not @is_nearby[spot.block] { return false }
  if @reshaped.has(spot) { return true }

  // The eye is as high as it was, so a cell only matters if its top has passed that height.
  @lowest <= @tile(cell).ground + eye_height < @highest and @is_reshaped_near(cell, range)
}

// Whether a height has changed in the square that a range spans around a cell.
inline fn Terrain.is_reshaped_near(self, cell: Cell, range: Range) -> Bool {
  (right, bottom) = (min(cell.x + range, @grid.width - 1), min(cell.y + range, @grid.height - 1))
  for y in max(cell.y - range, 0)..=bottom by square_side {
    for x in max(cell.x - range, 0)..=right by square_side {
      (columns, rows) = (bits_between(0, right - x), bits_between(0, bottom - y))
      span = rows_of<square_side>(row => if (rows >> row) & 1 != 0 { columns } else { 0 })
      reshaped = unwrapped(@reshaped.square(@grid.frame(Cell { x, y })), x)
      if not is_clear(intersection(reshaped, span)) { return true }
    }
  }

  false
}

// Forgets which heights have changed, once the views allow for them.
pub fn Terrain.settle(edit self) {
  while @reshaped_blocks.pop() is some(block) {
    @reshaped.set_block(block, empty_block)
    @mark_nearby(block, false)
  }

  (@lowest, @highest) = (255, 0)
}

inline fn Terrain.position(self, cell: Cell) -> Int {
  require @grid.has(cell)

  cell.y * @grid.width + cell.x
}

// Returns the cells of a square that are higher than the eye. Bits for cells that are off the map
// mean nothing, so the caller has to mask them.
pub inline fn Terrain.blockers(self, corner: Cell, eye: u8) -> Square {
  frame = @grid.frame(corner)
  var higher = empty_square, digits = u32(eye)

  // Each digit decides, unless it's the same as the eye's. Then the lower ones do.
  for plane in @tops {
    (tops, zeros) = (plane.square(frame), (digits & 1) -% 1)
    higher = rows_of<square_side>(row => (tops[row] & zeros) | (higher[row] & (tops[row] | zeros)))
    digits >>= 1
  }

  if digits == 0 { unwrapped(higher, corner.x) } else { empty_square }
}
