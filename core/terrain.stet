// What's in each cell, and which cells block sight.

import ./cells {
  Cell, Grid, Plane, Spot, Square, bits_between, block_height, cells_per_block, covers, empty_block,
  empty_square, intersection, is_clear, is_set, rows_of, square_side, unwrapped,
}
import ./shadows { Range }

part proofs/terrain

// Two heights add up to a byte.
pub type Height = u8 where it <= 127

// `wall` is how far a wall rises above the ground, and is 0 where there's none. `content` is the
// game's own number for whatever else is there, such as a building or the gold that's left in a
// mine. It's remembered with the rest, and has no effect on sight.
pub data Tile { ground: Height = 0, wall: Height = 0, content: u32 = 0 }

pub fn Tile.top(self) -> u8 { @ground + @wall }

// A tile in six bytes, where a Tile is padded to eight.
pub data PackedTile { ground: Height = 0, wall: Height = 0, content: [u8; 4] = [0; 4] }

internal inline fn Tile.packed(self) -> PackedTile {
  claim result.unpacked() == self

  PackedTile { ground: @ground, wall: @wall, content: @content.le_bytes() }
}

pub inline fn PackedTile.unpacked(self) -> Tile {
  Tile { ground: @ground, wall: @wall, content: @content.load_le32(0) }
}

// The part of a tile that has an effect on sight.
pub data Heights { ground: Height = 0, wall: Height = 0 }

// All the tiles at one moment, for claims to speak of.
pub spec data Land { grid: Grid, tiles: List<PackedTile> }

pub spec fn Land.tile(self, cell: Cell) -> Tile {
  opaque

  if @grid.has(cell) and @tiles.get(cell.y * @grid.width + cell.x) is some(tile) {
    tile.unpacked()
  } else {
    Tile {}
  }
}

// Whether there's a cell at (x, y) whose top is higher than the eye. The code finds a top with
// `Tile.top`, so this mustn't, or a slip there would change the rule of sight too.
pub spec fn Land.is_above(self, x: Int, y: Int, eye: Int) -> Bool {
  0 <= x < @grid.width
    and 0 <= y < @grid.height
    and @tile(Cell { x, y }).ground + @tile(Cell { x, y }).wall > eye
}

pub type Terrain {
  pub readonly grid: Grid,

  // The tiles, in rows.
  tiles: List<PackedTile>,

  // Plane k has binary digit k of each cell's top. A plane is added when some top first needs it.
  tops: List<Plane> = [],

  // The cells whose heights have changed since `settle`, and the blocks that have any of them.
  reshaped: Plane,
  reshaped_blocks: List<Int> = [],

  // The heights that those cells had before, in rows. The other cells' mean nothing.
  earlier_heights: List<Heights>,

  // Whether each block is one of the reshaped ones, or is next to one.
  is_nearby: List<Bool>,

  // The lowest and the highest of the reshaped cells' tops, before and after they changed.
  lowest: u8 = 255,
  highest: u8 = 0,

  // The tiles as they were at the last `settle`.
  settled_tiles: ProofOnly<List<PackedTile>>,
}
  claim @tiles.size == @grid.width * @grid.height
  claim spells_tops(@tops, Land { grid: @grid, tiles: @tiles })
  claim notes_changes(
    Land { grid: @grid, tiles: @settled_tiles },
    Land { grid: @grid, tiles: @tiles },
    @reshaped,
    @lowest,
    @highest,
  )
  claim every index: Size {
    if @reshaped.has_index(index) {
      @reshaped_blocks.has(index / cells_per_block)
        and marks_around(@is_nearby, @grid, index / cells_per_block)
    }
  }

pub spec fn Terrain.now(self) -> Land { Land { grid: @grid, tiles: @tiles } }
pub spec fn Terrain.settled(self) -> Land { Land { grid: @grid, tiles: @settled_tiles } }

pub fn Terrain.new(grid: Grid) -> Terrain {
  claim result.grid == grid and result.settled() == result.now()
  claim every cell: Cell { result.now().tile(cell) == Tile {} }

  tiles = List.filled(grid.width * grid.height, PackedTile {})
  Terrain {
    grid,
    settled_tiles: proof_only(tiles),
    tiles,
    reshaped: Plane.new(grid),
    earlier_heights: List.filled(grid.width * grid.height, Heights {}),
    is_nearby: List.filled(grid.block_count(), false),
  }
}

pub inline fn Terrain.tile(self, cell: Cell) -> Tile {
  claim result == @now().tile(cell)

  @tiles[@position(cell)].unpacked()
}

pub fn Terrain.set(edit self, cell: Cell, tile: Tile) {
  claim every other: Cell {
    @now().tile(other) == if other == cell { tile } else { (old self).now().tile(other) }
  }

  claim @settled() == (old self).settled()

  before = @tile(cell)
  at = @position(cell)
  @tiles[at] = tile.packed()
  proof one_tile_changes((old self).now(), Land { grid: @grid, tiles: @tiles }, cell, tile.packed())
  if (before.ground, before.wall) == (tile.ground, tile.wall) { return }

  spot = @grid.spot(cell)
  change_top(edit @tops, @grid, spot, before.top(), tile.top())
  if is_clear(@reshaped.block(spot.block)) {
    @reshaped_blocks.push(spot.block)
    mark_around(edit @is_nearby, @grid, spot.block, true)
  } else {
    proof block_has_a_bit(@reshaped, spot.block)
  }

  if not @reshaped.has(spot) {
    @earlier_heights[at] = Heights { ground: before.ground, wall: before.wall }
  }

  @reshaped.add(spot)
  @lowest = min(@lowest, min(before.top(), tile.top()))
  @highest = max(@highest, max(before.top(), tile.top()))
}

inline fn change_top(edit tops: List<Plane>, grid: Grid, spot: Spot, before: u8, after: u8) {
  proved require tops.size <= 8
    and 0 <= spot.number() <= Size.largest()
    and spells(tops, spot.number(), before)
  claim tops.size <= 8 and spells(tops, spot.number(), after)
  claim every index: Size {
    every digit in 0..8 {
      index == spot.number() or has_digit(tops, index, digit) == has_digit(old tops, index, digit)
    }
  }

  for size in tops.size..after.bit_width() {
    invariant tops.size == size

    tops.push(Plane.new(grid))
  }

  for done, edit plane in tops {
    invariant every index: Size {
      every digit in 0..8 {
        has_digit(tops, index, digit)
          == if index == spot.number() and digit < done {
            has_bit(after, digit)
          } else {
            has_digit(old tops, index, digit)
          }
      }
    }

    if ((before ^ after) >> done) & 1 == 1 { plane.flip(spot) }
  }
}

fn mark_around(edit marks: [Bool], grid: Grid, block: Int, mark: Bool) {
  claim if mark { marks_around(marks, grid, block) }
  claim every at in 0..marks.size { marks[at] == mark or marks[at] == (old marks)[at] }

  for across in -1..2 {
    middle = block + across * (grid.strip_size / block_height)
    for near in max(middle - 1, 0)..min(middle + 2, marks.size) { marks[near] = mark }
  }
}

pub fn Terrain.reshaped_block_count(self) -> Size {
  claim if result == 0 {
    every cell: Cell {
      @now().tile(cell).ground == @settled().tile(cell).ground
        and @now().tile(cell).wall == @settled().tile(cell).wall
    }
  }

  @reshaped_blocks.size
}

// Whether the heights that have changed may have changed the view of a unit that has stood still.
pub inline fn Terrain.may_disturb(self, cell: Cell, range: Range, eye_height: Height) -> Bool {
  claim result or @looks_the_same(cell, range, eye_height)

  spot = @grid.spot(cell)
  if range <= block_height and not @is_nearby[spot.block] {
    prove every other: Cell {
      if @grid.has(other) and is_within(cell, range, other) {
        not @reshaped.has_index(@grid.index_of(other))
      }
    } by {
      blocks_are_close(@grid, other, cell)
    }

    return false
  }

  if @reshaped.has(spot) { return true }

  // The eye is as high as it was, so a cell only matters if its top has passed that height.
  @lowest <= @tile(cell).ground + eye_height < @highest and @is_reshaped_near(cell, range)
}

// Whether a unit's eye is as high as at the last `settle`, and it has the same blockers around it.
pub spec fn Terrain.looks_the_same(self, cell: Cell, range: Range, eye_height: Height) -> Bool {
  eye = @now().tile(cell).ground + eye_height
  @now().tile(cell).ground == @settled().tile(cell).ground
    and every y in cell.y - range..=cell.y + range {
      every x in cell.x - range..=cell.x + range {
        @now().is_above(x, y, eye) == @settled().is_above(x, y, eye)
      }
    }
}

spec fn is_within(cell: Cell, range: Int, other: Cell) -> Bool {
  cell.x - range <= other.x <= cell.x + range and cell.y - range <= other.y <= cell.y + range
}

// Whether a height has changed in the square that a range spans around a cell.
inline fn Terrain.is_reshaped_near(self, cell: Cell, range: Range) -> Bool {
  proved require @grid.has(cell)
  claim result or every other: Cell { not (is_within(cell, range, other) and @is_reshaped(other)) }

  (right, bottom) = (min(cell.x + range, @grid.width - 1), min(cell.y + range, @grid.height - 1))
  for y in max(cell.y - range, 0)..=bottom by square_side {
    invariant every other: Cell {
      if is_within(cell, range, other) and @is_reshaped(other) { other.y >= y }
    }

    for x in max(cell.x - range, 0)..=right by square_side {
      invariant every other: Cell {
        if is_within(cell, range, other) and @is_reshaped(other) {
          other.y >= y + 32 or other.x >= x
        }
      }

      if @is_reshaped_in(Cell { x, y }, right, bottom) { return true }
    }
  }

  false
}

// Whether a height has changed in a square, as far as a column and a row.
inline fn Terrain.is_reshaped_in(self, corner: Cell, right: Int, bottom: Int) -> Bool {
  claim result or every cell: Cell {
    if corner.x <= cell.x <= min(right, corner.x + 31)
        and corner.y <= cell.y <= min(bottom, corner.y + 31) {
      not @is_reshaped(cell)
    }
  }

  (columns, rows) = (bits_between(0, right - corner.x), bits_between(0, bottom - corner.y))
  span = rows_of<square_side>(row => if (rows >> row) & 1 != 0 { columns } else { 0 })
  prove every y in 0..32 {
    every x in 0..32 {
      is_set(span, x, y) == (corner.x + x <= right and corner.y + y <= bottom)
    }
  }

  reshaped = intersection(unwrapped(@reshaped.square(@grid.frame(corner)), corner.x), span)
  prove every cell: Cell {
    if corner.x <= cell.x <= min(right, corner.x + 31)
        and corner.y <= cell.y <= min(bottom, corner.y + 31)
        and @is_reshaped(cell) {
      is_set(reshaped, cell.x - corner.x, cell.y - corner.y)
    }
  }

  not is_clear(reshaped)
}

spec fn Terrain.is_reshaped(self, cell: Cell) -> Bool {
  @grid.has(cell) and @reshaped.has_index(@grid.index_of(cell))
}

// Forgets which heights have changed, once the views allow for them.
pub fn Terrain.settle(edit self) {
  claim @now() == (old self).now() and @settled() == @now()

  while @reshaped_blocks.pop() is some(block) {
    invariant every index: Size {
      if @reshaped.has_index(index) { @reshaped_blocks.has(index / cells_per_block) }
    }

    @reshaped.set_block(block, empty_block)
    mark_around(edit @is_nearby, @grid, block, false)
  }

  (@lowest, @highest) = (255, 0)
  @settled_tiles = proof_only(@tiles)
}

// These three have an item for each cell, in rows.
pub fn Terrain.contents(self) -> List<u32> {
  claim every cell: Cell {
    if @grid.has(cell) {
      result.get(cell.y * @grid.width + cell.x) == @now().tile(cell).content
    }
  }

  @tiles.map(tile => tile.unpacked().content)
}

pub fn Terrain.heights(self) -> List<Heights> {
  claim every cell: Cell {
    Tile { ground, wall, .. } = @now().tile(cell)
    if @grid.has(cell) {
      result.get(cell.y * @grid.width + cell.x) == Heights { ground, wall }
    }
  }

  @tiles.map(tile => Heights { ground: tile.ground, wall: tile.wall })
}

pub fn Terrain.settled_heights(self) -> List<Heights> {
  List.filled_by(@tiles.size, at => {
    spot = @grid.spot(Cell { x: at % @grid.width, y: at / @grid.width })
    PackedTile { ground, wall, .. } = @tiles[at]
    if @reshaped.has(spot) { @earlier_heights[at] } else { Heights { ground, wall } }
  })
}

inline fn Terrain.position(self, cell: Cell) -> Int {
  require @grid.has(cell)

  cell.y * @grid.width + cell.x
}

// Returns the cells of a square that are higher than the eye. Bits for cells that are off the map
// mean nothing, so the caller has to mask them.
pub inline fn Terrain.blockers(self, corner: Cell, eye: u8) -> Square {
  claim every y in 0..32 {
    every x in 0..32 {
      if 0 <= corner.x + x < @grid.width and 0 <= corner.y + y < @grid.height {
        is_set(result, x, y) == @now().is_above(corner.x + x, corner.y + y, eye)
      }
    }
  }

  frame = @grid.frame(corner)
  var higher = empty_square, digits = u32(eye)

  for done, plane in @tops {
    invariant digits == u32(eye) >> done
    invariant every cell: Cell {
      if @grid.has(cell) and 0 <= cell.x - corner.x < 32 and 0 <= cell.y - corner.y < 32 {
        covers(corner, higher, cell) == is_higher_so_far(@now().tile(cell).top(), eye, done)
      }
    }

    tops = plane.square(frame)
    prove every cell: Cell {
      if @grid.has(cell) and 0 <= cell.x - corner.x < 32 and 0 <= cell.y - corner.y < 32 {
        covers(corner, tops, cell) == has_digit(@tops, @grid.index_of(cell), done)
      }
    }

    proof one_more_digit(eye, done)
    higher = compare_digit(higher, tops, digits)
    digits >>= 1
  }

  prove every cell: Cell {
    if @grid.has(cell) {
      (@now().tile(cell).top() > eye)
        == (digits == 0 and is_higher_so_far(@now().tile(cell).top(), eye, @tops.size))
    }
  } by {
    no_more_digits(@now().tile(cell).top(), eye, @tops.size)
  }

  if digits == 0 { unwrapped(higher, corner.x) } else { empty_square }
}

// Each digit decides, unless it's the same as the eye's, which is the lowest of `digits`. Then the
// lower ones do.
inline fn compare_digit(higher: Square, tops: Square, digits: u32) -> Square {
  claim every y in 0..32 {
    every x in 0..32 {
      is_set(result, x, y)
        == if is_set(tops, x, y) == has_bit(digits, 0) {
          is_set(higher, x, y)
        } else {
          is_set(tops, x, y)
        }
    }
  }

  zeros = (digits & 1) -% 1
  rows_of<square_side>(row => (tops[row] & zeros) | (higher[row] & (tops[row] | zeros)))
}
