// What a team saw at the last tick, and what it last saw in the cells where that's no longer so.
//
// Nothing is copied when a cell is hidden. A tile is only kept when it's about to be overwritten,
// so an explored cell with no tile here still has the one that the team saw.

import ./bit_list { each_bit }
import ./cells {
  Block, Cell, Grid, Spot, block_height, empty_block, intersection, is_clear, union, without,
}
import ./terrain { PackedTile, Terrain, Tile }
import ./units { Sighting, UnitId }

// What a cell shows to a team.
pub type Appearance = unexplored | remembered(Tile) | visible(Tile)

// What the team knows of the cells of one block.
data Known {
  visible: Block = empty_block,

  // An explored cell is in one of these. It's outdated if its tile has been kept.
  current: Block = empty_block,
  outdated: Block = empty_block,

  // The hidden cells that had enemies on them.
  haunted: Block = empty_block,
}

// An enemy on a cell that was then hidden. Seeing the cell again only clears its `haunted` bit, so
// the next ghost there `is_first`, which says that all those before it have been forgotten.
data Ghost { id: UnitId, tag: u64, index: Size, team: u32, is_first: Bool }

pub type Memory {
  grid: Grid,
  blocks: List<Known>,

  // By the indexes of their spots.
  tiles: Map<Size, PackedTile> = Map(),

  // The oldest come first. The forgotten ones are swept out when the list reaches `ghost_limit`.
  ghosts: List<Ghost> = [],
  ghost_limit: Size = 0,
}

pub fn Memory.new(grid: Grid) -> Memory {
  Memory { grid, blocks: List.filled(grid.block_count(), Known {}) }
}

pub inline fn Memory.sees(self, spot: Spot) -> Bool { spot.is_in(@blocks[spot.block].visible) }

pub inline fn Memory.has_explored(self, spot: Spot) -> Bool {
  spot.is_in(@blocks[spot.block].current) or spot.is_in(@blocks[spot.block].outdated)
}

pub inline fn Memory.appearance(self, cell: Cell, terrain: Terrain) -> Appearance {
  if not terrain.grid.has(cell) { return :unexplored }
  spot = terrain.grid.spot(cell)
  tile = if spot.is_in(@blocks[spot.block].current) {
    terrain.tile(cell)
  } else if spot.is_in(@blocks[spot.block].outdated) {
    @kept_tile(spot.index())
  } else {
    return :unexplored
  }

  if @sees(spot) { :visible(tile) } else { :remembered(tile) }
}

fn Memory.kept_tile(self, index: Size) -> Tile { @tiles[index].unpacked() }

// Keeps a tile that's about to be overwritten, if it's the one that the team last saw there.
pub inline fn Memory.keep_tile(edit self, spot: Spot, tile: Tile) {
  edit known = @blocks[spot.block]
  if not spot.is_in(known.current) { return }
  spot.flip_in(edit known.current)
  spot.flip_in(edit known.outdated)
  @tiles[spot.index()] = tile.packed()
}

// Remembers an enemy on a cell that has just been hidden.
pub inline fn Memory.keep_enemy(edit self, enemy: Sighting, spot: Spot) {
  if @ghosts.size >= @ghost_limit { @sweep_ghosts() }
  edit haunted = @blocks[spot.block].haunted
  Sighting { id, team, tag, .. } = enemy
  @ghosts.push(Ghost {
    id,
    tag,
    index: spot.index(),
    team: u32(team),
    is_first: not spot.is_in(haunted),
  })

  haunted[spot.row] |= spot.bit()
}

// Goes back from the newest ghost. A cell's bit is cleared at its first one, so that the earlier
// ones are dropped, and is set again at the end.
fn Memory.sweep_ghosts(edit self) {
  var start = @ghosts.size
  for at in reverse 0..@ghosts.size {
    ghost = @ghosts[at]
    spot = Spot.at(ghost.index)
    edit haunted = @blocks[spot.block].haunted
    @ghosts[start - 1] = ghost
    start -= Int(spot.is_in(haunted))
    haunted[spot.row] &= ~(spot.bit() * u32(ghost.is_first))
  }

  @ghosts.remove_range(0, start)
  for ghost in @ghosts {
    spot = Spot.at(ghost.index)
    @blocks[spot.block].haunted[spot.row] |= spot.bit()
  }

  @ghost_limit = @ghosts.size + @ghosts.size / 2 + 16
  @ghosts.reserve_exact(@ghost_limit - @ghosts.size)
}

pub fn Memory.all_enemies(self) -> List<Sighting> {
  var all = List<Sighting>(), finished = Set<Size>()
  for Ghost { id, tag, index, team, is_first } in reverse @ghosts {
    spot = Spot.at(index)
    if not spot.is_in(@blocks[spot.block].haunted) or finished.has(index) { continue }
    if is_first { finished.add(index) }
    all.push(Sighting { id, team, cell: @grid.cell_at(spot), tag })
  }

  all
}

// Records which cells of a block the team now sees, and forgets what it remembered of them. Returns
// those that it saw before.
pub inline fn Memory.see(edit self, block: Size, now: Block) -> Block {
  edit known = @blocks[block]
  refreshed = intersection(known.outdated, now)
  known.current = union(known.current, now)
  known.haunted = without(known.haunted, now)
  before = replace(edit known.visible, now)
  if not is_clear(refreshed) { @forget_tiles(block, refreshed) }
  before
}

fn Memory.forget_tiles(edit self, block: Size, cells: Block) {
  @blocks[block].outdated = without(@blocks[block].outdated, cells)
  for row in 0..block_height {
    each_bit(u64(cells[row]), column => _ = @tiles.swap_remove(Spot { block, row, column }.index()))
  }
}
