// What a team saw at the last tick, and what it last saw in the cells where that's no longer so.
//
// Nothing is copied when a cell is hidden. A tile is only kept when it's about to be overwritten,
// so an explored cell with no tile here still has the one that the team saw.

import masks
import ./bit_list { each_bit }
import ./cells {
  Block, Cell, Grid, Spot, block_height, empty_block, has_index, index_of_its_cell, intersection,
  is_clear, is_set, union, without,
}
import ./terrain { PackedTile, Terrain, Tile }
import ./units { Sighting, UnitId }

// What a cell shows to a team.
pub type Appearance = unexplored | remembered(Tile) | visible(Tile)

// What the team knows of the cells of one block.
data Known {
  visible: Block = empty_block,

  // An explored cell is in one of these. It's outdated if its tile has been kept.
  current: Block = empty_block,
  outdated: Block = empty_block,

  // The hidden cells that had enemies on them.
  haunted: Block = empty_block,
}

// An enemy on a cell that was then hidden. Seeing the cell again only clears its `haunted` bit, so
// the next ghost there `is_first`, which says that all those before it have been forgotten.
data Ghost { id: UnitId, tag: u64, index: Size, team: u32, is_first: Bool }

pub type Memory {
  pub readonly grid: Grid,
  blocks: List<Known>,

  // By the indexes of their spots.
  tiles: Map<Size, PackedTile> = Map(),

  // The oldest come first. The forgotten ones are swept out when the list reaches `ghost_limit`.
  ghosts: List<Ghost> = [],
  ghost_limit: Size = 0,
}
  claim every index: Size {
    known = known_at(@blocks, index)
    if has_index(known.outdated, index) {
      @tiles.has(index) and not has_index(known.current, index)
    } else {
      has_index(known.current, index) or not has_index(known.visible, index)
    }
  }
  claim @blocks.size == @grid.block_count()
  claim every ghost in @ghosts { @grid.is_on_map(ghost.index) }

spec fn known_at(blocks: [Known], index: Size) -> Known { blocks.get(index / 512) else Known {} }

pub spec fn Memory.is_visible(self, index: Size) -> Bool {
  opaque

  has_index(known_at(@blocks, index).visible, index)
}

// Whether the team last saw the tile that's really there.
pub spec fn Memory.is_current(self, index: Size) -> Bool {
  opaque

  has_index(known_at(@blocks, index).current, index)
}

// The tile that the team last saw, if that has been overwritten since.
pub spec fn Memory.kept(self, index: Size) -> Tile? {
  opaque

  claim if result is none {
    @is_current(index) or not @is_visible(index)
  } else {
    not @is_current(index)
  }

  if has_index(known_at(@blocks, index).outdated, index) and @tiles.get(index) is some(tile) {
    tile.unpacked()
  } else {
    none
  }
}

// What a spot shows, given the tile that's really there.
pub spec fn Memory.shown(self, index: Size, real: Tile) -> Appearance {
  tile = (if @is_current(index) { some(real) } else { @kept(index) }) else return :unexplored
  if @is_visible(index) { :visible(tile) } else { :remembered(tile) }
}

pub spec fn Memory.agrees_at(self, other: Memory, index: Size) -> Bool {
  @is_visible(index) == other.is_visible(index)
    and @is_current(index) == other.is_current(index)
    and @kept(index) == other.kept(index)
}

pub spec fn Memory.has_same_cells(self, other: Memory) -> Bool {
  @grid == other.grid and every index: Size { @agrees_at(other, index) }
}

// Whether a visible spot shows the real tile, and a hidden one has the tile that it had.
pub spec fn Memory.is_refreshed_at(self, earlier: Memory, index: Size) -> Bool {
  if @is_visible(index) {
    @is_current(index)
  } else {
    @is_current(index) == earlier.is_current(index) and @kept(index) == earlier.kept(index)
  }
}

pub spec fn Memory.remembers(self, enemy: Sighting) -> Bool {
  opaque

  claim if result { @grid.has(enemy.cell) }

  @remembers_from(0, enemy)
}

spec fn Memory.remembers_from(self, start: Size, enemy: Sighting) -> Bool {
  any at in start..@ghosts.size {
    is_remembered(@blocks, @ghosts, at) and @ghosts[at].sighting(@grid) == enemy
  }
}

spec fn is_remembered(blocks: [Known], ghosts: [Ghost], at: Int) -> Bool {
  0 <= at < ghosts.size
    and is_haunted(blocks, ghosts[at].index)
    and not starts_anew(ghosts, at + 1, ghosts[at].index)
}

spec fn is_haunted(blocks: [Known], index: Size) -> Bool {
  has_index(known_at(blocks, index).haunted, index)
}

// Whether a spot has a first ghost, at `start` or later in the log.
spec fn starts_anew(ghosts: [Ghost], start: Int, index: Size) -> Bool {
  any at in max(start, 0)..ghosts.size { ghosts[at].index == index and ghosts[at].is_first }
}

spec fn Ghost.sighting(self, grid: Grid) -> Sighting {
  Sighting { id: @id, team: @team, cell: grid.cell_of(@index), tag: @tag }
}

pub fn Memory.new(grid: Grid) -> Memory {
  claim every index: Size {
    not result.is_visible(index) and not result.is_current(index) and result.kept(index) is none
  }

  claim result.grid == grid and every enemy: Sighting { not result.remembers(enemy) }

  Memory { grid, blocks: List.filled(grid.block_count(), Known {}) }
}

pub inline fn Memory.sees(self, spot: Spot) -> Bool {
  claim every index: Size {
    if index == spot.number() { result == @is_visible(index) }
  }

  spot.is_in(@blocks[spot.block].visible)
}

// Returns a bit for each of these spots that's visible.
pub inline fn Memory.visible_among(self, indexes: [Size; 64]) -> u64 {
  claim every k in 0..64 { has_bit(result, k) == @is_visible(indexes[k]) }

  masks.bitmask_x64(k => @sees(Spot.at(indexes[k])))
}

pub inline fn Memory.has_explored(self, spot: Spot) -> Bool {
  claim every index: Size {
    if index == spot.number() { result == (@is_current(index) or @kept(index) is not none) }
  }

  spot.is_in(@blocks[spot.block].current) or spot.is_in(@blocks[spot.block].outdated)
}

pub inline fn Memory.appearance(self, cell: Cell, terrain: Terrain) -> Appearance {
  claim result
    == if terrain.grid.has(cell) {
      @shown(terrain.grid.index_of(cell), terrain.now().tile(cell))
    } else {
      :unexplored
    }

  if not terrain.grid.has(cell) { return :unexplored }
  spot = terrain.grid.spot(cell)
  tile = if spot.is_in(@blocks[spot.block].current) {
    terrain.tile(cell)
  } else if spot.is_in(@blocks[spot.block].outdated) {
    @kept_tile(spot.index())
  } else {
    return :unexplored
  }

  if @sees(spot) { :visible(tile) } else { :remembered(tile) }
}

fn Memory.kept_tile(self, index: Size) -> Tile { @tiles[index].unpacked() }

// Keeps a tile that's about to be overwritten, if it's the one that the team last saw there.
pub inline fn Memory.keep_tile(edit self, spot: Spot, tile: Tile) {
  claim @has_kept(old self, spot.number(), tile)
  claim every enemy: Sighting { @remembers(enemy) == (old self).remembers(enemy) }

  edit known = @blocks[spot.block]
  if not spot.is_in(known.current) { return }
  spot.flip_in(edit known.current)
  spot.flip_in(edit known.outdated)
  @tiles[spot.index()] = tile.packed()
}

pub spec fn Memory.has_kept(self, earlier: Memory, spot: Int, tile: Tile) -> Bool {
  every index: Size {
    if index == spot and earlier.is_current(index) {
      not @is_current(index)
        and @kept(index) == tile
        and @is_visible(index) == earlier.is_visible(index)
    } else {
      @agrees_at(earlier, index)
    }
  }
}

// Remembers an enemy on a cell that has just been hidden.
pub inline fn Memory.keep_enemy(edit self, enemy: Sighting) {
  claim every other: Sighting {
    @remembers(other) == ((old self).remembers(other) or other == enemy)
  }

  claim @has_same_cells(old self)

  spot = @grid.spot(enemy.cell)
  if @ghosts.size >= @ghost_limit { @sweep_ghosts() }
  spec swept = self
  Sighting { id, team, tag, .. } = enemy
  is_first = not spot.is_in(@blocks[spot.block].haunted)
  @ghosts.push(Ghost { id, tag, index: spot.index(), team: u32(team), is_first })
  haunt(edit @blocks, spot)
  prove every at in 0..swept.ghosts.size {
    is_remembered(@blocks, @ghosts, at) == is_remembered(swept.blocks, swept.ghosts, at)
  }
}

inline fn haunt(edit blocks: [Known], spot: Spot) {
  claim every index: Size {
    is_haunted(blocks, index) == (is_haunted(old blocks, index) or index == spot.number())
  }

  claim only_ghosts_differ(blocks, old blocks)

  blocks[spot.block].haunted[spot.row] |= spot.bit()
}

inline fn unhaunt_if(edit blocks: [Known], spot: Spot, is_wanted: Bool) {
  claim every index: Size {
    is_haunted(blocks, index)
      == (is_haunted(old blocks, index) and not (is_wanted and index == spot.number()))
  }

  claim only_ghosts_differ(blocks, old blocks)

  blocks[spot.block].haunted[spot.row] &= ~(u32(is_wanted) << spot.column)
}

spec fn only_ghosts_differ(a: [Known], b: [Known]) -> Bool {
  a.size == b.size and every block in 0..a.size {
    a[block].visible == b[block].visible
      and a[block].current == b[block].current
      and a[block].outdated == b[block].outdated
  }
}

// Goes back from the newest ghost. A cell's bit is cleared at its first one, so that the earlier
// ones are dropped, and is set again at the end.
fn Memory.sweep_ghosts(edit self) {
  claim every enemy: Sighting { @remembers(enemy) == (old self).remembers(enemy) }
  claim @has_same_cells(old self)

  drop_forgotten(edit @ghosts, edit @blocks)
  for ghost in @ghosts { haunt(edit @blocks, Spot.at(ghost.index)) }

  prove every at in 0..@ghosts.size { is_remembered(@blocks, @ghosts, at) }
  @ghost_limit = @ghosts.size + @ghosts.size / 2 + 16
  @ghosts.reserve_exact(@ghost_limit - @ghosts.size)
}

inline fn drop_forgotten(edit ghosts: List<Ghost>, edit blocks: [Known]) {
  claim only_ghosts_differ(blocks, old blocks) and are_survivors(ghosts, old blocks, old ghosts, 0)

  var start = ghosts.size
  spec var kept = ghosts[start..]
  for at in reverse 0..ghosts.size {
    invariant at <= start <= ghosts.size and ghosts[start..] == kept
    invariant every earlier in 0..at { ghosts[earlier] == (old ghosts)[earlier] }
    invariant every index: Size {
      is_haunted(blocks, index)
        == (is_haunted(old blocks, index) and not starts_anew(old ghosts, at, index))
    }

    invariant are_survivors(kept, old blocks, old ghosts, at)

    ghost = ghosts[at]
    spot = Spot.at(ghost.index)
    is_kept = spot.is_in(blocks[spot.block].haunted)
    ghosts[start - 1] = ghost
    start -= Int(is_kept)
    spec kept = if is_kept { [ghost] + kept } else { kept }
    unhaunt_if(edit blocks, spot, ghost.is_first)
  }

  ghosts.remove_range(0, start)
}

// Whether `kept` has just the ghosts from `start` on that are remembered, and none undoes another.
spec fn are_survivors(kept: [Ghost], blocks: [Known], ghosts: [Ghost], start: Int) -> Bool {
  (every ghost in kept {
    any at in start..ghosts.size { is_remembered(blocks, ghosts, at) and ghosts[at] == ghost }
  })
    and (every at in start..ghosts.size {
      if is_remembered(blocks, ghosts, at) { kept.has(ghosts[at]) }
    })
    and every later in 0..kept.size {
      every at in 0..later {
        not (kept[later].is_first and kept[later].index == kept[at].index)
      }
    }
}

pub fn Memory.all_enemies(self) -> List<Sighting> {
  claim every enemy: Sighting { result.has(enemy) == @remembers(enemy) }

  var all = List<Sighting>(), finished = Set<Size>()
  for at, Ghost { id, tag, index, team, is_first } in reverse @ghosts {
    invariant every other: Size {
      finished.has(other) == (is_haunted(@blocks, other) and starts_anew(@ghosts, at, other))
    }

    invariant every enemy: Sighting { all.has(enemy) == @remembers_from(at, enemy) }

    spot = Spot.at(index)
    prove spot.is_in(known_at(@blocks, index).haunted) == is_haunted(@blocks, index)
    if not spot.is_in(@blocks[spot.block].haunted) or finished.has(index) { continue }
    if is_first { finished.add(index) }
    prove is_remembered(@blocks, @ghosts, at)
    all.push(Sighting { id, team, cell: @grid.cell_at(spot), tag })
  }

  all
}

// Records which cells of a block the team now sees, and forgets what it remembered of them. Returns
// those that it saw before.
pub inline fn Memory.see(edit self, block: Size, now: Block) -> Block {
  claim 512 * block < 1 << 56
  claim every index: Size {
    if index / 512 == block {
      has_index(result, index) == (old self).is_visible(index)
        and @is_visible(index) == has_index(now, index)
        and @is_refreshed_at(old self, index)
    } else {
      @agrees_at(old self, index)
    }
  }

  claim every enemy: Sighting {
    index = @grid.index_of(enemy.cell)
    @remembers(enemy)
      == ((old self).remembers(enemy) and not (index / 512 == block and @is_visible(index)))
  }

  edit known = @blocks[block]
  refreshed = intersection(known.outdated, now)
  known.current = union(known.current, now)
  known.haunted = without(known.haunted, now)
  before = replace(edit known.visible, now)
  if not is_clear(refreshed) {
    known.outdated = without(known.outdated, refreshed)
    forget_tiles(edit @tiles, block, refreshed)
  }

  prove every index: Size {
    has_index(known_at(@blocks, index).outdated, index)
      == (has_index(known_at(old @blocks, index).outdated, index)
        and not (index / 512 == block and has_index(now, index)))
  }

  prove every index: Size {
    is_haunted(@blocks, index)
      == (is_haunted(old @blocks, index) and not (index / 512 == block and has_index(now, index)))
  }

  prove every ghost in @ghosts { @grid.index_of(@grid.cell_of(ghost.index)) == ghost.index } by {
    index_of_its_cell(@grid, ghost.index)
  }

  before
}

fn forget_tiles(edit tiles: Map<Size, PackedTile>, block: Size, cells: Block) {
  claim keeps_other_tiles(tiles, old tiles, block, cells)

  for row in 0..block_height {
    each_bit(u64(cells[row]), column => {
      _ = tiles.swap_remove(Spot { block, row, column }.index())
    })
  }
}

spec fn keeps_other_tiles(
  after: Map<Size, PackedTile>,
  before: Map<Size, PackedTile>,
  block: Size,
  cells: Block,
) -> Bool {
  every index: Size {
    (index / 512 == block and has_index(cells, index)) or after.get(index) == before.get(index)
  }
}
