// What a team saw at the last tick, and what it last saw in the cells where that's no longer so.
//
// Nothing is copied when a cell is hidden. A tile is only kept when it's about to be overwritten,
// so an explored cell with no tile here still has the one that the team saw.

import masks
import ./bit_list { each_bit }
import ./cells {
  Block, Cell, Grid, Plane, Spot, block_height, cells_per_block, empty_block, has_index,
  index_of_its_cell, intersection, is_clear, is_set, union, without,
}
import ./save/snapshot { KeptTile }
import ./terrain { PackedTile, Terrain, Tile }
import ./units { Sighting, UnitId }

// What a cell shows to a team.
pub type Appearance = unexplored | remembered(Tile) | visible(Tile)

// What the team knows of the cells of one block.
data Known {
  visible: Block = empty_block,

  // An explored cell is in one of these. It's outdated if its tile has been kept.
  current: Block = empty_block,
  outdated: Block = empty_block,

  // The hidden cells that an enemy was lost on, since they were last visible.
  haunted: Block = empty_block,
}

// An enemy's last known position. Seeing the cell again only clears its `haunted` bit, so each time
// that a cell becomes haunted has a number, and a ghost from an earlier time has been forgotten.
data Ghost { tag: u64, index: Size, team: u32, haunting: Int }

pub type Memory {
  pub readonly grid: Grid,
  blocks: List<Known>,

  // By the indexes of their spots.
  tiles: Map<Size, PackedTile> = Map(),

  // The forgotten ghosts, and the numbers of cells that are no longer haunted, are swept out when
  // the two tables together reach `sweep_size`.
  ghosts: Map<UnitId, Ghost> = Map(),
  hauntings: Map<Size, Int> = Map(),
  next_haunting: Int = 0,
  sweep_size: Size = 0,
}
  claim every index: Size {
    known = known_at(@blocks, index)
    if has_index(known.outdated, index) {
      @tiles.has(index) and not has_index(known.current, index)
    } else {
      has_index(known.current, index) or not has_index(known.visible, index)
    }
  }
  claim @blocks.size == @grid.block_count()
  claim every _, ghost in @ghosts {
    @grid.is_on_map(ghost.index) and ghost.haunting < @next_haunting
  }
  claim every _, haunting in @hauntings { haunting < @next_haunting }

spec fn known_at(blocks: [Known], index: Size) -> Known {
  blocks.get(index / cells_per_block) else Known {}
}

pub spec fn Memory.is_visible(self, index: Size) -> Bool {
  opaque

  has_index(known_at(@blocks, index).visible, index)
}

// Whether the team last saw the tile that's really there.
pub spec fn Memory.is_current(self, index: Size) -> Bool {
  opaque

  has_index(known_at(@blocks, index).current, index)
}

// The tile that the team last saw, if that has been overwritten since.
pub spec fn Memory.kept(self, index: Size) -> Tile? {
  opaque

  claim if result is none {
    @is_current(index) or not @is_visible(index)
  } else {
    not @is_current(index)
  }

  if has_index(known_at(@blocks, index).outdated, index) and @tiles.get(index) is some(tile) {
    tile.unpacked()
  } else {
    none
  }
}

// What a spot shows, given the tile that's really there.
pub spec fn Memory.shown(self, index: Size, real: Tile) -> Appearance {
  tile = (if @is_current(index) { some(real) } else { @kept(index) }) else return :unexplored
  if @is_visible(index) { :visible(tile) } else { :remembered(tile) }
}

pub spec fn Memory.agrees_at(self, other: Memory, index: Size) -> Bool {
  @is_visible(index) == other.is_visible(index)
    and @is_current(index) == other.is_current(index)
    and @kept(index) == other.kept(index)
}

pub spec fn Memory.has_same_cells(self, other: Memory) -> Bool {
  @grid == other.grid and every index: Size { @agrees_at(other, index) }
}

// Whether a visible spot shows the real tile, and a hidden one has the tile that it had.
pub spec fn Memory.is_refreshed_at(self, earlier: Memory, index: Size) -> Bool {
  if @is_visible(index) {
    @is_current(index)
  } else {
    @is_current(index) == earlier.is_current(index) and @kept(index) == earlier.kept(index)
  }
}

// The last known position of a unit, if the team remembers it.
pub spec fn Memory.last_known(self, id: UnitId) -> Sighting? {
  opaque

  claim if result is some(enemy) { enemy.id == id and @grid.has(enemy.cell) }

  ghost = try @ghosts.get(id)
  if is_haunted(@blocks, ghost.index) and @hauntings.get(ghost.index) == ghost.haunting {
    Sighting { id, team: ghost.team, cell: @grid.cell_of(ghost.index), tag: ghost.tag }
  } else {
    none
  }
}

pub spec fn Memory.remembers(self, enemy: Sighting) -> Bool { @last_known(enemy.id) == enemy }

spec fn is_haunted(blocks: [Known], index: Size) -> Bool {
  has_index(known_at(blocks, index).haunted, index)
}

pub fn Memory.new(grid: Grid) -> Memory {
  claim every index: Size {
    not result.is_visible(index) and not result.is_current(index) and result.kept(index) is none
  }

  claim result.grid == grid and every enemy: Sighting { not result.remembers(enemy) }

  Memory { grid, blocks: List.filled(grid.block_count(), Known {}) }
}

pub inline fn Memory.sees(self, spot: Spot) -> Bool {
  claim every index: Size {
    if index == spot.number() { result == @is_visible(index) }
  }

  spot.is_in(@blocks[spot.block].visible)
}

// Returns a bit for each of these spots that's visible.
pub inline fn Memory.visible_among(self, indexes: [Size; 64]) -> u64 {
  claim every k in 0..64 { has_bit(result, k) == @is_visible(indexes[k]) }

  masks.bitmask_x64(k => @sees(Spot.at(indexes[k])))
}

pub inline fn Memory.has_explored(self, spot: Spot) -> Bool {
  claim every index: Size {
    if index == spot.number() { result == (@is_current(index) or @kept(index) is not none) }
  }

  spot.is_in(@blocks[spot.block].current) or spot.is_in(@blocks[spot.block].outdated)
}

pub inline fn Memory.appearance(self, cell: Cell, terrain: Terrain) -> Appearance {
  claim result
    == if terrain.grid.has(cell) {
      @shown(terrain.grid.index_of(cell), terrain.now().tile(cell))
    } else {
      :unexplored
    }

  if not terrain.grid.has(cell) { return :unexplored }
  spot = terrain.grid.spot(cell)
  tile = if spot.is_in(@blocks[spot.block].current) {
    terrain.tile(cell)
  } else if spot.is_in(@blocks[spot.block].outdated) {
    @kept_tile(spot.index())
  } else {
    return :unexplored
  }

  if @sees(spot) { :visible(tile) } else { :remembered(tile) }
}

fn Memory.kept_tile(self, index: Size) -> Tile { @tiles[index].unpacked() }

// Keeps a tile that's about to be overwritten, if it's the one that the team last saw there.
pub inline fn Memory.keep_tile(edit self, spot: Spot, tile: Tile) {
  claim @has_kept(old self, spot.number(), tile)
  claim every enemy: Sighting { @remembers(enemy) == (old self).remembers(enemy) }

  edit known = @blocks[spot.block]
  if not spot.is_in(known.current) { return }
  spot.flip_in(edit known.current)
  spot.flip_in(edit known.outdated)
  @tiles[spot.index()] = tile.packed()
}

pub spec fn Memory.has_kept(self, earlier: Memory, spot: Int, tile: Tile) -> Bool {
  every index: Size {
    if index == spot and earlier.is_current(index) {
      not @is_current(index)
        and @kept(index) == tile
        and @is_visible(index) == earlier.is_visible(index)
    } else {
      @agrees_at(earlier, index)
    }
  }
}

// Remembers an enemy on a cell that has just been hidden, and nowhere else.
pub inline fn Memory.keep_enemy(edit self, enemy: Sighting) {
  claim every id: UnitId {
    @last_known(id) == if id == enemy.id { some(enemy) } else { (old self).last_known(id) }
  }

  claim @has_same_cells(old self)

  if @ghosts.size + @hauntings.size >= @sweep_size { @sweep_ghosts() }
  Sighting { id, team, cell, tag } = enemy
  spot = @grid.spot(cell)
  index = spot.index()
  if not spot.is_in(@blocks[spot.block].haunted) {
    spot.flip_in(edit @blocks[spot.block].haunted)
    @hauntings[index] = @next_haunting
    @next_haunting += 1
  }

  @ghosts[id] = Ghost { tag, index, team: u32(team), haunting: @hauntings[index] }
}

pub inline fn Memory.forget_enemy(edit self, id: UnitId) {
  claim every other: UnitId {
    @last_known(other) == if other == id { none } else { (old self).last_known(other) }
  }

  claim @has_same_cells(old self)

  _ = @ghosts.swap_remove(id)
}

fn Memory.sweep_ghosts(edit self) {
  claim every id: UnitId { @last_known(id) == (old self).last_known(id) }
  claim @has_same_cells(old self)

  @hauntings.retain((index, _) => has_haunted_bit(@blocks, index))
  @ghosts.retain((_, ghost) => @hauntings.get(ghost.index) == ghost.haunting)
  size = @ghosts.size + @hauntings.size
  @sweep_size = size + size / 2 + 16
}

inline fn has_haunted_bit(blocks: [Known], index: Size) -> Bool {
  claim result == is_haunted(blocks, index)

  spot = Spot.at(index)
  spot.is_in(blocks[spot.block].haunted)
}

// They're in the order of their ids. That of `ghosts` depends on the ghosts that have been
// forgotten and not yet swept out, which a save doesn't have.
pub fn Memory.all_enemies(self) -> List<Sighting> {
  claim every enemy: Sighting { result.count_of(enemy) == Int(@remembers(enemy)) }

  var all = List<Sighting>()
  for id, Ghost { tag, index, team, haunting } in @ghosts {
    invariant every enemy: Sighting {
      all.count_of(enemy) == Int(@remembers(enemy) and not _rest.has(enemy.id))
    }

    if has_haunted_bit(@blocks, index) and @hauntings.get(index) == haunting {
      all.push(Sighting { id, team, cell: @grid.cell_at(Spot.at(index)), tag })
    }
  }

  // Two passes by an Int are quicker than one by the whole id.
  all.sort_by_int(enemy => enemy.id.slot)
  all.sort_by_int(enemy => enemy.id.generation)
  all
}

// Records which cells of a block the team now sees, and forgets what it remembered of them. Returns
// those that it saw before.
pub inline fn Memory.see(edit self, block: Size, now: Block) -> Block {
  claim cells_per_block * block < Size.largest()
  claim every index: Size {
    if index / cells_per_block == block {
      has_index(result, index) == (old self).is_visible(index)
        and @is_visible(index) == has_index(now, index)
        and @is_refreshed_at(old self, index)
    } else {
      @agrees_at(old self, index)
    }
  }

  claim every enemy: Sighting {
    index = @grid.index_of(enemy.cell)
    @remembers(enemy)
      == ((old self).remembers(enemy)
        and not (index / cells_per_block == block and @is_visible(index)))
  }

  edit known = @blocks[block]
  refreshed = intersection(known.outdated, now)
  known.current = union(known.current, now)
  known.haunted = without(known.haunted, now)
  before = replace(edit known.visible, now)
  if not is_clear(refreshed) {
    known.outdated = without(known.outdated, refreshed)
    forget_tiles(edit @tiles, block, refreshed)
  }

  prove every index: Size {
    has_index(known_at(@blocks, index).outdated, index)
      == (has_index(known_at(old @blocks, index).outdated, index)
        and not (index / cells_per_block == block and has_index(now, index)))
  }

  prove every index: Size {
    is_haunted(@blocks, index)
      == (is_haunted(old @blocks, index)
        and not (index / cells_per_block == block and has_index(now, index)))
  }

  prove every _, ghost in @ghosts { @grid.index_of(@grid.cell_of(ghost.index)) == ghost.index } by {
    index_of_its_cell(@grid, ghost.index)
  }

  before
}

fn forget_tiles(edit tiles: Map<Size, PackedTile>, block: Size, cells: Block) {
  claim keeps_other_tiles(tiles, old tiles, block, cells)

  for row in 0..block_height {
    each_bit(u64(cells[row]), column => {
      _ = tiles.swap_remove(Spot { block, row, column }.index())
    })
  }
}

spec fn keeps_other_tiles(
  after: Map<Size, PackedTile>,
  before: Map<Size, PackedTile>,
  block: Size,
  cells: Block,
) -> Bool {
  every index: Size {
    (index / cells_per_block == block and has_index(cells, index))
      or after.get(index) == before.get(index)
  }
}

// Has those of these cells that were unexplored show their real tiles.
pub fn Memory.explore(edit self, block: Size, cells: Block) {
  claim every index: Size {
    @has_explored_if(old self, index, index / cells_per_block == block and has_index(cells, index))
  }

  claim every id: UnitId { @last_known(id) == (old self).last_known(id) }

  edit known = @blocks[block]
  known.current = union(known.current, without(cells, known.outdated))
}

// Whether a spot is as it was, except that it shows its real tile if it was unexplored and is
// given.
spec fn Memory.has_explored_if(self, earlier: Memory, index: Size, is_given: Bool) -> Bool {
  @is_visible(index) == earlier.is_visible(index)
    and @kept(index) == earlier.kept(index)
    and @is_current(index) == (earlier.is_current(index) or (is_given and @kept(index) is none))
}

// Whether the map's cells in the blocks before `end` have been explored, and that's all.
pub spec fn Memory.has_explored_until(self, earlier: Memory, end: Int) -> Bool {
  @grid == earlier.grid
    and (every id: UnitId { @last_known(id) == earlier.last_known(id) })
    and every index: Size {
      @has_explored_if(earlier, index, index / cells_per_block < end and @grid.is_on_map(index))
    }
}

// The rest is for saving and loading.
pub fn Memory.explored(self) -> Plane {
  var plane = Plane.new(@grid)
  for block, known in @blocks { plane.set_block(block, union(known.current, known.outdated)) }
  plane
}

// They're in the order of their spots, since that of `tiles` depends on its history.
pub fn Memory.kept_tiles(self) -> List<KeptTile> {
  var indexes = @tiles.keys()
  indexes.sort()
  indexes.map(index => {
    Cell { x, y } = @grid.cell_at(Spot.at(index))
    Tile { ground, wall, content } = @kept_tile(index)
    KeptTile { x, y, ground, wall, content }
  })
}

pub fn Memory.visible_in(self, block: Size) -> Block { @blocks[block].visible }
