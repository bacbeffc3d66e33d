// What a team last saw in the cells where that's no longer so.
//
// Nothing is copied when a cell is hidden. A tile is only kept when it's about to be overwritten,
// so an explored cell with no tile here still has the one that the team saw.

import ./cells { Block, Cell, Grid, Patch, Plane, intersection, is_clear, without }
import ./terrain { Tile }
import ./units { Sighting }

pub type Memory {
  grid: Grid,
  tiles: Map<Cell, Tile> = Map(),
  enemies: Map<Cell, List<Sighting>> = Map(),

  // The cells that are in either Map, so that all the others need no lookup.
  marked: Plane,
}

pub fn Memory.new(grid: Grid) -> Memory { Memory { grid, marked: Plane.new(grid) } }

// Keeps a tile that's about to be overwritten. If the cell has one already, the team never saw this
// one, and the earlier one stays.
pub fn Memory.keep_tile(edit self, cell: Cell, tile: Tile) {
  if not @tiles.has(cell) { @tiles[cell] = tile }
  @marked.add(@grid.spot(cell))
}

pub fn Memory.keep_enemy(edit self, enemy: Sighting) {
  @enemies.get_or_insert(enemy.cell, []).push(enemy)
  @marked.add(@grid.spot(enemy.cell))
}

pub fn Memory.tile(self, cell: Cell) -> Tile? {
  if @marked.has(@grid.spot(cell)) { try @tiles.get(cell) } else { none }
}

pub fn Memory.all_enemies(self) -> List<Sighting> {
  var all = List<Sighting>()
  for _, enemies in @enemies { all.extend(enemies) }
  all
}

// Forgets the cells of a block that the team can see for itself.
pub inline fn Memory.forget(edit self, block: Size, visible: Block) {
  outdated = intersection(@marked.block(block), visible)
  if is_clear(outdated) { return }
  @marked.set_block(block, without(@marked.block(block), visible))
  Patch { corner: @grid.corner_of(block), bits: outdated }.each(cell => {
    _ = @tiles.swap_remove(cell)
    _ = @enemies.swap_remove(cell)
  })
}
