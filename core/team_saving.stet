// Saving what a team knows, and giving it back to a team that only knows what it sees now.

part of team

pub fn Team.saved(self) -> SavedTeam {
  SavedTeam {
    explored: @memory.explored(),
    newly_seen: plane_of(@report.newly_seen, @grid),
    newly_hidden: plane_of(@report.newly_hidden, @grid),
    kept_tiles: @memory.kept_tiles(),
  }
}

fn plane_of(set: CellSet, grid: Grid) -> Plane {
  var plane = Plane.new(grid)
  set.each(cell => plane.add(grid.spot(cell)))
  plane
}

// The team has had one tick, in the world of the save's last tick. Fails if it couldn't have known
// all this there.
pub fn Team.restore(edit self, saved: SavedTeam, terrain: Terrain) fails Impossible {
  @report = Report {}
  for block in 0..@grid.block_count() { @restore_block(block, saved) }
  for kept in saved.kept_tiles { @restore_tile(kept, terrain) }
}

fn Team.restore_block(edit self, block: Size, saved: SavedTeam) fails Impossible {
  (visible, explored) = (@memory.visible_in(block), saved.explored.block(block))
  (seen, hidden) = (saved.newly_seen.block(block), saved.newly_hidden.block(block))
  check(is_part_of(visible, explored) and is_part_of(explored, @grid.cells_in(block)))
  check(is_part_of(seen, visible) and is_part_of(hidden, without(explored, visible)))

  @memory.explore(block, explored)
  if is_clear(union(seen, hidden)) { return }
  @report.newly_seen.add(@grid.corner_of(block), seen)
  @report.newly_hidden.add(@grid.corner_of(block), hidden)
}

fn is_part_of(cells: Block, whole: Block) -> Bool { is_clear(without(cells, whole)) }

fn Team.restore_tile(edit self, kept: KeptTile, terrain: Terrain) fails Impossible {
  KeptTile { x, y, ground, wall, content } = kept
  cell = Cell { x, y }
  check(@has_explored(cell))

  // A visible cell has to show the heights that the views were built on.
  real = terrain.tile(cell)
  check(not @sees(cell) or (real.ground, real.wall) == (ground, wall))
  @keep_tile(cell, Tile { ground, wall, content })
}
