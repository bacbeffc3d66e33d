// Saving what a team knows, and giving it back to a team that only knows what it sees now.

part of team

pub fn Team.saved(self, slot_count: Size) -> SavedTeam {
  SavedTeam {
    explored: @memory.explored(),
    newly_seen: plane_of(@report.newly_seen, @grid),
    newly_hidden: plane_of(@report.newly_hidden, @grid),
    kept_tiles: @memory.kept_tiles(),
    places_in_view: @places_in_view(slot_count),
    spotted: @report.spotted,
    lost: @report.lost,
    remembered: @memory.all_enemies(),
  }
}

fn Team.places_in_view(self, slot_count: Size) -> List<u32> {
  var places = List.filled(slot_count, u32(0))
  for index, enemy in @in_view { places[enemy.id.slot] = u32(index + 1) }
  places
}

fn plane_of(set: CellSet, grid: Grid) -> Plane {
  var plane = Plane.new(grid)
  set.each(cell => plane.add(grid.spot(cell)))
  plane
}

// The team has had one tick, in the world of the save's last tick. Fails if it couldn't have known
// all this there.
pub fn Team.restore(
  edit self,
  saved: SavedTeam,
  number: Int,
  team_count: Int,
  units: Units,
  terrain: Terrain,
) fails Impossible {
  proved require @is_in_step(number, units, terrain.settled())
  claim if succeeds {
    @is_in_step(number, units, terrain.settled()) and @knows_each_enemy_once()
  }

  for enemy in saved.lost + saved.remembered {
    check(0 <= enemy.team < team_count and enemy.team != number and units.is_given(enemy.id))
  }

  @report = Report { spotted: saved.spotted, lost: saved.lost }
  for block in 0..@grid.block_count() { @restore_block(block, saved) }
  for kept in saved.kept_tiles { @restore_tile(kept, terrain) }
  @restore_order(saved.places_in_view)
  for enemy in saved.remembered {
    invariant @has_only_gained_knowledge(old self, number, units)

    @restore_enemy(enemy, number, units)
  }

  proof knowledge_keeps_step(old self, self, number, units, terrain.settled())
  @check_spotted(saved)
  @check_lost(saved, number, units)
}

fn Team.restore_block(edit self, block: Size, saved: SavedTeam) fails Impossible {
  claim @differs_only_in_history(old self) and @remembers_same_enemies(old self)

  (visible, explored) = (@memory.visible_in(block), saved.explored.block(block))
  (seen, hidden) = (saved.newly_seen.block(block), saved.newly_hidden.block(block))
  check(is_part_of(visible, explored) and is_part_of(explored, @grid.cells_in(block)))
  check(is_part_of(seen, visible) and is_part_of(hidden, without(explored, visible)))

  @memory.explore(block, explored)
  if is_clear(union(seen, hidden)) { return }
  @report.newly_seen.add(@grid.corner_of(block), seen)
  @report.newly_hidden.add(@grid.corner_of(block), hidden)
}

fn is_part_of(cells: Block, whole: Block) -> Bool { is_clear(without(cells, whole)) }

fn Team.restore_tile(edit self, kept: KeptTile, terrain: Terrain) fails Impossible {
  claim @differs_only_in_history(old self) and @remembers_same_enemies(old self)

  KeptTile { x, y, ground, wall, content } = kept
  cell = Cell { x, y }
  check(@has_explored(cell))

  // A visible cell has to show the heights that the views were built on.
  real = terrain.tile(cell)
  check(not @sees(cell) or (real.ground, real.wall) == (ground, wall))
  @keep_tile(cell, Tile { ground, wall, content })
}

// The enemies in view were found in the order of their slots, and not as they came and went.
fn Team.restore_order(edit self, places: [u32]) fails Impossible {
  proved require @is_indexed()
  claim @is_indexed() and every slot: Size { @listed(slot) == (old self).listed(slot) }

  for slot, place in places {
    if place == 0 { continue }
    check(@in_view_at(slot) is not none and place <= @in_view.size)
    @swap_in_view(@indexes_in_view[slot], place - 1)
  }

  check(@places_in_view(places.size) == places)
}

fn Team.swap_in_view(edit self, a: u32, b: u32) {
  proved require @is_indexed()
  claim @is_indexed() and every slot: Size { @listed(slot) == (old self).listed(slot) }

  @in_view.swap(a, b)
  @indexes_in_view[@in_view[a].id.slot] = a
  @indexes_in_view[@in_view[b].id.slot] = b
}

fn Team.in_view_at(self, slot: Size) -> Sighting? {
  claim result == @listed(slot)

  found = try @in_view.get(try @indexes_in_view.get(slot))
  if found.id.slot == slot { found } else { none }
}

fn Team.restore_enemy(edit self, enemy: Sighting, number: Int, units: Units) fails Impossible {
  claim @differs_only_in_history(old self)
  claim every other: Sighting {
    if @memory.remembers(other) {
      (old self).memory.remembers(other) or @may_remember(other, number, units)
    }
  }

  check(@has_explored(enemy.cell) and @should_remember(enemy, number, units))
  @memory.keep_enemy(enemy)
}

// Whether an enemy's cell is hidden, and it's neither in view nor one of the team's own.
fn Team.should_remember(self, enemy: Sighting, number: Int, units: Units) -> Bool {
  is_own = units.get(enemy.id)?.team == number
  not @sees(enemy.cell) and not @has_in_view(enemy.id) and not is_own
}

fn Team.has_in_view(self, id: UnitId) -> Bool { @in_view_at(id.slot)?.id == id }

fn Team.check_spotted(self, saved: SavedTeam) fails Impossible {
  check(Set.of(saved.spotted).size == saved.spotted.size)
  for enemy in saved.spotted { check(@in_view_at(enemy.id.slot) == enemy) }
}

// A lost enemy was on a visible cell before the last tick. It's the only kind that can be
// remembered on one.
fn Team.check_lost(self, saved: SavedTeam, number: Int, units: Units) fails Impossible {
  lost = Map.of(saved.lost, enemy => (enemy.id, enemy))
  remembered = Map.of(@memory.all_enemies(), enemy => (enemy.id, enemy))
  check(lost.size == saved.lost.size)
  for enemy in saved.lost {
    check(@saw_before(enemy.cell, saved) and not @has_in_view(enemy.id))
    check(
      remembered.get(enemy.id)
        == if @should_remember(enemy, number, units) { some(enemy) } else { none }
    )
  }

  for id, enemy in remembered { check(lost.has(id) or not @saw_before(enemy.cell, saved)) }
}

// Whether a cell was visible before the last tick.
fn Team.saw_before(self, cell: Cell, saved: SavedTeam) -> Bool {
  if not @grid.has(cell) { return false }
  spot = @grid.spot(cell)
  saved.newly_hidden.has(spot) or (@sees(cell) and not saved.newly_seen.has(spot))
}
