part of fog

spec fn are_in_step(all: [Team], army: Units, terrain: Terrain) -> Bool {
  every number, team in all { team.is_in_step(number, army, terrain.settled()) }
}

spec fn have_ticked_until(
  after: [Team],
  before: [Team],
  army: Units,
  terrain: Terrain,
  end: Int,
) -> Bool {
  after.size == before.size and every number, team in after {
    if number < end {
      team.has_ticked(before[number], number, army, terrain.now())
    } else {
      identical(team, before[number])
    }
  }
}

proof fn teams_follow(
  before: [Team],
  after: [Team],
  was: Units,
  now: Units,
  terrain: Terrain,
  slot: Size,
) {
  require are_in_step(before, was, terrain), now.differs_at(was, slot), after.size == before.size
  require every number, team in after { team.has_followed(before[number], number, was, now, slot) }

  claim every number, team in after {
    team.is_in_step(number, now, terrain.settled())
      and team.is_told_the_same(terrain.now(), before[number], terrain.now())
  } by {
    teams.one_unit_changes(before[number], team, number, was, now, terrain.settled(), slot)
  }
}

proof fn watcher_is_counted(fog: Fog, team: Int, cell: Cell) {
  claim fog.has_watcher(team, cell) == (fog.units.watcher_count(team, fog.terrain.now(), cell) > 0)

  prove fog.has_watcher(team, cell) == any slot in 0..fog.units.slot_count() {
    fog.units.is_watcher(slot, team, fog.terrain.now(), cell)
  }
}

proof fn same_units_same_counts(a: Fog, b: Fog) {
  require every id: UnitId { a.unit(id) == b.unit(id) }

  claim every team: Int {
    every cell: Cell {
      a.units.watcher_count(team, a.terrain.now(), cell)
        == b.units.watcher_count(team, a.terrain.now(), cell)
    }
  } by {
    units.same_units_same_watchers(a.units, b.units, team, a.terrain.now(), cell)
  }
}

// Whether the cells before (x, y), in rows, have the tiles of a saved world.
spec fn Fog.has_tiles_until(self, world: World, contents: [u32], x: Int, y: Int) -> Bool {
  every cell: Cell {
    if @has_cell(cell) and (cell.y < y or (cell.y == y and cell.x < x)) {
      world.tile(contents, cell.y * @width() + cell.x) == @real_tile(cell)
    }
  }
}

// Whether the slots before `end` have their saved units, and the others haven't changed.
spec fn Fog.has_units_until(self, earlier: Fog, slots: [SavedSlot], end: Int) -> Bool {
  every id: UnitId {
    @unit(id) == if slot_of(id) < end { unit_in(slots, id) } else { earlier.unit(id) }
  }
}

// Whether the teams before `end` await a given map just if they did when saved, and no others do.
spec fn Fog.awaits_maps_until(self, saved: [Bool], end: Int) -> Bool {
  every team: Int {
    @awaits_map(team) == (team < end and saved.get(team) == true)
  }
}
