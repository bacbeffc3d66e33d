// The words in which fog.stet claims its rules of a team. None of this is built.

part of team

pub spec fn Team.is_visible(self, cell: Cell) -> Bool {
  @grid.has(cell) and @memory.is_visible(@grid.index_of(cell))
}

// What a cell shows, given the land as it really is.
pub spec fn Team.shown(self, land: Land, cell: Cell) -> Appearance {
  if @grid.has(cell) { @memory.shown(@grid.index_of(cell), land.tile(cell)) } else { :unexplored }
}

// Whether a visible cell shows its real tile, and a hidden one shows what it did before. The
// exception is an unexplored one, which a given map that was waiting has filled in.
pub spec fn Team.has_refreshed_tiles(self, earlier: Team, land: Land) -> Bool {
  every cell: Cell {
    @shown(land, cell)
      == if @is_visible(cell) {
        :visible(land.tile(cell))
      } else {
        once_hidden(earlier.shown_with_given_map(land, cell))
      }
  }
}

spec fn Team.shown_with_given_map(self, land: Land, cell: Cell) -> Appearance {
  if @awaits_map and @grid.has(cell) and @shown(land, cell) is :unexplored {
    :remembered(land.tile(cell))
  } else {
    @shown(land, cell)
  }
}

spec fn once_hidden(appearance: Appearance) -> Appearance {
  if appearance is :visible(tile) { :remembered(tile) } else { appearance }
}

pub spec fn Team.knows(self, enemy: Sighting) -> Bool {
  @in_view.has(enemy) or @memory.remembers(enemy)
}

// Whether the team remembers just the enemies that it knew of on the cells that are now hidden,
// except those that it now sees anywhere, or has as its own.
pub spec fn Team.has_kept_last_positions(self, earlier: Team, number: Int, units: Units) -> Bool {
  every enemy: Sighting {
    is_own = units.get(enemy.id) is some(unit) and unit.team == number
    @memory.remembers(enemy)
      == (earlier.knows(enemy)
        and not @is_visible(enemy.cell)
        and not has_unit(@in_view, enemy.id)
        and not is_own)
  }
}

// Whether no unit is both in view and remembered, or is known in two places.
pub spec fn Team.knows_each_enemy_once(self) -> Bool {
  every enemy: Sighting {
    not (@in_view.has(enemy) and @memory.remembers(enemy)) and every other: Sighting {
      if @knows(enemy) and @knows(other) and other.id == enemy.id { other == enemy }
    }
  }
}

// Whether each new memory was in view, and each that has ended has its cell or its unit in sight.
pub spec fn Team.has_only_learned_by_sight(self, earlier: Team, units: Units) -> Bool {
  every enemy: Sighting {
    if earlier.memory.remembers(enemy) {
      @memory.remembers(enemy)
        or @is_visible(enemy.cell)
        or (units.get(enemy.id) is some(unit) and @is_visible(unit.cell))
    } else {
      not @memory.remembers(enemy) or earlier.in_view.has(enemy)
    }
  }
}

// Whether the list has just the other teams' units that are on visible cells, once each.
pub spec fn Team.lists_enemies(self, number: Int, units: Units) -> Bool {
  every enemy: Sighting {
    is_real = units.entry(enemy.id.slot) is some(entry) and entry.sighting() == enemy
    @in_view.count_of(enemy) == Int(is_real and enemy.team != number and @is_visible(enemy.cell))
  }
}

// Whether the report lists just the cells that have been seen or hidden since, once each.
pub spec fn Team.has_reported_cells(self, earlier: Team) -> Bool {
  every cell: Cell {
    (was, now) = (earlier.is_visible(cell), @is_visible(cell))
    @report.newly_seen.times(cell) == Int(now and not was)
      and @report.newly_hidden.times(cell) == Int(was and not now)
  }
}

// Whether the report lists just the enemies that have come into view or left it, once each.
pub spec fn Team.has_reported_comings_and_goings(self, earlier: Team) -> Bool {
  every enemy: Sighting {
    @report.spotted.count_of(enemy)
        == Int(@in_view.has(enemy) and not has_unit(earlier.in_view, enemy.id))
      and @report.lost.count_of(enemy)
        == Int(earlier.in_view.has(enemy) and not has_unit(@in_view, enemy.id))
  }
}

// Whether every question has the same answer for this team on its land as for the other on its own.
pub spec fn Team.is_told_the_same(self, land: Land, other: Team, other_land: Land) -> Bool {
  identical(@report, other.report)
    and @in_view == other.in_view
    and (every enemy: Sighting { @memory.remembers(enemy) == other.memory.remembers(enemy) })
    and every cell: Cell {
      @shown(land, cell) == other.shown(other_land, cell)
        and @is_visible(cell) == other.is_visible(cell)
        and @views.counts.watchers(cell) == other.views.counts.watchers(cell)
    }
}

// Whether two teams have the same watchers, visible cells, reports and enemies, in any order.
pub spec fn Team.has_same_sight(self, other: Team) -> Bool {
  (every cell: Cell {
    @is_visible(cell) == other.is_visible(cell)
      and @views.counts.watchers(cell) == other.views.counts.watchers(cell)
      and @report.newly_seen.times(cell) == other.report.newly_seen.times(cell)
      and @report.newly_hidden.times(cell) == other.report.newly_hidden.times(cell)
  })
    and every enemy: Sighting {
      @in_view.count_of(enemy) == other.in_view.count_of(enemy)
        and @memory.remembers(enemy) == other.memory.remembers(enemy)
        and @report.spotted.count_of(enemy) == other.report.spotted.count_of(enemy)
        and @report.lost.count_of(enemy) == other.report.lost.count_of(enemy)
    }
}

spec fn has_unit(enemies: [Sighting], id: UnitId) -> Bool {
  any enemy in enemies { enemy.id == id }
}
