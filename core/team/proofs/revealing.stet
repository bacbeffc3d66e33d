// Why the visible cells match the counts once each touched block has been looked at.

part of team

// Whether a spot is visible just if it has a watcher, and then shows its real tile.
pub spec fn Team.matches_count_at(self, index: Size) -> Bool {
  if @views.counts.count(index) > 0 {
    @memory.is_visible(index) and @memory.is_current(index)
  } else {
    not @memory.is_visible(index)
  }
}

spec fn Team.has_touched_all_changes(self) -> Bool {
  every index: Size {
    @matches_count_at(index) or @views.counts.is_touched(index / cells_per_block)
  }
}

// Whether the blocks before `end` have been updated and reported, and no others have changed.
spec fn Team.has_updated_until(self, earlier: Team, end: Int) -> Bool {
  @grid == earlier.grid
    and @has_reported_cells(earlier)
    and (every enemy: Sighting {
      @memory.remembers(enemy) == (earlier.memory.remembers(enemy) and not @is_visible(enemy.cell))
    })
    and every index: Size {
      if index / cells_per_block < end {
        @matches_count_at(index) and @memory.is_refreshed_at(earlier.memory, index)
      } else {
        @memory.agrees_at(earlier.memory, index)
      }
    }
}

spec fn Team.has_touches_from(self, earlier: Team, start: Int) -> Bool {
  (now, was) = (@views.counts, earlier.views.counts)
  (every index: Size { now.count(index) == was.count(index) }) and every block: Size {
    block < start or now.is_touched(block) == was.is_touched(block)
  }
}

spec fn Team.has_updated_block(self, earlier: Team, block: Size) -> Bool {
  @grid == earlier.grid
    and identical(@views, earlier.views)
    and (every cell: Cell {
      (was, now) = (earlier.is_visible(cell), @is_visible(cell))
      @report.newly_seen.times(cell) == earlier.report.newly_seen.times(cell) + Int(now and not was)
        and @report.newly_hidden.times(cell)
          == earlier.report.newly_hidden.times(cell) + Int(was and not now)
    })
    and (every enemy: Sighting {
      index = @grid.index_of(enemy.cell)
      @memory.remembers(enemy)
        == (earlier.memory.remembers(enemy)
          and not (index / cells_per_block == block and @memory.is_visible(index)))
    })
    and every index: Size {
      if index / cells_per_block == block {
        @matches_count_at(index) and @memory.is_refreshed_at(earlier.memory, index)
      } else {
        @memory.agrees_at(earlier.memory, index)
      }
    }
}

proof fn one_more_block(start: Team, before: Team, after: Team, block: Size) {
  require before.has_updated_until(start, block), after.has_updated_block(before, block)
  require start.remembers_only_hidden()

  claim after.has_updated_until(start, block + 1)
}
