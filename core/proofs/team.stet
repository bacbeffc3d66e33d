part of team

// Whether a spot is visible just if it has a watcher, and then shows its real tile.
pub spec fn Team.is_settled_at(self, index: Size) -> Bool {
  if @views.counts.count(index) > 0 {
    @memory.is_visible(index) and @memory.is_current(index)
  } else {
    not @memory.is_visible(index)
  }
}

spec fn Team.has_touched_all_changes(self) -> Bool {
  every index: Size {
    @is_settled_at(index) or @views.counts.is_touched(index / 512)
  }
}

pub spec fn Team.remembers_only_hidden(self) -> Bool {
  every enemy: Sighting {
    if @memory.remembers(enemy) { not @is_visible(enemy.cell) }
  }
}

// Whether the blocks before `end` have been settled and reported, and no others have changed.
spec fn Team.is_settled_until(self, earlier: Team, end: Int) -> Bool {
  @grid == earlier.grid
    and @has_reported_cells(earlier)
    and (every enemy: Sighting {
      @memory.remembers(enemy) == (earlier.memory.remembers(enemy) and not @is_visible(enemy.cell))
    })
    and every index: Size {
      if index / 512 < end {
        @is_settled_at(index) and @memory.is_refreshed_at(earlier.memory, index)
      } else {
        @memory.agrees_at(earlier.memory, index)
      }
    }
}

spec fn Team.has_touches_from(self, earlier: Team, start: Int) -> Bool {
  (now, was) = (@views.counts, earlier.views.counts)
  (every index: Size { now.count(index) == was.count(index) }) and every block: Size {
    block < start or now.is_touched(block) == was.is_touched(block)
  }
}

spec fn Team.has_settled_block(self, earlier: Team, block: Size) -> Bool {
  @grid == earlier.grid
    and identical(@views, earlier.views)
    and (every cell: Cell {
      (was, now) = (earlier.is_visible(cell), @is_visible(cell))
      @report.newly_seen.times(cell) == earlier.report.newly_seen.times(cell) + Int(now and not was)
        and @report.newly_hidden.times(cell)
          == earlier.report.newly_hidden.times(cell) + Int(was and not now)
    })
    and (every enemy: Sighting {
      index = @grid.index_of(enemy.cell)
      @memory.remembers(enemy)
        == (earlier.memory.remembers(enemy)
          and not (index / 512 == block and @memory.is_visible(index)))
    })
    and every index: Size {
      if index / 512 == block {
        @is_settled_at(index) and @memory.is_refreshed_at(earlier.memory, index)
      } else {
        @memory.agrees_at(earlier.memory, index)
      }
    }
}

proof fn one_more_block(start: Team, before: Team, after: Team, block: Size) {
  require before.is_settled_until(start, block), after.has_settled_block(before, block)
  require start.remembers_only_hidden()

  claim after.is_settled_until(start, block + 1)
}

spec fn sits_in(members: BitList, units: Units, slot: Int, seat: Int) -> Bool {
  members.has(slot) and units.entry(slot) is some(entry) and entry.seat == seat
}

spec fn have_own_seats(members: BitList, units: Units) -> Bool {
  every slot: Size {
    every other: Size {
      if members.has(slot)
          and units.entry(slot) is some(entry)
          and sits_in(members, units, other, entry.seat) {
        other == slot
      }
    }
  }
}

// Whether each member has a seat of its own, and no other seat is taken.
spec fn are_seated(members: BitList, units: Units, views: Views) -> Bool {
  have_own_seats(members, units)
    and (every slot: Size {
      if members.has(slot) {
        units.entry(slot) is some(entry) and views.is_taken(entry.seat)
      }
    })
    and every seat: Size {
      if views.is_taken(seat) {
        any slot: Size { sits_in(members, units, slot, seat) }
      }
    }
}

// Whether a scene shows just what a unit sees on some land.
spec fn is_view_of(scene: Scene?, unit: Unit, land: Land) -> Bool {
  opaque

  every cell: Cell { shows(scene, cell) == scene_of(unit, land).shows(cell) }
}

spec fn has_view(units: Units, scenes: [Scene?], land: Land, slot: Int) -> Bool {
  units.entry(slot) is some(entry)
    and entry.seat < scenes.size
    and is_view_of(scenes[entry.seat], entry.unit, land)
}

spec fn are_fresh_unless_stale(members: BitList, units: Units, views: Views, land: Land) -> Bool {
  every slot: Size {
    if members.has(slot) and not units.stale.has(slot) {
      has_view(units, views.scenes, land, slot)
        and units.entry(slot) is some(entry)
        and not views.was_left(entry.seat)
    }
  }
}

// Whether the members before the slot `end` have their views of the land as it is now.
spec fn are_rebuilt_until(
  members: BitList,
  units: Units,
  scenes: [Scene?],
  terrain: Terrain,
  end: Int,
) -> Bool {
  every slot: Size {
    if members.has(slot) {
      if slot < end {
        has_view(units, scenes, terrain.now(), slot)
      } else {
        units.stale.has(slot) or has_view(units, scenes, terrain.settled(), slot)
      }
    }
  }
}

spec fn sees_the_same(unit: Unit, terrain: Terrain) -> Bool {
  every scene: Scene? {
    is_view_of(scene, unit, terrain.now()) == is_view_of(scene, unit, terrain.settled())
  }
}

spec fn is_undisturbed(units: Units, terrain: Terrain, slot: Int) -> Bool {
  not units.stale.has(slot)
    and if units.entry(slot) is some(entry) { sees_the_same(entry.unit, terrain) } else { true }
}

proof fn same_heights_same_view(unit: Unit, terrain: Terrain) {
  require terrain.looks_the_same(unit.cell, unit.range, unit.eye_height)

  claim sees_the_same(unit, terrain)

  rule_of_sight.same_blockers_same_view(
    scene_of(unit, terrain.now()),
    scene_of(unit, terrain.settled()),
  )
}

proof fn one_more_view(
  members: BitList,
  units: Units,
  views: Views,
  before: [Scene?],
  after: [Scene?],
  terrain: Terrain,
  slot: Size,
) {
  require are_seated(members, units, views),
    members.has(slot),
    are_rebuilt_until(members, units, before, terrain, slot)
  require units.entry(slot) is some(entry)
    and entry.seat < before.size
    and after == before.with_item_at(entry.seat, some(scene_of(entry.unit, terrain.now())))

  claim are_rebuilt_until(members, units, after, terrain, slot + 1)
}

// Counting by seats is counting by units, since they're paired one to one.
proof fn count_by_units(
  members: BitList,
  units: Units,
  team: Int,
  scenes: [Scene?],
  land: Land,
  cell: Cell,
  end: Size,
) {
  require have_own_seats(members, units), are_members(members, units, team)
  require every slot in 0..end {
    if members.has(slot) { has_view(units, scenes, land, slot) }
  }

  require every seat in 0..scenes.size {
    scenes[seat] is none or any slot in 0..end { sits_in(members, units, slot, seat) }
  }

  decreases end

  claim times_shown(scenes, cell)
    == range_list(0, end).count(slot => units.is_watcher(slot, team, land, cell))

  if end > 0 {
    if members.has(end - 1) and units.entry(end - 1) is some(entry) {
      count_by_units(
        members,
        units,
        team,
        scenes.with_item_at(entry.seat, none),
        land,
        cell,
        end - 1,
      )
    } else {
      count_by_units(members, units, team, scenes, land, cell, end - 1)
    }
  }
}

spec fn are_members(members: BitList, units: Units, team: Int) -> Bool {
  every slot: Size {
    members.has(slot) == (units.entry(slot) is some(entry) and entry.unit.team == team)
  }
}

proof fn counts_are_exact(
  members: BitList,
  units: Units,
  team: Int,
  views: Views,
  terrain: Terrain,
) {
  require are_members(members, units, team), are_seated(members, units, views)
  require are_rebuilt_until(members, units, views.scenes, terrain, 1 << 56)
  require every seat: Size { not views.was_left(seat) }

  claim every cell: Cell {
    views.counts.watchers(cell) == units.watcher_count(team, terrain.now(), cell)
  } by {
    count_by_units(members, units, team, views.scenes, terrain.now(), cell, units.slot_count())
  }
}
