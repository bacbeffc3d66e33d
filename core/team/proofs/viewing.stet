// Why each of a team's units has a view of its own, so that counting views is counting watchers.

part of team

spec fn sits_in(members: BitList, units: Units, slot: Int, seat: Int) -> Bool {
  members.has(slot) and units.entry(slot) is some(entry) and entry.seat == seat
}

spec fn have_own_seats(members: BitList, units: Units) -> Bool {
  every slot: Size {
    every other: Size {
      if members.has(slot)
          and units.entry(slot) is some(entry)
          and sits_in(members, units, other, entry.seat) {
        other == slot
      }
    }
  }
}

// Whether each member has a seat of its own, and no other seat is taken.
spec fn are_seated(members: BitList, units: Units, views: Views) -> Bool {
  have_own_seats(members, units)
    and (every slot: Size {
      if members.has(slot) {
        units.entry(slot) is some(entry) and views.is_taken(entry.seat)
      }
    })
    and every seat: Size {
      if views.is_taken(seat) {
        any slot: Size { sits_in(members, units, slot, seat) }
      }
    }
}

// Whether a scene shows just what a unit sees on some land.
spec fn is_view_of(scene: Scene?, unit: Unit, land: Land) -> Bool {
  opaque

  every cell: Cell { shows(scene, cell) == scene_of(unit, land).shows(cell) }
}

spec fn has_view(units: Units, scenes: [Scene?], land: Land, slot: Int) -> Bool {
  units.entry(slot) is some(entry)
    and entry.seat < scenes.size
    and is_view_of(scenes[entry.seat], entry.unit, land)
}

spec fn are_fresh_unless_stale(members: BitList, units: Units, views: Views, land: Land) -> Bool {
  every slot: Size {
    if members.has(slot) and not units.stale.has(slot) {
      has_view(units, views.scenes, land, slot)
        and units.entry(slot) is some(entry)
        and not views.was_left(entry.seat)
    }
  }
}

// Whether the members before the slot `end` have their views of the land as it is now.
spec fn are_rebuilt_until(
  members: BitList,
  units: Units,
  scenes: [Scene?],
  terrain: Terrain,
  end: Int,
) -> Bool {
  every slot: Size {
    if members.has(slot) {
      if slot < end {
        has_view(units, scenes, terrain.now(), slot)
      } else {
        units.stale.has(slot) or has_view(units, scenes, terrain.settled(), slot)
      }
    }
  }
}

// Whether a unit sees the same cells on the land as it is now as on that of the last tick.
spec fn has_unchanged_view(unit: Unit, terrain: Terrain) -> Bool {
  every scene: Scene? {
    is_view_of(scene, unit, terrain.now()) == is_view_of(scene, unit, terrain.settled())
  }
}

spec fn is_undisturbed(units: Units, terrain: Terrain, slot: Int) -> Bool {
  not units.stale.has(slot)
    and if units.entry(slot) is some(entry) {
      has_unchanged_view(entry.unit, terrain)
    } else {
      true
    }
}

proof fn same_heights_same_view(unit: Unit, terrain: Terrain) {
  require terrain.looks_the_same(unit.cell, unit.range, unit.eye_height)

  claim has_unchanged_view(unit, terrain)

  rule_of_sight.same_blockers_same_view(
    scene_of(unit, terrain.now()),
    scene_of(unit, terrain.settled()),
  )
}

proof fn one_more_view(
  members: BitList,
  units: Units,
  views: Views,
  before: [Scene?],
  after: [Scene?],
  terrain: Terrain,
  slot: Size,
) {
  require are_seated(members, units, views),
    members.has(slot),
    are_rebuilt_until(members, units, before, terrain, slot)
  require units.entry(slot) is some(entry)
    and entry.seat < before.size
    and after == before.with_item_at(entry.seat, some(scene_of(entry.unit, terrain.now())))

  claim are_rebuilt_until(members, units, after, terrain, slot + 1)
}

// Counting by seats is counting by units, since they're paired one to one.
proof fn count_by_units(
  members: BitList,
  units: Units,
  team: Int,
  scenes: [Scene?],
  land: Land,
  cell: Cell,
  end: Size,
) {
  require have_own_seats(members, units), are_members(members, units, team)
  require every slot in 0..end {
    if members.has(slot) { has_view(units, scenes, land, slot) }
  }

  require every seat in 0..scenes.size {
    scenes[seat] is none or any slot in 0..end { sits_in(members, units, slot, seat) }
  }

  decreases end

  claim times_shown(scenes, cell)
    == range_list(0, end).count(slot => units.is_watcher(slot, team, land, cell))

  if end > 0 {
    if members.has(end - 1) and units.entry(end - 1) is some(entry) {
      count_by_units(
        members,
        units,
        team,
        scenes.with_item_at(entry.seat, none),
        land,
        cell,
        end - 1,
      )
    } else {
      count_by_units(members, units, team, scenes, land, cell, end - 1)
    }
  }
}

spec fn are_members(members: BitList, units: Units, team: Int) -> Bool {
  every slot: Size {
    members.has(slot) == (units.entry(slot) is some(entry) and entry.unit.team == team)
  }
}

proof fn counts_are_exact(
  members: BitList,
  units: Units,
  team: Int,
  views: Views,
  terrain: Terrain,
) {
  require are_members(members, units, team), are_seated(members, units, views)
  require are_rebuilt_until(members, units, views.scenes, terrain, past_the_end)
  require every seat: Size { not views.was_left(seat) }

  claim every cell: Cell {
    views.counts.watchers(cell) == units.watcher_count(team, terrain.now(), cell)
  } by {
    count_by_units(members, units, team, views.scenes, terrain.now(), cell, units.slot_count())
  }
}
