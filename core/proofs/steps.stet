// What holds of a team between calls, and why each change and each tick keeps it so.

part of team

// `land` is as it was at the last tick, and so is each unit whose slot isn't stale.
pub spec fn Team.is_in_step(self, number: Int, units: Units, land: Land) -> Bool {
  opaque

  claim if result { units.grid == @grid and land.grid == @grid }

  units.grid == @grid
    and land.grid == @grid
    and @is_sound()
    and are_members(@members, units, number)
    and are_seated(@members, units, @views)
    and are_fresh_unless_stale(@members, units, @views, land)
    and @is_listed_unless_stale(units)
    and @knows_its_own(units)
}

// The part of that which doesn't depend on the units.
spec fn Team.is_sound(self) -> Bool {
  @has_touched_all_changes()
    and @remembers_only_hidden()
    and @remembers_none_in_view()
    and @is_indexed()
    and @has_bits_of_listed()
}

// Whether it would be in step even if no slot were stale.
spec fn Team.is_up_to_date(self, number: Int, units: Units, land: Land) -> Bool {
  units.grid == @grid
    and land.grid == @grid
    and @is_sound()
    and are_members(@members, units, number)
    and are_seated(@members, units, @views)
    and @knows_its_own(units)
    and (every seat: Size { not @views.was_left(seat) })
    and (every slot: Size {
      if @members.has(slot) { has_view(units, @views.scenes, land, slot) }
    })
    and every slot: Size { @listed(slot) == @enemy_at(units, slot) }
}

pub spec fn Team.has_ticked(self, earlier: Team, number: Int, units: Units, land: Land) -> Bool {
  @is_up_to_date(number, units, land)
    and not @awaits_map
    and (every cell: Cell {
      @views.counts.watchers(cell) == units.watcher_count(number, land, cell)
    })
    and @sees_what_is_watched()
    and @has_reported_cells(earlier)
    and @has_refreshed_tiles(earlier, land)
    and @lists_enemies(number, units)
    and @has_reported_comings_and_goings(earlier)
    and @has_kept_last_positions(earlier, number, units)
    and @knows_each_enemy_once()
}

spec fn Team.sees_what_is_watched(self) -> Bool {
  every cell: Cell { @is_visible(cell) == (@views.counts.watchers(cell) > 0) }
}

pub spec fn Team.is_blank(self) -> Bool {
  not @awaits_map
    and @members.words.is_empty()
    and @recruits.words.is_empty()
    and @slots_in_view.words.is_empty()
    and @in_view.is_empty()
    and @views.scenes.is_empty()
    and @report.newly_seen.is_empty()
    and @report.newly_hidden.is_empty()
    and @report.spotted.is_empty()
    and @report.lost.is_empty()
    and (every enemy: Sighting { not @memory.remembers(enemy) })
    and every index: Size {
      @views.counts.count(index) == 0
        and not @memory.is_current(index)
        and @memory.kept(index) is none
        and not @memory.is_visible(index)
    }
}

pub proof fn settled_is_in_step(
  earlier: Team,
  team: Team,
  number: Int,
  was: Units,
  now: Units,
  land: Land,
) {
  require team.has_ticked(earlier, number, was, land),
    now.grid == was.grid,
    now.has_same_entries(was)

  claim team.is_in_step(number, now, land)
  claim team.has_ticked(earlier, number, now, land)

  prove team.is_up_to_date(number, now, land)
  prove every cell: Cell {
    now.watcher_count(number, land, cell) == was.watcher_count(number, land, cell)
  } by {
    same_units_same_watchers(now, was, number, land, cell)
  }
}

spec fn have_same_counts(a: Views, b: Views) -> Bool {
  every index: Size { a.counts.count(index) == b.counts.count(index) }
}

spec fn Team.has_same_lists(self, other: Team) -> Bool {
  @grid == other.grid
    and @in_view == other.in_view
    and @indexes_in_view == other.indexes_in_view
    and every slot: Size { @slots_in_view.has(slot) == other.slots_in_view.has(slot) }
}

spec fn Team.has_same_members(self, other: Team) -> Bool {
  every slot: Size { @members.has(slot) == other.members.has(slot) }
}

proof fn same_members(before: Team, after: Team, number: Int, units: Units, land: Land) {
  require before.is_in_step(number, units, land), after.has_same_members(before)

  claim are_members(after.members, units, number), are_seated(after.members, units, before.views)
  claim are_fresh_unless_stale(after.members, units, before.views, land)
  claim before.is_sound() and before.is_listed_unless_stale(units) and before.knows_its_own(units)
}

proof fn cells_are_right(start: Team, rebuilt: Team, settled: Team, end: Team, land: Land) {
  require identical(rebuilt.memory, start.memory), settled.is_settled_until(rebuilt, 1 << 56)
  require end.memory.has_same_cells(settled.memory), identical(end.views, settled.views)
  require identical(end.report.newly_seen, settled.report.newly_seen)
  require identical(end.report.newly_hidden, settled.report.newly_hidden), not start.awaits_map

  claim end.has_touched_all_changes() and end.sees_what_is_watched()
  claim end.has_reported_cells(start)
  claim end.has_refreshed_tiles(start, land)
}

proof fn listed_is_in_view(team: Team) {
  require team.is_indexed()

  claim every enemy: Sighting {
    team.in_view.has(enemy) == (team.listed(enemy.id.slot) == enemy)
  }

  claim every id: UnitId {
    has_unit(team.in_view, id) == (team.listed(id.slot) is some(enemy) and enemy.id == id)
  }

  claim every enemy: Sighting { team.in_view.count_of(enemy) == Int(team.in_view.has(enemy)) }
}

proof fn enemies_are_right(start: Team, settled: Team, end: Team, number: Int, units: Units) {
  require start.is_indexed(), start.remembers_none_in_view(), settled.has_same_lists(start)
  require every enemy: Sighting {
    if settled.memory.remembers(enemy) { start.memory.remembers(enemy) }
  }

  require identical(end.memory, settled.memory), end.members == settled.members
  require are_members(end.members, units, number)
  require end.has_spotted_until(settled, units, 1 << 56), end.has_reported_enemies(settled, [], [])

  claim every slot: Size { end.listed(slot) == end.enemy_at(units, slot) }
  claim end.lists_enemies(number, units)
  claim end.has_reported_comings_and_goings(start)
  claim end.has_reported_enemies(start, [], [])
  claim end.has_lost_each_once()

  listed_is_in_view(start)
  listed_is_in_view(end)
}

proof fn memories_are_right(start: Team, spotted: Team, end: Team, number: Int, units: Units) {
  require start.is_indexed(), start.remembers_none_in_view(), start.knows_its_own(units)
  require spotted.has_same_members(start), spotted.recruits == start.recruits
  require are_members(spotted.members, units, number), spotted.has_reported_enemies(start, [], [])
  require every slot: Size { spotted.listed(slot) == spotted.enemy_at(units, slot) }
  require every enemy: Sighting {
    spotted.memory.remembers(enemy)
      == (start.memory.remembers(enemy) and not spotted.is_visible(enemy.cell))
  }

  require end.has_remembered_enemies(spotted, units, 1 << 56), end.has_same_lists(spotted)
  require end.members == spotted.members, every slot: Size { not end.recruits.has(slot) }

  claim every cell: Cell { end.is_visible(cell) == spotted.is_visible(cell) }
  claim end.has_kept_last_positions(start, number, units)
  claim end.remembers_only_hidden() and end.remembers_none_in_view() and end.knows_its_own(units)
  claim end.knows_each_enemy_once()

  listed_is_in_view(start)
  listed_is_in_view(end)
  prove every enemy: Sighting {
    spotted.report.lost.has(enemy)
      == is_only_in(start.listed(enemy.id.slot), end.listed(enemy.id.slot), enemy)
  }

  prove every enemy: Sighting {
    spotted.report.spotted.has(enemy)
      == is_only_in(end.listed(enemy.id.slot), start.listed(enemy.id.slot), enemy)
  }

  prove every id: UnitId {
    has_unit(spotted.report.spotted, id)
      == (has_unit(end.in_view, id) and not has_unit(start.in_view, id))
  }
}

// Whether nothing differs but the members and their seats.
pub spec fn Team.knows_the_same(self, other: Team) -> Bool {
  @has_same_lists(other)
    and identical(@memory, other.memory)
    and identical(@report, other.report)
    and identical(@views.counts, other.views.counts)
}

pub spec fn Team.has_enlisted(self, earlier: Team, slot: Size, seat: Seat) -> Bool {
  (now, was) = (@views, earlier.views)
  @knows_the_same(earlier)
    and not was.is_taken(seat)
    and was.scenes.is_prefix_of(now.scenes)
    and (every other: Size {
      @members.has(other) == (earlier.members.has(other) or other == slot)
        and @recruits.has(other) == (earlier.recruits.has(other) or other == slot)
    })
    and (every other: Size {
      now.is_taken(other) == (was.is_taken(other) or other == seat)
    })
    and every other: Size { now.was_left(other) == was.was_left(other) }
}

pub spec fn Team.has_discharged(self, earlier: Team, slot: Size, seat: Seat) -> Bool {
  (now, was) = (@views, earlier.views)
  @knows_the_same(earlier)
    and now.scenes == was.scenes
    and (every other: Size {
      @members.has(other) == (earlier.members.has(other) and other != slot)
        and @recruits.has(other) == (earlier.recruits.has(other) and other != slot)
    })
    and (every other: Size {
      now.is_taken(other) == (was.is_taken(other) and other != seat)
    })
    and every other: Size {
      now.was_left(other) == (was.was_left(other) or other == seat)
    }
}

// The seat that a slot's unit has in a team, if it's a member.
spec fn seat_in(units: Units, number: Int, slot: Size) -> Seat? {
  if units.entry(slot) is some(entry) and entry.unit.team == number { entry.seat } else { none }
}

// Whether a team has done what the change of one slot asks of it.
pub spec fn Team.has_followed(
  self,
  earlier: Team,
  number: Int,
  was: Units,
  now: Units,
  slot: Size,
) -> Bool {
  match (seat_in(was, number, slot), seat_in(now, number, slot)) {
    (none, some(seat)) => @has_enlisted(earlier, slot, seat)
    (some(seat), none) => @has_discharged(earlier, slot, seat)
    (none, none) => identical(self, earlier)
    (some(seat), some(next)) =>
      seat == next and was.entry(slot)?.id == now.entry(slot)?.id and identical(self, earlier)
  }
}

pub proof fn one_unit_changes(
  before: Team,
  after: Team,
  number: Int,
  was: Units,
  now: Units,
  land: Land,
  slot: Size,
) {
  require before.is_in_step(number, was, land), now.differs_at(was, slot)
  require after.has_followed(before, number, was, now, slot)

  claim after.is_in_step(number, now, land) and after.knows_the_same(before)

  prove after.knows_the_same(before)
  prove are_members(after.members, now, number)
  prove have_own_seats(after.members, now)
  prove are_seated(after.members, now, after.views)
  prove are_fresh_unless_stale(after.members, now, after.views, land)
  prove after.is_listed_unless_stale(now)
  prove after.knows_its_own(now)
}

pub spec fn Team.has_kept_tile(self, earlier: Team, cell: Cell, tile: Tile) -> Bool {
  opaque

  (now, was) = (@views, earlier.views)
  @has_same_lists(earlier)
    and @members == earlier.members
    and @recruits == earlier.recruits
    and identical(@report, earlier.report)
    and now.scenes == was.scenes
    and have_same_counts(now, was)
    and (every seat: Size {
      now.is_taken(seat) == was.is_taken(seat) and now.was_left(seat) == was.was_left(seat)
    })
    and (every enemy: Sighting { @memory.remembers(enemy) == earlier.memory.remembers(enemy) })
    and (@has_touched_all_changes() or not earlier.has_touched_all_changes())
    and @memory.has_kept(earlier.memory, @grid.index_of(cell), tile)
}

pub proof fn one_tile_changes(
  before: Team,
  after: Team,
  number: Int,
  units: Units,
  was: Terrain,
  now: Terrain,
  cell: Cell,
) {
  require before.is_in_step(number, units, was.settled()), before.grid.has(cell)
  require after.has_kept_tile(before, cell, was.now().tile(cell))
  require every other: Cell {
    other == cell or now.now().tile(other) == was.now().tile(other)
  }

  claim after.is_in_step(number, units, was.settled())
  claim after.is_told_the_same(now.now(), before, was.now())

  unfold before.is_in_step(number, units, was.settled())
  unfold after.has_kept_tile(before, cell, was.now().tile(cell))
  prove every other: Cell { after.is_visible(other) == before.is_visible(other) }
}

// An enemy that has joined the team is in sight too, since a unit sees its own cell.
pub proof fn learns_by_sight(earlier: Team, team: Team, number: Int, units: Units, land: Land) {
  require team.has_ticked(earlier, number, units, land)

  claim team.has_only_learned_by_sight(earlier, units)

  prove every id: UnitId {
    if units.get(id) is some(unit) and unit.team == number { team.is_visible(unit.cell) }
  } by {
    if units.get(id) is some(own) {
      rule_of_sight.open_ground_is_seen(scene_of(own, land), 0, 0)
      prove units.is_watcher(id.slot, number, land, own.cell)
    }
  }

  prove every id: UnitId {
    if has_unit(team.in_view, id) { units.get(id) is some(unit) and team.is_visible(unit.cell) }
  }
}
