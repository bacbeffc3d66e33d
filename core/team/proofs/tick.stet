// What holds of a team after a tick, and why the tick's steps add up to that.

part of team

pub spec fn Team.has_ticked(self, earlier: Team, number: Int, units: Units, land: Land) -> Bool {
  @is_up_to_date(number, units, land)
    and not @awaits_map
    and (every cell: Cell {
      @views.counts.watchers(cell) == units.watcher_count(number, land, cell)
    })
    and @sees_what_is_watched()
    and @has_reported_cells(earlier)
    and @has_refreshed_tiles(earlier, land)
    and @lists_enemies(number, units)
    and @has_reported_comings_and_goings(earlier)
    and @has_kept_last_positions(earlier, number, units)
    and @knows_each_enemy_once()
}

// Whether it would be in step even if no slot were stale.
spec fn Team.is_up_to_date(self, number: Int, units: Units, land: Land) -> Bool {
  units.grid == @grid
    and land.grid == @grid
    and @is_sound()
    and are_members(@members, units, number)
    and are_seated(@members, units, @views)
    and @knows_its_own(units)
    and (every seat: Size { not @views.was_left(seat) })
    and (every slot: Size {
      if @members.has(slot) { has_view(units, @views.scenes, land, slot) }
    })
    and every slot: Size { @listed(slot) == @enemy_at(units, slot) }
}

spec fn Team.sees_what_is_watched(self) -> Bool {
  every cell: Cell { @is_visible(cell) == (@views.counts.watchers(cell) > 0) }
}

proof fn same_members(before: Team, after: Team, number: Int, units: Units, land: Land) {
  require before.is_in_step(number, units, land), after.has_same_members(before)

  claim are_members(after.members, units, number), are_seated(after.members, units, before.views)
  claim are_fresh_unless_stale(after.members, units, before.views, land)
  claim before.is_sound() and before.is_listed_unless_stale(units) and before.knows_its_own(units)
}

proof fn cells_are_right(start: Team, rebuilt: Team, updated: Team, end: Team, land: Land) {
  require identical(rebuilt.memory, start.memory), updated.has_updated_until(rebuilt, past_the_end)
  require end.memory.has_same_cells(updated.memory), identical(end.views, updated.views)
  require identical(end.report.newly_seen, updated.report.newly_seen)
  require identical(end.report.newly_hidden, updated.report.newly_hidden), not start.awaits_map

  claim end.has_touched_all_changes() and end.sees_what_is_watched()
  claim end.has_reported_cells(start)
  claim end.has_refreshed_tiles(start, land)
}

proof fn enemies_are_right(start: Team, updated: Team, end: Team, number: Int, units: Units) {
  require start.is_indexed(), start.remembers_none_in_view(), updated.has_same_lists(start)
  require every enemy: Sighting {
    if updated.memory.remembers(enemy) { start.memory.remembers(enemy) }
  }

  require identical(end.memory, updated.memory), end.members == updated.members
  require are_members(end.members, units, number)
  require end.has_spotted_until(updated, units, past_the_end),
    end.has_reported_enemies(updated, [], [])

  claim every slot: Size { end.listed(slot) == end.enemy_at(units, slot) }
  claim end.lists_enemies(number, units)
  claim end.has_reported_comings_and_goings(start)
  claim end.has_reported_enemies(start, [], [])
  claim end.has_lost_each_once()

  listed_is_in_view(start)
  listed_is_in_view(end)
}

proof fn memories_are_right(start: Team, spotted: Team, end: Team, number: Int, units: Units) {
  require start.is_indexed(), start.remembers_none_in_view(), start.knows_its_own(units)
  require spotted.has_same_members(start), spotted.recruits == start.recruits
  require are_members(spotted.members, units, number), spotted.has_reported_enemies(start, [], [])
  require every slot: Size { spotted.listed(slot) == spotted.enemy_at(units, slot) }
  require every enemy: Sighting {
    spotted.memory.remembers(enemy)
      == (start.memory.remembers(enemy) and not spotted.is_visible(enemy.cell))
  }

  require end.has_remembered_enemies(spotted, units, past_the_end), end.has_same_lists(spotted)
  require end.members == spotted.members, every slot: Size { not end.recruits.has(slot) }

  claim every cell: Cell { end.is_visible(cell) == spotted.is_visible(cell) }
  claim end.has_kept_last_positions(start, number, units)
  claim end.remembers_only_hidden() and end.remembers_none_in_view() and end.knows_its_own(units)
  claim end.knows_each_enemy_once()

  listed_is_in_view(start)
  listed_is_in_view(end)
  prove every enemy: Sighting {
    spotted.report.lost.has(enemy)
      == is_only_in(start.listed(enemy.id.slot), end.listed(enemy.id.slot), enemy)
  }

  prove every enemy: Sighting {
    spotted.report.spotted.has(enemy)
      == is_only_in(end.listed(enemy.id.slot), start.listed(enemy.id.slot), enemy)
  }

  prove every id: UnitId {
    has_unit(spotted.report.spotted, id)
      == (has_unit(end.in_view, id) and not has_unit(start.in_view, id))
  }
}

pub proof fn settled_is_in_step(
  earlier: Team,
  team: Team,
  number: Int,
  was: Units,
  now: Units,
  land: Land,
) {
  require team.has_ticked(earlier, number, was, land),
    now.grid == was.grid,
    now.has_same_entries(was)

  claim team.is_in_step(number, now, land)
  claim team.has_ticked(earlier, number, now, land)

  prove team.is_up_to_date(number, now, land)
  prove every cell: Cell {
    now.watcher_count(number, land, cell) == was.watcher_count(number, land, cell)
  } by {
    same_units_same_watchers(now, was, number, land, cell)
  }
}

// An enemy that has joined the team is in sight too, since a unit sees its own cell.
pub proof fn learns_by_sight(earlier: Team, team: Team, number: Int, units: Units, land: Land) {
  require team.has_ticked(earlier, number, units, land)

  claim team.has_only_learned_by_sight(earlier, units)

  prove every id: UnitId {
    if units.get(id) is some(unit) and unit.team == number { team.is_visible(unit.cell) }
  } by {
    if units.get(id) is some(own) {
      rule_of_sight.open_ground_is_seen(scene_of(own, land), 0, 0)
      prove units.is_watcher(id.slot, number, land, own.cell)
    }
  }

  prove every id: UnitId {
    if has_unit(team.in_view, id) { units.get(id) is some(unit) and team.is_visible(unit.cell) }
  }
}
