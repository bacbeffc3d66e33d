// Why a tick can begin by reading a map that was given, and then go on as any other.

part of team

// Whether any given map that was waiting has been read, and nothing else has changed.
spec fn Team.has_read_given_map(self, earlier: Team) -> Bool {
  not @awaits_map
    and @has_same_lists(earlier)
    and @members == earlier.members
    and @recruits == earlier.recruits
    and identical(@views, earlier.views)
    and @memory.has_explored_until(
      earlier.memory,
      if earlier.awaits_map { past_the_end } else { 0 },
    )
}

proof fn given_map_keeps_step(before: Team, after: Team, number: Int, units: Units, land: Land) {
  require before.is_in_step(number, units, land), after.has_read_given_map(before)

  claim after.is_in_step(number, units, land)

  knowledge_keeps_step(before, after, number, units, land)
}

proof fn given_map_is_part_of_tick(
  before: Team,
  mapped: Team,
  end: Team,
  number: Int,
  units: Units,
  land: Land,
) {
  require mapped.has_read_given_map(before), end.has_ticked(mapped, number, units, land)

  claim end.has_ticked(before, number, units, land)

  prove every cell: Cell { mapped.is_visible(cell) == before.is_visible(cell) }
  prove every cell: Cell {
    mapped.shown(land, cell) == before.shown_with_given_map(land, cell)
  }
}

pub proof fn waiting_keeps_step(before: Team, after: Team, number: Int, units: Units, land: Land) {
  require before.is_in_step(number, units, land)
  require identical(after, Team { ..before, awaits_map: true })

  claim after.is_in_step(number, units, land)
}

// A tick's report and enemies follow from the visible cells and the units, with a given map or not.
pub proof fn given_map_is_not_sight(
  before: Team,
  given: Team,
  plain: Team,
  mapped: Team,
  number: Int,
  units: Units,
  same_units: Units,
) {
  require identical(given, Team { ..before, awaits_map: given.awaits_map })
  require same_units.has_same_entries(units)
  require every cell: Cell {
    mapped.is_visible(cell) == plain.is_visible(cell)
      and mapped.views.counts.watchers(cell) == plain.views.counts.watchers(cell)
  }

  require plain.has_reported_cells(before), mapped.has_reported_cells(given)
  require plain.lists_enemies(number, units), mapped.lists_enemies(number, same_units)
  require plain.has_reported_comings_and_goings(before),
    mapped.has_reported_comings_and_goings(given)
  require plain.has_kept_last_positions(before, number, units)
  require mapped.has_kept_last_positions(given, number, same_units)

  claim mapped.has_same_sight(plain)

  prove every enemy: Sighting {
    mapped.in_view.count_of(enemy) == plain.in_view.count_of(enemy)
  }

  prove every enemy: Sighting { mapped.in_view.has(enemy) == plain.in_view.has(enemy) }
  prove every id: UnitId { has_unit(mapped.in_view, id) == has_unit(plain.in_view, id) }
}
