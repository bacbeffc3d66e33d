part of units

pub proof fn same_units_same_watchers(a: Units, b: Units, team: Int, land: Land, cell: Cell) {
  require every id: UnitId { a.get(id) == b.get(id) }

  claim a.watcher_count(team, land, cell) == b.watcher_count(team, land, cell)

  same_watchers_until(a, b, team, land, cell, max(a.slot_count(), b.slot_count()))
}

proof fn same_watchers_until(a: Units, b: Units, team: Int, land: Land, cell: Cell, end: Size) {
  require every id: UnitId { a.get(id) == b.get(id) }
  decreases end

  claim range_list(0, min(end, a.slot_count())).count(slot => a.is_watcher(slot, team, land, cell))
    == range_list(0, min(end, b.slot_count())).count(slot => b.is_watcher(slot, team, land, cell))

  if a.entry(end - 1) is some(entry) { prove b.get(entry.id) == entry.unit }
  if end > 0 { same_watchers_until(a, b, team, land, cell, end - 1) }
}
