part of units

pub proof fn same_units_same_watchers(a: Units, b: Units, team: Int, land: Land, cell: Cell) {
  require a.has_same_entries(b)

  claim a.watcher_count(team, land, cell) == b.watcher_count(team, land, cell)

  same_watchers_until(a, b, team, land, cell, max(a.slot_count(), b.slot_count()))
}

proof fn same_watchers_until(a: Units, b: Units, team: Int, land: Land, cell: Cell, end: Size) {
  require a.has_same_entries(b)
  decreases end

  claim range_list(0, min(end, a.slot_count())).count(slot => a.is_watcher(slot, team, land, cell))
    == range_list(0, min(end, b.slot_count())).count(slot => b.is_watcher(slot, team, land, cell))

  if end > 0 { same_watchers_until(a, b, team, land, cell, end - 1) }
}
