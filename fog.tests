// Counts, reports and refusals, on maps of one row. The other subjects have files in tests/.

import ./tests/helpers { at, row_of_watchers, xs }

test "a cell stays visible until its last watcher has gone" {
  var fog = Fog.new(7, 1, 2)
  left = fog.add_unit(Unit { team: 0, cell: at(1), range: 2 })
  right = fog.add_unit(Unit { team: 0, cell: at(4), range: 1 })
  fog.tick()
  expect row_of_watchers(fog, 0) == [1, 1, 1, 2, 1, 1, 0]
  expect row_of_watchers(fog, 1) == [0, 0, 0, 0, 0, 0, 0]

  fog.remove_unit(left)
  fog.tick()
  expect fog.is_visible(0, at(3)) and xs(fog.report(0).newly_hidden) == [0, 1, 2]

  fog.remove_unit(right)
  fog.tick()
  expect not fog.is_visible(0, at(3)) and xs(fog.report(0).newly_hidden) == [3, 4, 5]
  expect fog.is_explored(0, at(3))
    and not fog.is_explored(0, at(6))
    and not fog.is_explored(1, at(3))
}

test "a step reports the cells at each end, and the next tick reports nothing" {
  var fog = Fog.new(130, 1, 1)
  scout = fog.add_unit(Unit { team: 0, cell: at(61), range: 2 })
  fog.tick()
  fog.move_unit(scout, at(63))
  fog.tick()
  expect xs(fog.report(0).newly_seen) == [64, 65] and xs(fog.report(0).newly_hidden) == [59, 60]
  fog.tick()
  expect fog.report(0).newly_seen.is_empty() and fog.report(0).newly_hidden.is_empty()
}

test "units that change places report nothing, and nor does a move that's undone" {
  var fog = Fog.new(30, 1, 1)
  a = fog.add_unit(Unit { team: 0, cell: at(2), range: 2 })
  b = fog.add_unit(Unit { team: 0, cell: at(12), range: 2 })
  fog.tick()
  fog.move_unit(a, at(25))
  fog.move_unit(a, at(12))
  fog.move_unit(b, at(2))
  fog.tick()
  expect fog.report(0).newly_seen.is_empty() and fog.report(0).newly_hidden.is_empty()
  expect not fog.is_explored(0, at(25))
}

test "a unit that changes sides takes its view along" {
  var fog = Fog.new(3, 1, 2)
  spy = fog.add_unit(Unit { team: 0, cell: at(0), range: 1 })
  fog.tick()
  fog.update_unit(spy, Unit { team: 1, cell: at(0), range: 1 })
  fog.tick()
  expect row_of_watchers(fog, 0) == [0, 0, 0] and row_of_watchers(fog, 1) == [1, 1, 0]
}

test "removing a unit restores the counts, though a wall went up while it watched" {
  var fog = Fog.new(6, 1, 1)
  _ = fog.add_unit(Unit { team: 0, cell: at(5), range: 1 })
  fog.tick()
  before = row_of_watchers(fog, 0)
  visitor = fog.add_unit(Unit { team: 0, cell: at(0), range: 5 })
  fog.tick()
  fog.set_tile(at(1), Tile { wall: 1 })
  if each(true, false) { fog.tick() }
  fog.remove_unit(visitor)
  fog.tick()
  expect row_of_watchers(fog, 0) == before
}

test "a change that's refused has no effect" {
  var fog = Fog.new(3, 1, 2)
  unit = Unit { team: 1, cell: at(0), range: 0 }
  gone = fog.add_unit(unit)
  fog.remove_unit(gone)
  heir = fog.add_unit(unit)
  outside = each(at(-1), at(3), Cell { x: 0, y: 1 }, at(Int.min_value()), at(Int.max_value()))
  team = each(-1, 2)

  expect fog.add_unit(Unit { ..unit, cell: outside }) fails Problem.off_map(outside)
  expect fog.add_unit(Unit { ..unit, team }) fails Problem.no_such_team(team)
  expect fog.move_unit(heir, outside) fails Problem.off_map(outside)
  expect fog.update_unit(heir, Unit { ..unit, cell: outside }) fails Problem.off_map(outside)
  expect fog.update_unit(heir, Unit { ..unit, team }) fails Problem.no_such_team(team)
  expect fog.set_tile(outside, Tile { wall: 1 }) fails Problem.off_map(outside)
  expect fog.move_unit(gone, at(1)) fails :no_such_unit
  expect fog.update_unit(gone, unit) fails :no_such_unit
  expect fog.remove_unit(gone) fails :no_such_unit

  fog.tick()
  expect fog.unit(gone) is none and fog.unit(heir) == unit
  expect row_of_watchers(fog, 1) == [1, 0, 0]
  expect not fog.is_visible(1, outside) and not fog.is_explored(1, outside)
  expect fog.appearance(1, outside) == :unexplored
  expect fog.watchers(1, outside) == 0 and fog.tile(outside) is none
}

test "an enemy is reported once as it comes into view, and once as it leaves" {
  var fog = Fog.new(9, 1, 2)
  _ = fog.add_unit(Unit { team: 0, cell: at(0), range: 3 })
  _ = fog.add_unit(Unit { team: 0, cell: at(1), range: 0 })
  id = fog.add_unit(Unit { team: 1, cell: at(4), range: 0, tag: 7 })
  fog.tick()
  expect fog.enemies_in_view(0).is_empty() and fog.report(0).spotted.is_empty()

  fog.move_unit(id, at(3))
  fog.tick()
  expect fog.report(0).spotted == [Sighting { id, team: 1, cell: at(3), tag: 7 }]
  expect fog.enemies_in_view(1).is_empty()

  fog.move_unit(id, at(2))
  fog.tick()
  last_seen = Sighting { id, team: 1, cell: at(2), tag: 7 }
  expect fog.report(0).spotted.is_empty() and fog.enemies_in_view(0) == [last_seen]

  fog.move_unit(id, at(8))
  fog.tick()
  expect fog.report(0).lost == [last_seen] and fog.enemies_in_view(0).is_empty()
}

test "an enemy that takes another's slot and cell is a new enemy" {
  var fog = Fog.new(2, 1, 2)
  _ = fog.add_unit(Unit { team: 0, cell: at(0), range: 1 })
  enemy = Unit { team: 1, cell: at(1), range: 0 }
  first = fog.add_unit(enemy)
  fog.tick()
  fog.remove_unit(first)
  second = fog.add_unit(enemy)
  fog.tick()
  expect fog.report(0).lost.map(unit => unit.id) == [first]
  expect fog.report(0).spotted.map(unit => unit.id) == [second]
}

test "a refused change's problem says what was wrong" {
  expect "{Problem.off_map(at(-1))}" == "the cell (-1, 0) is off the map"
  expect "{Problem.no_such_team(2)}" == "there's no team 2"
  expect "{Problem.no_such_unit}" == "the unit has been removed"
}
