// What a team remembers of tiles and enemies. It only uses what the package's users can.

import fog { Fog, Sighting, Tile, Unit }
import ./helpers { at, first_contact, has_empty_report, move_and_tick, xs }

const farm = Tile { content: 1 }
const ruin = Tile { content: 2 }
const fort = Tile { wall: 3, content: 3 }

test "a hidden cell shows what each team last saw there, until it looks again" {
  var fog = Fog.new(9, 1, 3)
  fog.set_tile(at(0), farm)
  early = fog.add_unit(Unit { team: 0, cell: at(1), range: 1 })
  late = fog.add_unit(Unit { team: 1, cell: at(1), range: 1 })
  fog.tick()

  // The farm burns in the very tick in which the first team leaves.
  fog.set_tile(at(0), ruin)
  fog.move_unit(early, at(8))
  expect fog.appearance(0, at(0)) == :visible(farm)
  fog.tick()
  expect fog.appearance(1, at(0)) == :visible(ruin)
  fog.move_unit(late, at(5))
  fog.tick()
  fog.set_tile(at(0), fort)
  fog.tick()
  expect fog.appearance(0, at(0)) == :remembered(farm)
  expect fog.appearance(1, at(0)) == :remembered(ruin)
  expect fog.appearance(2, at(0)) == :unexplored

  fog.move_unit(early, at(1))
  fog.tick()
  expect fog.appearance(0, at(0)) == :visible(fort)
  expect fog.appearance(1, at(0)) == :remembered(ruin)
}

test "an enemy is remembered where it stood, until that cell is seen again" {
  var fog = Fog.new(9, 1, 2)
  scout = fog.add_unit(Unit { team: 0, cell: at(1), range: 1 })
  id = fog.add_unit(Unit { team: 1, cell: at(0), range: 0, tag: 7 })
  fog.tick()
  fog.move_unit(scout, at(8))
  fog.tick()
  fog.remove_unit(id)
  fog.tick()
  expect fog.remembered_enemies(0) == [Sighting { id, team: 1, cell: at(0), tag: 7 }]
  fog.move_unit(scout, at(1))
  fog.tick()
  expect fog.remembered_enemies(0).is_empty()
}

test "an enemy that's seen to walk away isn't remembered" {
  var fog = Fog.new(9, 1, 2)
  _ = fog.add_unit(Unit { team: 0, cell: at(0), range: 1 })
  id = fog.add_unit(Unit { team: 1, cell: at(1), range: 0 })
  fog.tick()
  fog.move_unit(id, at(2))
  fog.tick()
  expect fog.remembered_enemies(0).is_empty()
}

test "an enemy that follows at the edge of sight is only remembered once it's lost" {
  var (fog, scout, id) = first_contact()
  for x in 1..=10 {
    fog.move_unit(scout, at(x + 2))
    move_and_tick(edit fog, id, x)
    expect fog.enemies_in_view(0) == [Sighting { id, team: 1, cell: at(x), tag: 7 }]
    expect fog.report(0).spotted.is_empty() and fog.report(0).lost.is_empty()
    expect fog.remembered_enemies(0).is_empty()
  }

  move_and_tick(edit fog, scout, 13)
  last_seen = Sighting { id, team: 1, cell: at(10), tag: 7 }
  expect fog.report(0).lost == [last_seen] and fog.remembered_enemies(0) == [last_seen]
}

test "an enemy that's seen elsewhere is forgotten where it was, but the tile there isn't" {
  var (fog, scout, id) = first_contact()
  move_and_tick(edit fog, scout, 10)
  expect fog.remembered_enemies(0) == [Sighting { id, team: 1, cell: at(0), tag: 7 }]

  fog.set_tile(at(0), Tile { content: 6 })
  fog.update_unit(id, Unit { team: 1, cell: at(12), range: 0, tag: 8 })
  fog.tick()
  last_seen = Sighting { id, team: 1, cell: at(12), tag: 8 }
  expect fog.report(0).spotted == [last_seen] and fog.remembered_enemies(0).is_empty()
  expect fog.appearance(0, at(0)) == :remembered(Tile { content: 5 })

  move_and_tick(edit fog, scout, 5)
  expect fog.remembered_enemies(0) == [last_seen]
}

test "a memory that has ended doesn't come back when the enemy is lost again" {
  var (fog, scout, id) = first_contact()
  move_and_tick(edit fog, scout, 10)
  move_and_tick(edit fog, id, 12)
  move_and_tick(edit fog, id, 20)
  expect fog.report(0).lost == [Sighting { id, team: 1, cell: at(12), tag: 7 }]
  expect fog.remembered_enemies(0).is_empty()
}

test "a memory outlasts a hidden move, another team's sighting and a removal" {
  var (fog, scout, id) = first_contact()
  last_seen = Sighting { id, team: 1, cell: at(0), tag: 7 }
  move_and_tick(edit fog, scout, 10)
  _ = fog.add_unit(Unit { team: 2, cell: at(21), range: 2 })
  move_and_tick(edit fog, id, 20)
  expect fog.report(2).spotted == [Sighting { ..last_seen, cell: at(20) }]
  expect fog.remembered_enemies(0) == [last_seen]

  fog.remove_unit(id)
  fog.tick()
  expect fog.remembered_enemies(0) == [last_seen]
  move_and_tick(edit fog, scout, 2)
  expect fog.remembered_enemies(0).is_empty()
}

test "an enemy that joins the team is forgotten at the next tick" {
  var (fog, scout, id) = first_contact()
  move_and_tick(edit fog, scout, 10)
  fog.update_unit(id, Unit { team: 0, cell: at(20), range: 0, tag: 7 })
  expect fog.remembered_enemies(0) == [Sighting { id, team: 1, cell: at(0), tag: 7 }]
  fog.tick()
  expect fog.remembered_enemies(0).is_empty()
}

test "the order of the remembered enemies doesn't depend on when they were lost" {
  var fog = Fog.new(30, 1, 2)
  scout = fog.add_unit(Unit { team: 0, cell: at(29), range: 0 })
  ids = [0, 1, 2].map(x => fog.add_unit(Unit { team: 1, cell: at(x), range: 0 }))
  for x in each([0, 1, 2], [2, 1, 0], [1, 2, 0]) { move_and_tick(edit fog, scout, x) }
  move_and_tick(edit fog, scout, 29)
  expect fog.remembered_enemies(0).map(enemy => enemy.id) == ids
}

test "a cell only keeps the enemies that it had when it was last hidden, however often that is" {
  var fog = Fog.new(40, 1, 2)
  scout = fog.add_unit(Unit { team: 0, cell: at(39), range: 3 })
  var latest = Map<Int, List<u64>>()
  for round in 0..200 {
    x = 8 * (round * round % 7 % 4)
    tags = List.filled_by(round % 5, n => u64(10 * round + n))
    ids = tags.map(tag => fog.add_unit(Unit { team: 1, cell: at(x), range: 0, tag }))
    fog.move_unit(scout, at(x + 1))
    fog.tick()
    fog.move_unit(scout, at(39))
    for id in ids { fog.remove_unit(id) }
    fog.tick()

    latest[x] = tags
    expect fog.remembered_enemies(0).map(enemy => enemy.tag).sorted()
      == latest.values().flatten().sorted()
  }
}

test "an enemy that changes teams in view isn't spotted again, and is remembered as it became" {
  var (fog, scout, id) = first_contact()
  fog.update_unit(id, Unit { team: 2, cell: at(0), range: 0, tag: 8 })
  fog.tick()
  last_seen = Sighting { id, team: 2, cell: at(0), tag: 8 }
  expect fog.report(0).spotted.is_empty() and fog.report(0).lost.is_empty()
  expect fog.enemies_in_view(0) == [last_seen]

  move_and_tick(edit fog, scout, 10)
  expect fog.report(0).lost == [last_seen] and fog.remembered_enemies(0) == [last_seen]
}

test "an enemy that joins the team and leaves between ticks is still remembered, across a load" {
  var (saved, scout, id) = first_contact()
  move_and_tick(edit saved, scout, 10)
  recruit = Unit { team: 0, cell: at(20), range: 2, tag: 7 }
  saved.update_unit(id, recruit)

  var fog = Fog.load(saved.save())
  fog.update_unit(id, Unit { ..recruit, team: 1 })
  fog.tick()
  expect fog.remembered_enemies(0) == [Sighting { id, team: 1, cell: at(0), tag: 7 }]
  expect has_empty_report(fog, 0) and fog.appearance(0, at(20)) == :unexplored
}

test "an enemy that joins the team as its cell is hidden is lost, and isn't remembered" {
  var (fog, scout, id) = first_contact()
  fog.update_unit(id, Unit { team: 0, cell: at(20), range: 0, tag: 7 })
  move_and_tick(edit fog, scout, 10)
  report = fog.report(0)
  expect report.lost == [Sighting { id, team: 1, cell: at(0), tag: 7 }]
  expect fog.remembered_enemies(0).is_empty()
  expect xs(report.newly_seen) == [8, 9, 10, 11, 12, 20]
  expect xs(report.newly_hidden) == [0, 1, 2, 3, 4]
}
