// Saves games and loads them again. It only uses what the package's users can.

import bytes
import fog { Cell, Fog, LoadProblem, Sighting, Tile, Unit, UnitId }
import ./helpers { at, first_contact, has_empty_report, move_and_tick, xs }

fn reloaded(fog: Fog) -> Fog { Fog.load(fog.save()) }

fn reread(id: UnitId) -> UnitId {
  bytes.try_decode<UnitId>(bytes.encode(id)) else panic("it's an id")
}

// Returns the first contact between two teams, once the scout has moved on to 10.
fn after_contact() -> (Fog, UnitId, UnitId) {
  var (fog, scout, enemy) = first_contact(team_count: 2)
  move_and_tick(edit fog, scout, 10)
  (fog, scout, enemy)
}

test "the last report is loaded, and ends with the next tick" {
  (saved, _, enemy) = after_contact()
  var fog = reloaded(saved)
  report = fog.report(0)
  expect xs(report.newly_seen) == [8, 9, 10, 11, 12] and xs(report.newly_hidden) == [0, 1, 2, 3, 4]
  expect report.spotted.is_empty()
  expect report.lost == [Sighting { id: enemy, team: 1, cell: at(0), tag: 7 }]

  fog.tick()
  expect has_empty_report(fog, 0)
}

test "a team remembers the tiles and the enemies that it last saw, and not the real ones" {
  var (saved, scout, enemy) = after_contact()
  saved.set_tile(at(0), Tile { content: 6 })
  saved.move_unit(enemy, at(20))
  saved.tick()

  var fog = reloaded(saved)
  for x in 0..30 {
    expect fog.appearance(0, at(x)) == match x {
      0 => :remembered(Tile { content: 5 })
      1..=4 => :remembered(Tile {})
      8..=12 => :visible(Tile {})
      else => :unexplored
    }
  }

  last_seen = Sighting { id: enemy, team: 1, cell: at(0), tag: 7 }
  expect fog.tile(at(0)) == Tile { content: 6 }
  expect fog.remembered_enemies(0) == [last_seen] and fog.unit(enemy)?.cell == at(20)

  fog.move_unit(scout, at(18))
  fog.tick()
  expect fog.report(0).spotted == [Sighting { ..last_seen, cell: at(20) }]
  expect fog.remembered_enemies(0).is_empty()
}

test "a removed unit's id finds nothing, is still remembered, and isn't given out again" {
  var (saved, scout, enemy) = after_contact()
  saved.remove_unit(enemy)
  saved.tick()

  var fog = reloaded(saved)
  expect fog.unit(reread(scout)) == Unit { team: 0, cell: at(10), range: 2 }
  expect fog.unit(reread(enemy)) is none
  expect fog.remembered_enemies(0) == [Sighting { id: reread(enemy), team: 1, cell: at(0), tag: 7 }]

  unit = Unit { team: 1, cell: at(25), range: 1 }
  id = fog.add_unit(unit)
  expect id == saved.add_unit(unit) and id != enemy
  expect fog.save() == saved.save()
}

test "changes that were waiting are seen at the next tick, and no sooner" {
  var (saved, scout, _) = after_contact()
  saved.move_unit(scout, at(13))
  saved.set_tile(at(12), Tile { wall: 1 })
  saved.set_tile(at(8), Tile { content: 9 })

  var fog = reloaded(saved)
  for x in 8..=12 { expect fog.watchers(0, at(x)) == 1 }
  expect fog.appearance(0, at(13)) == :unexplored
  expect fog.appearance(0, at(12)) == :visible(Tile {})
  expect fog.appearance(0, at(8)) == :visible(Tile {})

  fog.tick()
  expect xs(fog.report(0).newly_seen) == [13, 14, 15]
  expect xs(fog.report(0).newly_hidden) == [8, 9, 10, 11]
  expect fog.appearance(0, at(12)) == :visible(Tile { wall: 1 })
  expect fog.appearance(0, at(8)) == :remembered(Tile {})
}

test "a unit that was added before the first tick is seen at that tick, and no sooner" {
  var saved = Fog.new(1, 1, 1)
  _ = saved.add_unit(Unit { team: 0, cell: at(0), range: 0 })

  var fog = reloaded(saved)
  expect fog.appearance(0, at(0)) == :unexplored
  expect has_empty_report(fog, 0)
  fog.tick()
  expect xs(fog.report(0).newly_seen) == [0] and fog.watchers(0, at(0)) == 1
}

test "the counts are those of the last tick, though a wall and its watcher have changed twice" {
  var saved = Fog.new(6, 1, 1)
  saved.set_tile(at(2), Tile { wall: 1 })
  id = saved.add_unit(Unit { team: 0, cell: at(0), range: 4 })
  saved.tick()
  for x in [5, 4] { saved.move_unit(id, at(x)) }
  for tile in [Tile {}, Tile { content: 1 }, Tile { ground: 1 }, Tile {}] {
    saved.set_tile(at(2), tile)
  }

  fog = reloaded(saved)
  expect List.filled_by(6, x => fog.watchers(0, at(x))) == [1, 1, 1, 0, 0, 0]
  expect fog.tile(at(2)) == Tile {} and fog.unit(id)?.cell == at(4)
}

test "new units get the same ids as in the saved fog, and removed ones find nothing" {
  var saved = Fog.new(1, 1, 1)
  unit = Unit { team: 0, cell: at(0), range: 0 }
  ids = List.filled_by(5, _ => saved.add_unit(unit))
  for number in [3, 0, 4] {
    saved.remove_unit(ids[number])
    if each(true, false) { saved.tick() }
  }

  var fog = reloaded(saved)
  for _ in 0..5 { expect fog.add_unit(unit) == saved.add_unit(unit) }
  expect ids.map(id => fog.unit(reread(id)) is not none) == [false, true, true, false, false]
}

test "a save that's been cut short, added to or changed is refused, and so are other bytes" {
  set_time_limit(120s)
  save = after_contact().0.save()
  expect Fog.load(save) succeeds
  expect Fog.load([]) fails :not_a_save
  expect Fog.load("hello") fails :not_a_save
  expect Fog.load(save + [0]) fails :damaged

  // The first eight bytes say that it's a save.
  for place in 0..save.size {
    problem: LoadProblem = if place < 8 { :not_a_save } else { :damaged }
    expect Fog.load(save[..place]) fails problem
    var changed = copy save
    for step in 1..256 {
      changed[place] = save[place] +% u8(step)
      expect Fog.load(changed) fails problem
    }
  }
}
