// Gives teams the map. It only uses what the package's users can.

import fog { Appearance, Cell, Fog, Problem, Sighting, Tile, Unit, UnitId }
import ./helpers { at, has_empty_report, xs }

fn explored_xs(fog: Fog, team: Int) -> List<Int> {
  List.filled_by(fog.width(), x => x).filter(x => fog.is_explored(team, at(x)))
}

const fort = Tile { wall: 2, content: 5 }

// Returns a game that has had no tick, and the ids of team 0's scout and team 1's unit.
fn opening() -> (Fog, UnitId, UnitId) {
  var fog = Fog.new(30, 1, 2)
  fog.set_tile(at(20), fort)
  scout = fog.add_unit(Unit { team: 0, cell: at(2), range: 2 })
  enemy = fog.add_unit(Unit { team: 1, cell: at(25), range: 0 })
  (fog, scout, enemy)
}

// Expects a team to have the map of the opening, to have just seen these cells, and no enemy.
fn expect_map(fog: Fog, team: Int, visible: [Int]) {
  for x in 0..30 {
    tile = if x == 20 { fort } else { Tile {} }
    shown: Appearance = if visible.has(x) { :visible(tile) } else { :remembered(tile) }
    expect fog.appearance(team, at(x)) == shown and fog.is_explored(team, at(x))
    expect fog.is_visible(team, at(x)) == visible.has(x)
    expect fog.watchers(team, at(x)) == Int(visible.has(x))
  }

  report = fog.report(team)
  expect xs(report.newly_seen) == visible and report.newly_hidden.is_empty()
  expect report.spotted.is_empty() and report.lost.is_empty()
  expect fog.enemies_in_view(team).is_empty() and fog.remembered_enemies(team).is_empty()
}

test "a map shows one team the land at the next tick, and gives it no sight" {
  var fog = opening().0
  fog.give_map(0)
  expect explored_xs(fog, 0).is_empty()

  fog.tick()
  expect_map(fog, 0, [0, 1, 2, 3, 4])
  expect explored_xs(fog, 1) == [25]
}

test "a cell from the map keeps its tile until it's seen" {
  var (fog, scout, _) = opening()
  fog.give_map(0)
  fog.tick()
  fog.set_tile(at(20), Tile { content: 6 })
  fog.tick()
  expect fog.appearance(0, at(20)) == :remembered(fort)

  fog.move_unit(scout, at(18))
  fog.tick()
  expect xs(fog.report(0).newly_seen) == [16, 17, 18, 19, 20]
  expect xs(fog.report(0).newly_hidden) == [0, 1, 2, 3, 4]
  expect fog.appearance(0, at(20)) == :visible(Tile { content: 6 })
}

test "a map has the tiles of its tick, and isn't in the report" {
  var fog = opening().0
  fog.tick()
  fog.give_map(0)
  fog.set_tile(at(10), Tile { content: 7 })
  expect fog.appearance(0, at(10)) == :unexplored

  fog.tick()
  expect fog.appearance(0, at(10)) == :remembered(Tile { content: 7 }) and has_empty_report(fog, 0)
}

test "two teams can be given the map, and twice is the same as once" {
  var fog = opening().0
  for team in [0, 0, 1] { fog.give_map(team) }
  fog.tick()
  expect_map(fog, 0, [0, 1, 2, 3, 4])
  expect_map(fog, 1, [25])
}

test "a map for a team that doesn't exist is refused" {
  var fog = opening().0
  for team in [2, -1, Int.max_value(), Int.min_value()] {
    expect fog.give_map(team) fails Problem.no_such_team(team)
  }

  fog.tick()
  expect explored_xs(fog, 0) == [0, 1, 2, 3, 4] and explored_xs(fog, 1) == [25]
}

test "a team with no units gets all of the map, and nothing past its edges" {
  (width, height) = each((33, 17), (1, 1), (32, 16), (31, 15), (64, 33), (97, 2))
  var fog = Fog.new(width, height, 1)
  fog.give_map(0)
  fog.tick()
  expect has_empty_report(fog, 0)
  for y in -1..=height {
    for x in -1..=width {
      is_on_map = 0 <= x < width and 0 <= y < height
      shown: Appearance = if is_on_map { :remembered(Tile {}) } else { :unexplored }
      expect fog.appearance(0, Cell { x, y }) == shown
      expect fog.is_explored(0, Cell { x, y }) == is_on_map and not fog.is_visible(0, Cell { x, y })
    }
  }

  // Loading refuses a team that has explored past an edge.
  expect Fog.load(fog.save()) succeeds
}

test "a map leaves the tiles and the enemies that a team last saw, though they've changed" {
  var (fog, scout, enemy) = opening()
  fog.move_unit(scout, at(24))
  fog.tick()
  fog.move_unit(scout, at(2))

  // Without this tick, the cells are hidden at the one that brings the map.
  if each(true, false) { fog.tick() }
  fog.set_tile(at(25), Tile { content: 8 })
  fog.move_unit(enemy, at(10))
  fog.give_map(0)
  fog.tick()
  expect fog.appearance(0, at(25)) == :remembered(Tile {})
  expect fog.remembered_enemies(0) == [Sighting { id: enemy, team: 1, cell: at(25), tag: 0 }]
  expect explored_xs(fog, 0).size == 30
}

test "a second map doesn't show what has changed since the first" {
  var fog = opening().0
  fog.give_map(0)
  fog.tick()
  fog.set_tile(at(20), Tile { content: 6 })
  fog.give_map(0)
  fog.tick()
  expect fog.appearance(0, at(20)) == :remembered(fort)
}

test "a map that's waiting is saved, and comes at the next tick, and no sooner" {
  var saved = opening().0
  saved.give_map(1)
  var fog = Fog.load(saved.save())
  expect explored_xs(fog, 1).is_empty() and fog.save() == saved.save()

  fog.tick()
  saved.tick()
  expect_map(fog, 1, [25])
  expect explored_xs(fog, 0) == [0, 1, 2, 3, 4] and fog.save() == saved.save()
}

test "a map that has come is saved with the tiles that it had" {
  var saved = opening().0
  saved.give_map(0)
  saved.tick()
  saved.set_tile(at(20), Tile { content: 6 })
  expect_map(Fog.load(saved.save()), 0, [0, 1, 2, 3, 4])
}

test "a map that's given twice, or is refused, adds nothing to a save" {
  var fog = opening().0
  fog.give_map(0)
  once = fog.save()
  fog.give_map(0)
  expect fog.give_map(2) fails Problem.no_such_team(2)
  expect fog.save() == once
}
