// What units see past walls and over heights. It only uses what the package's users can.

import fog { Appearance, Cell, Fog, Height, Range, Sighting, Tile, Unit }
import random
import ./helpers { at, move_and_tick, row_of_watchers, xs }

const tree = Tile { wall: 1 }

// Returns the map as a team knows it, with # for a visible wall, . for any other visible cell, -
// for one that's remembered and ? for one that's unexplored.
fn picture(fog: Fog, team: Int) -> List<Text> {
  List.filled_by(fog.height(), y => {
    var line = ""
    for x in 0..fog.width() {
      line.add(match fog.appearance(team, Cell { x, y }) {
        :visible(tile) => if tile.wall > 0 { "#" } else { "." }
        :remembered(_) => "-"
        :unexplored => "?"
      })
    }

    line
  })
}

test "a unit's eye is as high as its ground and its own height together" {
  var fog = Fog.new(4, 1, 1)
  fog.set_tile(at(0), Tile { wall: 127 })
  fog.set_tile(at(2), Tile { ground: 127, wall: 127 })
  _ = fog.add_unit(Unit { team: 0, cell: at(0), range: 4, eye_height: 127 })
  fog.tick()
  expect row_of_watchers(fog, 0) == [1, 1, 1, 0]

  // The top of the unit's cell stays where it was.
  fog.set_tile(at(0), Tile { ground: 127 })
  fog.tick()
  expect row_of_watchers(fog, 0) == [1, 1, 1, 1]
}

test "an aircraft behind a low wall sees a scout that can't see it" {
  var fog = Fog.new(7, 1, 2)
  fog.set_tile(at(3), Tile { wall: 1 })
  scout = fog.add_unit(Unit { team: 0, cell: at(2), range: 15 })
  _ = fog.add_unit(Unit { team: 1, cell: at(4), range: 15, eye_height: 100 })
  fog.tick()
  expect fog.enemies_in_view(0).is_empty()
  expect fog.enemies_in_view(1).map(enemy => enemy.id) == [scout]
}

test "units that touch at a corner see each other past one tree, but not between two" {
  var fog = Fog.new(5, 5, 2)
  fog.set_tile(Cell { x: 3, y: 2 }, tree)
  sightings = [(0, Cell { x: 2, y: 2 }), (1, Cell { x: 3, y: 3 })].map(((team, cell)) => {
    Sighting { id: fog.add_unit(Unit { team, cell, range: 3 }), team, cell, tag: 0 }
  })

  fog.tick()
  for team in 0..2 { expect fog.report(team).spotted == [sightings[1 - team]] }
  expect picture(fog, 0) == ["....?", "....?", "...#?", "....?", "....?"]

  fog.set_tile(Cell { x: 2, y: 3 }, tree)
  fog.tick()
  for team in 0..2 {
    expect fog.report(team).lost == [sightings[1 - team]]
    expect fog.remembered_enemies(team) == [sightings[1 - team]]
  }

  expect picture(fog, 0) == ["....?", "....?", "...#?", "..#-?", "----?"]
}

test "an open cell at a unit's corner shows the tree behind it, if that's in range" {
  (range, expected) = each(
    (Range(3), ["....?", "....?", "...#?", "....#", "....?"]),
    (1, ["?????", "?...?", "?..#?", "?...?", "?????"]),
    (0, ["?????", "?????", "??.??", "?????", "?????"]),
  )

  var fog = Fog.new(5, 5, 1)
  fog.set_tile(Cell { x: 3, y: 2 }, tree)
  fog.set_tile(Cell { x: 4, y: 3 }, tree)
  _ = fog.add_unit(Unit { team: 0, cell: Cell { x: 2, y: 2 }, range })
  fog.tick()
  expect picture(fog, 0) == expected.map(line => copy line)
}

test "a room's corners aren't seen from its floor, and nor is a tower on one" {
  var fog = Fog.new(9, 9, 2)
  for n in 1..=7 {
    for (x, y) in [(n, 1), (n, 7), (1, n), (7, n)] { fog.set_tile(Cell { x, y }, Tile { wall: 2 }) }
  }

  scout = fog.add_unit(Unit { team: 0, cell: Cell { x: 4, y: 4 }, range: 15 })
  tower = fog.add_unit(Unit { team: 1, cell: Cell { x: 1, y: 1 }, range: 15, eye_height: 2 })
  fog.tick()
  expect picture(fog, 0) == [
    "?????????",
    "??#####??",
    "?#.....#?",
    "?#.....#?",
    "?#.....#?",
    "?#.....#?",
    "?#.....#?",
    "??#####??",
    "?????????",
  ]

  expect fog.report(0).spotted.is_empty()
  expect fog.report(1).spotted.map(enemy => enemy.id) == [scout]

  move_and_tick(edit fog, scout, 0)
  expect fog.report(0).spotted.map(enemy => enemy.id) == [tower]
}

test "a unit that stands still sees a gate close and open" {
  var fog = Fog.new(5, 1, 1)
  _ = fog.add_unit(Unit { team: 0, cell: at(0), range: 4 })
  fog.tick()
  fog.set_tile(at(2), Tile { wall: 1 })
  fog.tick()
  expect xs(fog.report(0).newly_hidden) == [3, 4]
  fog.set_tile(at(2), Tile {})
  fog.tick()
  expect xs(fog.report(0).newly_seen) == [3, 4]
}

test "a unit that stands still sees what a newcomer would, whichever height changes" (seed: u32) {
  var rng = random.new(seed), fog = Fog.new(100, 70, 2)
  unit = Unit {
    team: 0,
    cell: Cell { x: rng.below(100), y: rng.below(70) },
    range: Range(if rng.chance(0.7) { rng.between(14, 18) } else { rng.below(60) }),
    eye_height: Height(rng.below(3)),
  }

  _ = fog.add_unit(unit)
  for _ in 0..12 {
    newcomer = fog.add_unit(Unit { ..unit, team: 1 })
    reach = if rng.chance(0.2) { 0 } else { unit.range }
    cell = Cell {
      x: (unit.cell.x + rng.between(-reach, reach)).clamp(0, 99),
      y: (unit.cell.y + rng.between(-reach, reach)).clamp(0, 69),
    }

    fog.set_tile(cell, Tile { ground: Height(rng.below(3)), wall: Height(rng.below(3)) })
    fog.tick()
    expect fog.report(0).newly_seen.list() == fog.report(1).newly_seen.list()
    expect fog.report(0).newly_hidden.list() == fog.report(1).newly_hidden.list()
    fog.remove_unit(newcomer)
  }
}

test "a slanting wall is mostly hidden from beside it" {
  var fog = Fog.new(12, 12, 1)
  for n in 0..12 { fog.set_tile(Cell { x: n, y: n }, Tile { wall: 2 }) }
  _ = fog.add_unit(Unit { team: 0, cell: Cell { x: 1, y: 0 }, range: 15 })
  fog.tick()
  expect fog.report(0).newly_seen.count() == 60
  for n in 0..12 {
    shown: Appearance = if n <= 2 { :visible(Tile { wall: 2 }) } else { :unexplored }
    expect fog.appearance(0, Cell { x: n, y: n }) == shown
  }

  expect fog.appearance(0, Cell { x: 0, y: 1 }) == :unexplored
}

test "a unit on high ground sees down, and is only seen from below at the edge" {
  var fog = Fog.new(9, 1, 2)
  for x in 4..=6 { fog.set_tile(at(x), Tile { ground: 2 }) }
  below = fog.add_unit(Unit { team: 0, cell: at(0), range: 8 })
  above = fog.add_unit(Unit { team: 1, cell: at(5), range: 8 })
  fog.tick()
  expect row_of_watchers(fog, 0) == [1, 1, 1, 1, 1, 0, 0, 0, 0]
  expect fog.enemies_in_view(0).is_empty()
  expect row_of_watchers(fog, 1) == [1, 1, 1, 1, 1, 1, 1, 1, 1]
  expect fog.report(1).spotted == [Sighting { id: below, team: 0, cell: at(0), tag: 0 }]

  move_and_tick(edit fog, above, 4)
  expect fog.report(0).spotted == [Sighting { id: above, team: 1, cell: at(4), tag: 0 }]
}
