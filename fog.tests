import random
import ./tests/helpers { at, first_contact, move_and_tick, xs }
import ./tests/plain_sight

fn Fog.row_of_watchers(self, team: Int) -> List<Int> {
  List.filled_by(@width(), x => @watchers(team, at(x)))
}

test "a cell stays visible until its last watcher has gone" {
  var fog = Fog.new(7, 1, 2)
  left = fog.add_unit(Unit { team: 0, cell: at(1), range: 2 })
  right = fog.add_unit(Unit { team: 0, cell: at(4), range: 1 })
  fog.tick()
  expect fog.row_of_watchers(0) == [1, 1, 1, 2, 1, 1, 0]
  expect fog.row_of_watchers(1) == [0, 0, 0, 0, 0, 0, 0]

  fog.remove_unit(left)
  fog.tick()
  expect fog.is_visible(0, at(3)) and xs(fog.report(0).newly_hidden) == [0, 1, 2]

  fog.remove_unit(right)
  fog.tick()
  expect not fog.is_visible(0, at(3)) and xs(fog.report(0).newly_hidden) == [3, 4, 5]
  expect fog.is_explored(0, at(3))
    and not fog.is_explored(0, at(6))
    and not fog.is_explored(1, at(3))
}

test "a step reports the cells at each end, and the next tick reports nothing" {
  var fog = Fog.new(130, 1, 1)
  scout = fog.add_unit(Unit { team: 0, cell: at(61), range: 2 })
  fog.tick()
  fog.move_unit(scout, at(63))
  fog.tick()
  expect xs(fog.report(0).newly_seen) == [64, 65] and xs(fog.report(0).newly_hidden) == [59, 60]
  fog.tick()
  expect fog.report(0).newly_seen.is_empty() and fog.report(0).newly_hidden.is_empty()
}

test "units that change places report nothing, and nor does a move that's undone" {
  var fog = Fog.new(30, 1, 1)
  a = fog.add_unit(Unit { team: 0, cell: at(2), range: 2 })
  b = fog.add_unit(Unit { team: 0, cell: at(12), range: 2 })
  fog.tick()
  fog.move_unit(a, at(25))
  fog.move_unit(a, at(12))
  fog.move_unit(b, at(2))
  fog.tick()
  expect fog.report(0).newly_seen.is_empty() and fog.report(0).newly_hidden.is_empty()
  expect not fog.is_explored(0, at(25))
}

test "a unit that changes sides takes its view along" {
  var fog = Fog.new(3, 1, 2)
  spy = fog.add_unit(Unit { team: 0, cell: at(0), range: 1 })
  fog.tick()
  fog.update_unit(spy, Unit { team: 1, cell: at(0), range: 1 })
  fog.tick()
  expect fog.row_of_watchers(0) == [0, 0, 0] and fog.row_of_watchers(1) == [1, 1, 0]
}

test "a unit that stands still sees a gate close and open" {
  var fog = Fog.new(5, 1, 1)
  _ = fog.add_unit(Unit { team: 0, cell: at(0), range: 4 })
  fog.tick()
  fog.set_tile(at(2), Tile { wall: 1 })
  fog.tick()
  expect xs(fog.report(0).newly_hidden) == [3, 4]
  fog.set_tile(at(2), Tile {})
  fog.tick()
  expect xs(fog.report(0).newly_seen) == [3, 4]
}

test "a unit's eye is as high as its ground and its own height together" {
  var fog = Fog.new(4, 1, 1)
  fog.set_tile(at(0), Tile { wall: 127 })
  fog.set_tile(at(2), Tile { ground: 127, wall: 127 })
  _ = fog.add_unit(Unit { team: 0, cell: at(0), range: 4, eye_height: 127 })
  fog.tick()
  expect fog.row_of_watchers(0) == [1, 1, 1, 0]

  // The top of the unit's cell stays where it was.
  fog.set_tile(at(0), Tile { ground: 127 })
  fog.tick()
  expect fog.row_of_watchers(0) == [1, 1, 1, 1]
}

test "removing a unit restores the counts, though a wall went up while it watched" {
  var fog = Fog.new(6, 1, 1)
  _ = fog.add_unit(Unit { team: 0, cell: at(5), range: 1 })
  fog.tick()
  before = fog.row_of_watchers(0)
  visitor = fog.add_unit(Unit { team: 0, cell: at(0), range: 5 })
  fog.tick()
  fog.set_tile(at(1), Tile { wall: 1 })
  if each(true, false) { fog.tick() }
  fog.remove_unit(visitor)
  fog.tick()
  expect fog.row_of_watchers(0) == before
}

test "a change that's refused has no effect" {
  var fog = Fog.new(3, 1, 2)
  unit = Unit { team: 1, cell: at(0), range: 0 }
  gone = fog.add_unit(unit)
  fog.remove_unit(gone)
  heir = fog.add_unit(unit)
  outside = each(at(-1), at(3), Cell { x: 0, y: 1 }, at(Int.min_value()), at(Int.max_value()))
  team = each(-1, 2)

  expect fog.add_unit(Unit { ..unit, cell: outside }) fails Problem.off_map(outside)
  expect fog.add_unit(Unit { ..unit, team }) fails Problem.no_such_team(team)
  expect fog.move_unit(heir, outside) fails Problem.off_map(outside)
  expect fog.update_unit(heir, Unit { ..unit, cell: outside }) fails Problem.off_map(outside)
  expect fog.update_unit(heir, Unit { ..unit, team }) fails Problem.no_such_team(team)
  expect fog.set_tile(outside, Tile { wall: 1 }) fails Problem.off_map(outside)
  expect fog.move_unit(gone, at(1)) fails :no_such_unit
  expect fog.update_unit(gone, unit) fails :no_such_unit
  expect fog.remove_unit(gone) fails :no_such_unit

  fog.tick()
  expect fog.unit(gone) is none and fog.unit(heir) == unit
  expect fog.row_of_watchers(1) == [1, 0, 0]
  expect not fog.is_visible(1, outside) and not fog.is_explored(1, outside)
  expect fog.appearance(1, outside) == :unexplored
  expect fog.watchers(1, outside) == 0 and fog.tile(outside) is none
}

test "an enemy is reported once as it comes into view, and once as it leaves" {
  var fog = Fog.new(9, 1, 2)
  _ = fog.add_unit(Unit { team: 0, cell: at(0), range: 3 })
  _ = fog.add_unit(Unit { team: 0, cell: at(1), range: 0 })
  id = fog.add_unit(Unit { team: 1, cell: at(4), range: 0, tag: 7 })
  fog.tick()
  expect fog.enemies_in_view(0).is_empty() and fog.report(0).spotted.is_empty()

  fog.move_unit(id, at(3))
  fog.tick()
  expect fog.report(0).spotted == [Sighting { id, team: 1, cell: at(3), tag: 7 }]
  expect fog.enemies_in_view(1).is_empty()

  fog.move_unit(id, at(2))
  fog.tick()
  last_seen = Sighting { id, team: 1, cell: at(2), tag: 7 }
  expect fog.report(0).spotted.is_empty() and fog.enemies_in_view(0) == [last_seen]

  fog.move_unit(id, at(8))
  fog.tick()
  expect fog.report(0).lost == [last_seen] and fog.enemies_in_view(0).is_empty()
}

test "an enemy that takes another's slot and cell is a new enemy" {
  var fog = Fog.new(2, 1, 2)
  _ = fog.add_unit(Unit { team: 0, cell: at(0), range: 1 })
  enemy = Unit { team: 1, cell: at(1), range: 0 }
  first = fog.add_unit(enemy)
  fog.tick()
  fog.remove_unit(first)
  second = fog.add_unit(enemy)
  fog.tick()
  expect fog.report(0).lost.map(unit => unit.id) == [first]
  expect fog.report(0).spotted.map(unit => unit.id) == [second]
}

const farm = Tile { content: 1 }
const ruin = Tile { content: 2 }
const fort = Tile { wall: 3, content: 3 }

test "a hidden cell shows what each team last saw there, until it looks again" {
  var fog = Fog.new(9, 1, 3)
  fog.set_tile(at(0), farm)
  early = fog.add_unit(Unit { team: 0, cell: at(1), range: 1 })
  late = fog.add_unit(Unit { team: 1, cell: at(1), range: 1 })
  fog.tick()

  // The farm burns in the very tick in which the first team leaves.
  fog.set_tile(at(0), ruin)
  fog.move_unit(early, at(8))
  expect fog.appearance(0, at(0)) == :visible(farm)
  fog.tick()
  expect fog.appearance(1, at(0)) == :visible(ruin)
  fog.move_unit(late, at(5))
  fog.tick()
  fog.set_tile(at(0), fort)
  fog.tick()
  expect fog.appearance(0, at(0)) == :remembered(farm)
  expect fog.appearance(1, at(0)) == :remembered(ruin)
  expect fog.appearance(2, at(0)) == :unexplored

  fog.move_unit(early, at(1))
  fog.tick()
  expect fog.appearance(0, at(0)) == :visible(fort)
  expect fog.appearance(1, at(0)) == :remembered(ruin)
}

test "an enemy is remembered where it stood, until that cell is seen again" {
  var fog = Fog.new(9, 1, 2)
  scout = fog.add_unit(Unit { team: 0, cell: at(1), range: 1 })
  id = fog.add_unit(Unit { team: 1, cell: at(0), range: 0, tag: 7 })
  fog.tick()
  fog.move_unit(scout, at(8))
  fog.tick()
  fog.remove_unit(id)
  fog.tick()
  expect fog.remembered_enemies(0) == [Sighting { id, team: 1, cell: at(0), tag: 7 }]
  fog.move_unit(scout, at(1))
  fog.tick()
  expect fog.remembered_enemies(0).is_empty()
}

test "an enemy that's seen to walk away isn't remembered" {
  var fog = Fog.new(9, 1, 2)
  _ = fog.add_unit(Unit { team: 0, cell: at(0), range: 1 })
  id = fog.add_unit(Unit { team: 1, cell: at(1), range: 0 })
  fog.tick()
  fog.move_unit(id, at(2))
  fog.tick()
  expect fog.remembered_enemies(0).is_empty()
}

test "an enemy that follows at the edge of sight is only remembered once it's lost" {
  var (fog, scout, id) = first_contact()
  for x in 1..=10 {
    fog.move_unit(scout, at(x + 2))
    move_and_tick(edit fog, id, x)
    expect fog.enemies_in_view(0) == [Sighting { id, team: 1, cell: at(x), tag: 7 }]
    expect fog.report(0).spotted.is_empty() and fog.report(0).lost.is_empty()
    expect fog.remembered_enemies(0).is_empty()
  }

  move_and_tick(edit fog, scout, 13)
  last_seen = Sighting { id, team: 1, cell: at(10), tag: 7 }
  expect fog.report(0).lost == [last_seen] and fog.remembered_enemies(0) == [last_seen]
}

test "an enemy that's seen elsewhere is forgotten where it was, but the tile there isn't" {
  var (fog, scout, id) = first_contact()
  move_and_tick(edit fog, scout, 10)
  expect fog.remembered_enemies(0) == [Sighting { id, team: 1, cell: at(0), tag: 7 }]

  fog.set_tile(at(0), Tile { content: 6 })
  fog.update_unit(id, Unit { team: 1, cell: at(12), range: 0, tag: 8 })
  fog.tick()
  last_seen = Sighting { id, team: 1, cell: at(12), tag: 8 }
  expect fog.report(0).spotted == [last_seen] and fog.remembered_enemies(0).is_empty()
  expect fog.appearance(0, at(0)) == :remembered(Tile { content: 5 })

  move_and_tick(edit fog, scout, 5)
  expect fog.remembered_enemies(0) == [last_seen]
}

test "a memory that has ended doesn't come back when the enemy is lost again" {
  var (fog, scout, id) = first_contact()
  move_and_tick(edit fog, scout, 10)
  move_and_tick(edit fog, id, 12)
  move_and_tick(edit fog, id, 20)
  expect fog.report(0).lost == [Sighting { id, team: 1, cell: at(12), tag: 7 }]
  expect fog.remembered_enemies(0).is_empty()
}

test "a memory outlasts a hidden move, another team's sighting and a removal" {
  var (fog, scout, id) = first_contact()
  last_seen = Sighting { id, team: 1, cell: at(0), tag: 7 }
  move_and_tick(edit fog, scout, 10)
  _ = fog.add_unit(Unit { team: 2, cell: at(21), range: 2 })
  move_and_tick(edit fog, id, 20)
  expect fog.report(2).spotted == [Sighting { ..last_seen, cell: at(20) }]
  expect fog.remembered_enemies(0) == [last_seen]

  fog.remove_unit(id)
  fog.tick()
  expect fog.remembered_enemies(0) == [last_seen]
  move_and_tick(edit fog, scout, 2)
  expect fog.remembered_enemies(0).is_empty()
}

test "an enemy that joins the team is forgotten at the next tick" {
  var (fog, scout, id) = first_contact()
  move_and_tick(edit fog, scout, 10)
  fog.update_unit(id, Unit { team: 0, cell: at(20), range: 0, tag: 7 })
  expect fog.remembered_enemies(0) == [Sighting { id, team: 1, cell: at(0), tag: 7 }]
  fog.tick()
  expect fog.remembered_enemies(0).is_empty()
}

test "the order of the remembered enemies doesn't depend on when they were lost" {
  var fog = Fog.new(30, 1, 2)
  scout = fog.add_unit(Unit { team: 0, cell: at(29), range: 0 })
  ids = [0, 1, 2].map(x => fog.add_unit(Unit { team: 1, cell: at(x), range: 0 }))
  for x in each([0, 1, 2], [2, 1, 0], [1, 2, 0]) { move_and_tick(edit fog, scout, x) }
  move_and_tick(edit fog, scout, 29)
  expect fog.remembered_enemies(0).map(enemy => enemy.id) == ids
}

const tree = Tile { wall: 1 }

// Returns the map as a team knows it, with # for a visible tree, . for any other visible cell, -
// for one that's remembered and ? for one that's unexplored.
fn Fog.picture(self, team: Int) -> List<Text> {
  List.filled_by(@height(), y => {
    var line = ""
    for x in 0..@width() {
      line.add(match @appearance(team, Cell { x, y }) {
        :visible(tile) => if tile == tree { "#" } else { "." }
        :remembered(_) => "-"
        :unexplored => "?"
      })
    }

    line
  })
}

test "units that touch at a corner see each other past one tree, but not between two" {
  var fog = Fog.new(5, 5, 2)
  fog.set_tile(Cell { x: 3, y: 2 }, tree)
  sightings = [(0, Cell { x: 2, y: 2 }), (1, Cell { x: 3, y: 3 })].map(((team, cell)) => {
    Sighting { id: fog.add_unit(Unit { team, cell, range: 3 }), team, cell, tag: 0 }
  })

  fog.tick()
  for team in 0..2 { expect fog.report(team).spotted == [sightings[1 - team]] }
  expect fog.picture(0) == ["....?", "....?", "...#?", "....?", "....?"]

  fog.set_tile(Cell { x: 2, y: 3 }, tree)
  fog.tick()
  for team in 0..2 {
    expect fog.report(team).lost == [sightings[1 - team]]
    expect fog.remembered_enemies(team) == [sightings[1 - team]]
  }

  expect fog.picture(0) == ["....?", "....?", "...#?", "..#-?", "----?"]
}

test "an open cell at a unit's corner shows the tree behind it, if that's in range" {
  (range, expected) = each(
    (Range(3), ["....?", "....?", "...#?", "....#", "....?"]),
    (1, ["?????", "?...?", "?..#?", "?...?", "?????"]),
    (0, ["?????", "?????", "??.??", "?????", "?????"]),
  )

  var fog = Fog.new(5, 5, 1)
  fog.set_tile(Cell { x: 3, y: 2 }, tree)
  fog.set_tile(Cell { x: 4, y: 3 }, tree)
  _ = fog.add_unit(Unit { team: 0, cell: Cell { x: 2, y: 2 }, range })
  fog.tick()
  expect fog.picture(0) == expected.map(line => copy line)
}

test "a room's corners aren't seen from its floor, and nor is a tower on one" {
  var fog = Fog.new(9, 9, 2)
  for n in 1..=7 {
    for (x, y) in [(n, 1), (n, 7), (1, n), (7, n)] { fog.set_tile(Cell { x, y }, Tile { wall: 2 }) }
  }

  scout = fog.add_unit(Unit { team: 0, cell: Cell { x: 4, y: 4 }, range: 15 })
  tower = fog.add_unit(Unit { team: 1, cell: Cell { x: 1, y: 1 }, range: 15, eye_height: 2 })
  fog.tick()
  expect fog.picture(0) == [
    "?????????",
    "??.....??",
    "?.......?",
    "?.......?",
    "?.......?",
    "?.......?",
    "?.......?",
    "??.....??",
    "?????????",
  ]

  expect fog.report(0).spotted.is_empty()
  expect fog.report(1).spotted.map(enemy => enemy.id) == [scout]

  move_and_tick(edit fog, scout, 0)
  expect fog.report(0).spotted.map(enemy => enemy.id) == [tower]
}

test "an aircraft behind a low wall sees a scout that can't see it" {
  var fog = Fog.new(7, 1, 2)
  fog.set_tile(at(3), Tile { wall: 1 })
  scout = fog.add_unit(Unit { team: 0, cell: at(2), range: 15 })
  _ = fog.add_unit(Unit { team: 1, cell: at(4), range: 15, eye_height: 100 })
  fog.tick()
  expect fog.enemies_in_view(0).is_empty()
  expect fog.enemies_in_view(1).map(enemy => enemy.id) == [scout]
}

test "a refusal says what was wrong" {
  expect "{Problem.off_map(at(-1))}" == "the cell (-1, 0) is off the map"
  expect "{Problem.no_such_team(2)}" == "there's no team 2"
  expect "{Problem.no_such_unit}" == "the unit has been removed"
}

test "a move of any length leaves just the counts that a unit added there would have" {
  (range, next_range) =
    each((Range(0), Range(0)), (9, 9), (14, 14), (15, 15), (14, 3), (3, 15), (15, 16), (16, 15))
  (dx, dy) =
    each((1, 0), (-1, 1), (0, -1), (2, 2), (6, -6), (-7, 7), (0, 15), (-15, -15), (16, 0), (0, -16))
  start = Unit { team: 0, cell: Cell { x: 33, y: 17 }, range }
  end = Unit { team: 0, cell: Cell { x: 33 + dx, y: 17 + dy }, range: next_range }

  // The units on either side of it in the list have views that fill their squares.
  var moved = Fog.new(66, 36, 2), added = Fog.new(66, 36, 2)
  ids = [1, 0, 1].map(team => moved.add_unit(Unit {
    ..start,
    team,
    range: if team == 0 { range } else { 15 },
  }))

  moved.tick()
  moved.update_unit(ids[1], end)
  moved.tick()
  _ = added.add_unit(end)
  added.tick()
  for y in 0..36 {
    for x in 0..66 {
      expect moved.watchers(0, Cell { x, y }) == added.watchers(0, Cell { x, y })
    }
  }
}

test "each of many teams follows each of many enemies" {
  var fog = Fog.new(200, 1, 19)
  ids = List.filled_by(200, x => fog.add_unit(Unit {
    team: x % 19,
    cell: at(x),
    range: 2,
    tag: u64(x),
  }))

  var places = List.filled_by(200, x => x)
  for step in 1..6 {
    fog.tick()
    for team in 0..19 {
      expected = List
        .filled_by(200, n => Sighting {
          id: ids[n],
          team: n % 19,
          cell: at(places[n]),
          tag: u64(n),
        })
        .filter(unit => unit.team != team and fog.is_visible(team, unit.cell))
      expect fog.enemies_in_view(team).sorted_by(unit => unit.tag) == expected
    }

    for n in step..200 by 3 {
      places[n] = (places[n] + step) % 200
      fog.move_unit(ids[n], at(places[n]))
    }
  }
}

test "a cell only keeps the enemies that it had when it was last hidden, however often that is" {
  var fog = Fog.new(40, 1, 2)
  scout = fog.add_unit(Unit { team: 0, cell: at(39), range: 3 })
  var latest = Map<Int, List<u64>>()
  for round in 0..200 {
    x = 8 * (round * round % 7 % 4)
    tags = List.filled_by(round % 5, n => u64(10 * round + n))
    ids = tags.map(tag => fog.add_unit(Unit { team: 1, cell: at(x), range: 0, tag }))
    fog.move_unit(scout, at(x + 1))
    fog.tick()
    fog.move_unit(scout, at(39))
    for id in ids { fog.remove_unit(id) }
    fog.tick()

    latest[x] = tags
    expect fog.remembered_enemies(0).map(enemy => enemy.tag).sorted()
      == latest.values().flatten().sorted()
  }
}

test "a unit that stands still sees what a newcomer would, whichever height changes" (seed: u32) {
  var rng = random.new(seed), fog = Fog.new(100, 70, 2)
  unit = Unit {
    team: 0,
    cell: Cell { x: rng.below(100), y: rng.below(70) },
    range: Range(if rng.chance(0.7) { rng.between(14, 18) } else { rng.below(60) }),
    eye_height: Height(rng.below(3)),
  }

  _ = fog.add_unit(unit)
  for _ in 0..12 {
    newcomer = fog.add_unit(Unit { ..unit, team: 1 })
    reach = if rng.chance(0.2) { 0 } else { unit.range }
    cell = Cell {
      x: (unit.cell.x + rng.between(-reach, reach)).clamp(0, 99),
      y: (unit.cell.y + rng.between(-reach, reach)).clamp(0, 69),
    }

    fog.set_tile(cell, Tile { ground: Height(rng.below(3)), wall: Height(rng.below(3)) })
    fog.tick()
    expect fog.report(0).newly_seen.list() == fog.report(1).newly_seen.list()
    expect fog.report(0).newly_hidden.list() == fog.report(1).newly_hidden.list()
    fog.remove_unit(newcomer)
  }
}

type SmallSide = Int where 1 <= it <= 48

// Returns all the memory that a fog holds, and whether its next tick would wake the other cores.
fn Fog.costs(self) -> (Int, Bool) {
  (bytes.memory_size(self) else panic("a fog can be measured"), @is_worth_threads())
}

// Returns the costs after each way in which a unit can get a range, and after each tick.
fn costs_of_range(land: Fog, cell: Cell, range: Range) -> List<(Int, Bool)> {
  unit = Unit { team: 0, cell, range }
  var added = copy land, updated = copy land
  _ = added.add_unit(unit)
  updated.update_unit(updated.add_unit(Unit { ..unit, range: 0 }), unit)

  var fogs = [added, updated], costs = List<(Int, Bool)>()
  for edit fog in fogs {
    costs.push(fog.costs())
    fog.tick()
    costs.push(fog.costs())
    costs.push(Fog.load(fog.save()).costs())
  }

  costs
}

test "a unit whose range is past the map costs what one that just spans it does" (
  width: SmallSide,
  height: SmallSide,
  range: Range,
  seed: u32,
) {
  set_time_limit(120s)
  var spanning = Range(0)
  while not plain_sight.is_in_range(at(0), spanning, Cell { x: width - 1, y: height - 1 }) {
    spanning += 1
  }

  var rng = random.new(seed), land = Fog.new(width, height, 1)
  cells = List.filled_by(9, _ => Cell { x: rng.below(width), y: rng.below(height) })
  for cell in cells[1..] { land.set_tile(cell, tree) }
  expect costs_of_range(land, cells[0], max(range, spanning))
    == costs_of_range(land, cells[0], spanning)
}
