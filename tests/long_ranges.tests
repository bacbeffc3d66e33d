// Ranges that reach across the whole map, or past it, and what they cost.

import bytes
import random
import ../fog { Cell, Fog, Range, Tile, Unit, UnitId }
import ./helpers { at, xs }
import ./plain_sight

fn watched_from_corner(width: Int, height: Int, range: Range) -> (Fog, UnitId) {
  var fog = Fog.new(width, height, 1)
  id = fog.add_unit(Unit { team: 0, cell: Cell { x: 0, y: 0 }, range })
  fog.tick()
  (fog, id)
}

test "a unit sees all of a small map, and keeps the range that it was given" {
  set_time_limit(120s)
  (fog, id) = watched_from_corner(64, 64, 255)
  expect fog.report(0).newly_seen.count() == 4096
  expect fog.unit(id)?.range == 255 and Fog.load(fog.save()).unit(id)?.range == 255
}

test "it takes a range of 89 to see the far corner of a map of 64 x 64" {
  set_time_limit(120s)
  range = each(Range(88), 89)
  expect watched_from_corner(64, 64, range).0.is_visible(0, Cell { x: 63, y: 63 }) == (range == 89)
}

test "on a map that's narrow but long, sight goes as far as the range" {
  set_time_limit(120s)
  fog = watched_from_corner(300, 1, 255).0
  expect fog.is_visible(0, Cell { x: 255, y: 0 }) and not fog.is_visible(0, Cell { x: 256, y: 0 })
}

type SmallSide = Int where 1 <= it <= 48

// Returns all the memory that a fog holds, and whether its next tick would wake the other cores.
fn costs_of(fog: Fog) -> (Int, Bool) {
  (bytes.memory_size(fog) else panic("a fog can be measured"), fog.is_worth_threads())
}

// Returns the costs after each way in which a unit can get a range, and after each tick.
fn costs_of_range(land: Fog, cell: Cell, range: Range) -> List<(Int, Bool)> {
  unit = Unit { team: 0, cell, range }
  var added = copy land, updated = copy land
  _ = added.add_unit(unit)
  updated.update_unit(updated.add_unit(Unit { ..unit, range: 0 }), unit)

  var fogs = [added, updated], costs = List<(Int, Bool)>()
  for edit fog in fogs {
    costs.push(costs_of(fog))
    fog.tick()
    costs.push(costs_of(fog))
    costs.push(costs_of(Fog.load(fog.save())))
  }

  costs
}

test "a unit whose range is past the map costs what one that just spans it does" (
  width: SmallSide,
  height: SmallSide,
  range: Range,
  seed: u32,
) {
  set_time_limit(120s)
  var spanning = Range(0)
  while not plain_sight.is_in_range(at(0), spanning, Cell { x: width - 1, y: height - 1 }) {
    spanning += 1
  }

  var rng = random.new(seed), land = Fog.new(width, height, 1)
  cells = List.filled_by(9, _ => Cell { x: rng.below(width), y: rng.below(height) })
  for cell in cells[1..] { land.set_tile(cell, Tile { wall: 1 }) }
  expect costs_of_range(land, cells[0], max(range, spanning))
    == costs_of_range(land, cells[0], spanning)
}

test "a unit whose range is past the map sees a wall go up and come down, across a load" {
  var saved = watched_from_corner(16, 1, 255).0
  expect saved.report(0).newly_seen.count() == 16
  saved.set_tile(at(14), Tile { wall: 1 })

  var fog = Fog.load(saved.save())
  fog.tick()
  expect xs(fog.report(0).newly_hidden) == [15] and fog.report(0).newly_seen.is_empty()
  expect fog.appearance(0, at(14)) == :visible(Tile { wall: 1 })

  fog.set_tile(at(14), Tile {})
  fog.tick()
  expect xs(fog.report(0).newly_seen) == [15] and fog.report(0).newly_hidden.is_empty()
}
