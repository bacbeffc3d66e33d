// Loads the saves in version_1/ and version_2/, which another run wrote. Every later version has to
// load them too, so never write them again.

import bytes
import fog { Cell, Fog, Tile, Unit, UnitId }
import ./helpers { at }

const limits_save: [u8] = embed "version_1/limits.save"
const limits_id: [u8] = embed "version_1/limits.id"
const skirmish_save: [u8] = embed "version_1/skirmish.save"
const waiting_map_save: [u8] = embed "version_2/waiting_map.save"

test "a run that has made no other fog loads the largest tile and unit, and the unit's id" {
  set_time_limit(120s)
  var fog = Fog.load(limits_save)
  id = bytes.try_decode<UnitId>(limits_id) else panic("it's an id")
  expect (fog.width(), fog.height(), fog.team_count()) == (300, 1, 1)
  expect fog.tile(at(0)) == Tile { ground: 127, wall: 127, content: u32.max_value() }
  expect fog.unit(id)
    == Unit { team: 0, cell: at(0), range: 255, eye_height: 127, tag: u64.max_value() }
  for x in 0..300 { expect fog.is_visible(0, at(x)) == (x <= 255) }

  fog.move_unit(id, at(1))
  fog.tick()
  expect fog.report(0).newly_seen.list() == [at(256)] and fog.report(0).newly_hidden.is_empty()
}

// Returns the game that skirmish.save was written from. It has something in each part of the
// format.
fn skirmish() -> Fog {
  var fog = Fog.new(40, 20, 3)
  fog.set_tile(Cell { x: 3, y: 3 }, Tile { ground: 1, content: 5 })
  fog.set_tile(Cell { x: 33, y: 15 }, Tile { wall: 2 })
  scout = fog.add_unit(Unit { team: 0, cell: Cell { x: 2, y: 2 }, range: 3 })
  ids = [(1, 1), (4, 2), (30, 16), (32, 18), (20, 0), (21, 0), (22, 0)].map(((x, y)) => {
    fog.add_unit(Unit { team: 1 + x % 2, cell: Cell { x, y }, range: 2, tag: u64(x) })
  })

  fog.tick()
  fog.move_unit(scout, Cell { x: 31, y: 15 })
  fog.set_tile(Cell { x: 3, y: 3 }, Tile { content: 6 })
  for number in [5, 0, 4] { fog.remove_unit(ids[number]) }
  fog.tick()
  fog.move_unit(ids[2], Cell { x: 10, y: 10 })
  fog.move_unit(ids[1], Cell { x: 31, y: 17 })
  fog.move_unit(scout, Cell { x: 31, y: 16 })
  fog.tick()

  fog.set_tile(Cell { x: 33, y: 15 }, Tile { ground: 1 })
  fog.update_unit(ids[3], Unit { team: 0, cell: Cell { x: 39, y: 19 }, range: 20, eye_height: 1 })
  fog.remove_unit(ids[6])
  _ = fog.add_unit(Unit { team: 2, cell: Cell { x: 0, y: 19 }, range: 1 })
  fog
}

test "a save of version 1 is the game that it was written from, and goes on as that does" {
  var loaded = Fog.load(skirmish_save), played = skirmish()
  expect loaded.enemies_in_view(0).map(enemy => enemy.tag) == [32, 4]
  expect loaded.remembered_enemies(0).map(enemy => enemy.tag) == [1]
  expect loaded.appearance(0, Cell { x: 3, y: 3 }) == :remembered(Tile { ground: 1, content: 5 })
  expect loaded.save() == played.save()

  loaded.tick()
  played.tick()
  expect loaded.save() == played.save()
}

// Players compare their saves, so the bytes may only change along with the version.
test "the skirmish still saves as the same bytes" { expect skirmish().save() == skirmish_save }

test "a save of version 2 is the skirmish with a map waiting, which still saves as the same bytes" {
  var loaded = Fog.load(waiting_map_save), played = skirmish()
  played.give_map(1)
  expect played.save() == waiting_map_save and loaded.save() == waiting_map_save

  far = Cell { x: 39, y: 0 }
  expect not loaded.is_explored(1, far)
  loaded.tick()
  expect loaded.is_explored(1, far) and not loaded.is_explored(2, far)
}
