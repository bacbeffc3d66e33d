// Loads saves that have a good envelope, around contents that no game wrote.

import bytes
import ../core/cells { Grid, Plane }
import ../core/save/envelope
import ../core/save/snapshot { KeptTile, SavedSlot, Snapshot }
import ../core/save/versions { PlainLayout, WaitingMapLayout, pack, unpack }
import ../core/units { id_of }
import ../fog { Cell, Fog, Limits, Sighting, Tile, Unit, UnitId }
import ./helpers { at }

fn load(saved: Snapshot) -> Fog { Fog.load(pack(saved)) }

// Team 0's scout, in slot 0, has gone from seeing 0 to 4 to seeing 8 to 12. It has lost the enemy
// in slot 1, at 0, and spotted those in slots 2 and 3. Slots 4 and 5 are empty.
fn real_game() -> Fog {
  var fog = Fog.new(30, 1, 2)
  scout = fog.add_unit(Unit { team: 0, cell: at(2), range: 2 })
  ids = [0, 9, 11, 20, 20].map(x => fog.add_unit(Unit { team: 1, cell: at(x), range: 0 }))
  fog.tick()
  fog.move_unit(scout, at(10))
  for id in ids[3..] { fog.remove_unit(id) }
  fog.tick()
  fog
}

fn snapshot_of(fog: Fog) -> Snapshot { unpack(fog.save()) }

fn real_snapshot() -> Snapshot { snapshot_of(real_game()) }

// Expects the real snapshot to load, and not once it has this change.
fn expect_refusal(change: fn(edit Snapshot)) {
  var saved = real_snapshot()
  expect load(saved) succeeds
  change(edit saved)
  expect load(saved) fails :damaged
}

test "contents that aren't a snapshot are refused" (contents: List<u8>) {
  expect Fog.load(envelope.seal(contents, each(u32(1), 2))) fails :damaged
}

test "contents of another version are refused, as are maps waiting for too many teams or too few" {
  save = real_game().save()
  plain = bytes.try_decode<PlainLayout>(envelope.open(save).0) else panic("it was just saved")
  with_maps = WaitingMapLayout { snapshot: plain, awaits_map: [false, true] }
  expect Fog.load(envelope.seal(bytes.encode(with_maps), 2)) succeeds
  expect Fog.load(envelope.seal(bytes.encode(with_maps), 1)) fails :damaged
  expect Fog.load(envelope.seal(bytes.encode(plain), 2)) fails :damaged

  awaits_map: List<Bool> = each([], [true], [true, false, false], [false, false, true])
  changed = WaitingMapLayout { ..with_maps, awaits_map }
  expect Fog.load(envelope.seal(bytes.encode(changed), 2)) fails :damaged
}

test "a map or a list of the wrong size is refused, before any memory is taken for it" {
  expect_refusal((edit saved) => { saved.width = 1 << 40 })
  expect_refusal((edit saved) => { (saved.width, saved.height) = (1 << 56, 1 << 56) })
  expect_refusal((edit saved) => saved.teams.clear())
  expect_refusal((edit saved) => saved.contents.push(0))
  expect_refusal((edit saved) => saved.now.walls.clear())
  expect_refusal((edit saved) => saved.at_last_tick.grounds.clear())
  expect_refusal((edit saved) => saved.at_last_tick.slots.truncate(5))
  expect_refusal((edit saved) => saved.teams[1].explored.words.clear())
  expect_refusal((edit saved) => saved.teams[1].newly_seen.words.clear())
  expect_refusal((edit saved) => saved.teams[1].newly_hidden.words.push(0))
  expect_refusal((edit saved) => saved.teams[0].places_in_view.truncate(4))
}

test "a map with more cells than an Int can count is over any limit" {
  var saved = real_snapshot()
  (saved.width, saved.height) = each((1 << 32, 1 << 32), (1 << 56, 1 << 56))
  limits = Limits { cells: Int.max_value(), teams: 2, units: 6, range: 2 }
  expect Fog.load_within(pack(saved), limits) fails :too_many_cells
}

test "a save can't ask for long views without being long itself" {
  var fog = Fog.new(64, 64, 1)
  for _ in 0..10 { _ = fog.add_unit(Unit { team: 0, cell: at(0), range: 0 }) }
  fog.tick()
  var saved = snapshot_of(fog)
  for edit slot in saved.at_last_tick.slots { slot.unit = Unit { team: 0, cell: at(0), range: 31 } }
  saved.teams[0].explored.words =
    List.filled_by(192, word => if 32 <= word < 160 { u32.max_value() } else { 0 })
  expect load(saved) fails :damaged
  saved.padding = List.filled(10 * 62, u8(0))
  expect load(saved) succeeds
}

test "a height above the limit is refused" {
  expect_refusal((edit saved) => { saved.now.grounds[25] = 128 })
  expect_refusal((edit saved) => { saved.at_last_tick.walls[25] = 255 })
}

test "a unit that's off the map or has no team is refused" {
  unit = each(Unit { team: 2, cell: at(0), range: 0 }, Unit { team: 0, cell: at(30), range: 0 })
  expect_refusal((edit saved) => { saved.now.slots[1].unit = unit })
  expect_refusal((edit saved) => { saved.at_last_tick.slots[1].unit = unit })
}

test "a save that would give out an id twice is refused" {
  expect_refusal((edit saved) => { saved.now.slots[4].generation = 0 })
  expect_refusal((edit saved) => { saved.at_last_tick.slots[4].generation = -1 })
  expect_refusal((edit saved) => {
    saved.now.slots[1].unit = none
    saved.vacant.push(1)
  })

  order: List<Size> = each([4], [4, 4], [4, 5, 5], [0, 4, 5], [4, 5, 6])
  expect_refusal((edit saved) => { saved.vacant = order })
}

test "a slot that has run out of ids isn't used again, and its game can still be saved" {
  var saved = real_snapshot()
  saved.now.slots[5].generation = Int.max_value() - 2
  var fog = load(saved), ids = Set<UnitId>()
  for _ in 0..4 {
    id = fog.add_unit(Unit { team: 0, cell: at(0), range: 0 })
    ids.add(id)
    fog.tick()
    fog = Fog.load(fog.save())
    fog.remove_unit(id)
    fog = Fog.load(fog.save())
    expect ids.all(gone => fog.unit(gone) is none)
  }

  expect ids.size == 4
}

test "a unit that couldn't be removed is refused, and so is a slot that would have one" {
  expect_refusal((edit saved) => { saved.now.slots[1].generation = Int.max_value() })
  expect_refusal((edit saved) => { saved.now.slots[5].generation = Int.max_value() })
}

fn flip(edit plane: Plane, x: Int) { plane.flip(Grid.new(32, 1).spot(at(x))) }

test "cells that don't fit what the team sees are refused" {
  expect_refusal((edit saved) => flip(edit saved.teams[0].explored, 10))
  expect_refusal((edit saved) => flip(edit saved.teams[0].explored, 30))
  expect_refusal((edit saved) => flip(edit saved.teams[0].newly_seen, 4))
  expect_refusal((edit saved) => flip(edit saved.teams[0].newly_hidden, 10))
  expect_refusal((edit saved) => flip(edit saved.teams[0].newly_hidden, 6))

  // These words are in the first margin, below the map and in the last margin.
  word = each(0, 33, 48)
  expect_refusal((edit saved) => { saved.teams[0].explored.words[word] = 1 })
}

test "a wall that's shown off the map, where it's unexplored or where it's seen through is refused" {
  kept = KeptTile { x: each(-1, 6, 11), y: 0, ground: 0, wall: 1, content: 0 }
  expect_refusal((edit saved) => saved.teams[0].kept_tiles.push(kept))
}

fn sighting(slot: Size, generation: Int, team: Int, x: Int) -> Sighting {
  Sighting { id: id_of(slot, generation), team, cell: at(x), tag: 0 }
}

test "enemies in view that aren't those on the visible cells are refused" {
  places: List<u32> = each(
    [0, 0, 0, 0, 0, 0],
    [0, 0, 1, 0, 0, 0],
    [0, 0, 1, 1, 0, 0],
    [0, 0, 1, 3, 0, 0],
    [0, 1, 0, 2, 0, 0],
    [0, 0, 1, 2, 0, 3],
  )

  expect_refusal((edit saved) => { saved.teams[0].places_in_view = places })
}

test "a memory that the team couldn't have is refused" {
  // They're on cells that are visible, unexplored and off the map, in view, the team's own, of no
  // other team, and with ids that haven't been given out.
  enemy = each(
    sighting(4, 0, 1, 10),
    sighting(4, 0, 1, 6),
    sighting(4, 0, 1, -1),
    sighting(2, 0, 1, 3),
    sighting(0, 0, 1, 3),
    sighting(4, 0, 0, 3),
    sighting(4, 0, 2, 3),
    sighting(4, 1, 1, 3),
    sighting(4, -1, 1, 3),
    sighting(6, 0, 1, 3),
  )

  var settled = real_snapshot()
  flip(edit settled.teams[0].newly_hidden, 3)
  settled.teams[0].remembered.push(sighting(4, 0, 1, 3))
  expect load(settled) succeeds
  settled.teams[0].remembered[1] = enemy
  expect load(settled) fails :damaged
}

test "a report that doesn't fit the enemies that the team knows is refused" {
  expect_refusal((edit saved) => saved.teams[0].spotted.push(sighting(2, 0, 1, 9)))
  expect_refusal((edit saved) => saved.teams[0].spotted.push(sighting(1, 0, 1, 0)))
  expect_refusal((edit saved) => saved.teams[0].lost.push(sighting(1, 0, 1, 0)))
  expect_refusal((edit saved) => saved.teams[0].lost.push(sighting(2, 0, 1, 3)))
  expect_refusal((edit saved) => saved.teams[0].lost.push(sighting(4, 0, 1, 10)))
  expect_refusal((edit saved) => saved.teams[0].lost.push(sighting(0, 0, 1, 30)))
  expect_refusal((edit saved) => saved.teams[0].lost.clear())
  expect_refusal((edit saved) => saved.teams[0].remembered.clear())
}

fn units_of(fog: Fog) -> Map<UnitId, Unit> {
  var units = Map<UnitId, Unit>()
  for slot, saved in snapshot_of(fog).now.slots {
    if saved.unit is some(unit) { units[id_of(slot, saved.generation)] = unit }
  }

  units
}

fn cells_of(fog: Fog) -> List<Cell> {
  List.filled_by(fog.width() * fog.height(), n => Cell { x: n % fog.width(), y: n / fog.width() })
}

// Expects all that a team is told to fit together, and to be saved and loaded as it is.
fn expect_sense(fog: Fog) {
  expect Fog.load(fog.save()).save() == fog.save()
  for team in 0..fog.team_count() {
    (report, in_view) = (fog.report(team), fog.enemies_in_view(team))
    remembered = fog.remembered_enemies(team)
    known = remembered + in_view
    expect Set.of(known.map(enemy => enemy.id)).size == known.size
    expect known.all(enemy => enemy.team != team and fog.is_explored(team, enemy.cell))
    expect in_view.all(enemy => fog.is_visible(team, enemy.cell))
    expect remembered.all(enemy => not fog.is_visible(team, enemy.cell))
    expect report.spotted.all(enemy => in_view.has(enemy))
    expect report.lost.all(enemy => in_view.all(other => other.id != enemy.id))
    expect report.newly_seen.list().all(cell => fog.is_visible(team, cell))
    expect report.newly_hidden.list().all(cell => fog.appearance(team, cell) is :remembered(_))
    for cell in cells_of(fog) {
      expect fog.is_visible(team, cell) == (fog.watchers(team, cell) > 0)
    }
  }
}

// Expects a tick to leave the teams seeing what they would in a new Fog with the same world.
fn expect_true_tick(edit fog: Fog) {
  var fresh = Fog.new(fog.width(), fog.height(), fog.team_count())
  for cell in cells_of(fog) {
    fresh.set_tile(cell, fog.tile(cell) else panic("it's on the map"))
  }

  for _, unit in units_of(fog) { _ = fresh.add_unit(unit) }
  fresh.tick()
  fog.tick()
  expect_sense(fog)
  for team in 0..fog.team_count() {
    expect fog.enemies_in_view(team).size == fresh.enemies_in_view(team).size
    for cell in cells_of(fog) {
      expect fog.watchers(team, cell) == fresh.watchers(team, cell)
      if fog.is_visible(team, cell) {
        expect fog.appearance(team, cell) == fresh.appearance(team, cell)
      }
    }
  }
}

// Replaces every unit with one of another team, which mustn't get an id that anyone has had.
fn expect_rules_kept(take fog: Fog) {
  expect_sense(fog)
  var given = Set.of(units_of(fog).keys())
  for team in 0..fog.team_count() {
    given.extend((fog.remembered_enemies(team) + fog.report(team).lost).map(enemy => enemy.id))
  }

  expect_true_tick(edit fog)
  for id, unit in units_of(fog) {
    heir = fog.add_unit(Unit { ..unit, team: (unit.team + 1) % fog.team_count() })
    expect not given.has(heir)
    given.add(heir)
    fog.remove_unit(id)
  }

  expect_true_tick(edit fog)
}

// The contents of the real game's save, with changes of each kind that the version has waiting.
fn busy_contents(version: u32) -> List<u8> {
  var fog = real_game()
  fog.set_tile(at(1), Tile { content: 3 })
  fog.set_tile(at(11), Tile { wall: 2 })
  fog.move_unit(id_of(0, 0), at(9))
  fog.remove_unit(id_of(2, 0))
  _ = fog.add_unit(Unit { team: 0, cell: at(20), range: 1 })
  if version == 2 { fog.give_map(0) }
  copy envelope.open(fog.save()).0
}

test "contents with any one byte changed are refused, or give a game that keeps the rules" {
  set_time_limit(120s)
  version = each(u32(1), 2)
  contents = busy_contents(version)
  step = each(u8(1), 2, 8, 23, 32, 255)
  var loaded = 0
  for place in 0..contents.size {
    var changed = copy contents
    changed[place] = contents[place] +% step
    fog = Fog.load(envelope.seal(changed, version)) catch :damaged { continue }
    expect_rules_kept(fog)
    loaded += 1
  }

  // Any byte will do for a cell's content.
  expect 30 < loaded < contents.size
}

test "contents with several bytes changed are refused, or give a game that keeps the rules" (
  changes: List<(u16, u8)>,
) {
  set_time_limit(120s)
  version = each(u32(1), 2)
  var contents = busy_contents(version)
  for (place, byte) in changes {
    var changed = copy contents
    changed[place % contents.size] = byte
    fog = Fog.load(envelope.seal(changed, version)) catch :damaged { continue }
    expect_rules_kept(fog)
    contents = changed
  }
}
