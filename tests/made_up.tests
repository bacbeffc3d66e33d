// Loads saves that have a good envelope, around contents that no game wrote.

import bytes
import ../core/cells { Grid, Plane }
import ../core/envelope
import ../core/snapshot { KeptTile, SavedSlot, Snapshot }
import ../core/units { id_of }
import ../fog { Cell, Fog, Sighting, Unit, UnitId }

fn at(x: Int) -> Cell { Cell { x, y: 0 } }

fn load(saved: Snapshot) -> Fog { Fog.load(envelope.seal(bytes.encode(saved))) }

// Team 0's scout, in slot 0, has gone from seeing 0 to 4 to seeing 8 to 12. It has lost the enemy
// in slot 1, at 0, and spotted those in slots 2 and 3. Slots 4 and 5 are empty.
fn real_snapshot() -> Snapshot {
  var fog = Fog.new(30, 1, 2)
  scout = fog.add_unit(Unit { team: 0, cell: at(2), range: 2 })
  ids = [0, 9, 11, 20, 20].map(x => fog.add_unit(Unit { team: 1, cell: at(x), range: 0 }))
  fog.tick()
  fog.move_unit(scout, at(10))
  for id in ids[3..] { fog.remove_unit(id) }
  fog.tick()
  bytes.try_decode<Snapshot>(envelope.open(fog.save())) else panic("it was just saved")
}

// Expects the real snapshot to load, and not once it has this change.
fn expect_refusal(change: fn(edit Snapshot)) {
  var saved = real_snapshot()
  expect load(saved) succeeds
  change(edit saved)
  expect load(saved) fails :damaged
}

test "contents that aren't a snapshot are refused" (contents: List<u8>) {
  expect Fog.load(envelope.seal(contents)) fails :damaged
}

test "a map or a list of the wrong size is refused, before any memory is taken for it" {
  expect_refusal((edit saved) => { saved.width = 1 << 40 })
  expect_refusal((edit saved) => { (saved.width, saved.height) = (1 << 56, 1 << 56) })
  expect_refusal((edit saved) => saved.teams.clear())
  expect_refusal((edit saved) => saved.contents.push(0))
  expect_refusal((edit saved) => saved.now.walls.clear())
  expect_refusal((edit saved) => saved.at_last_tick.grounds.clear())
  expect_refusal((edit saved) => saved.at_last_tick.slots.truncate(5))
  expect_refusal((edit saved) => saved.teams[1].explored.words.clear())
  expect_refusal((edit saved) => saved.teams[1].newly_seen.words.clear())
  expect_refusal((edit saved) => saved.teams[1].newly_hidden.words.push(0))
  expect_refusal((edit saved) => saved.teams[0].places_in_view.truncate(4))
}

test "a unit that's off the map or has no team is refused" {
  unit = each(Unit { team: 2, cell: at(0), range: 0 }, Unit { team: 0, cell: at(30), range: 0 })
  expect_refusal((edit saved) => { saved.now.slots[1].unit = unit })
  expect_refusal((edit saved) => { saved.at_last_tick.slots[1].unit = unit })
}

test "a save that would give out an id twice is refused" {
  expect_refusal((edit saved) => { saved.now.slots[4].generation = 0 })
  expect_refusal((edit saved) => { saved.at_last_tick.slots[4].generation = -1 })
  expect_refusal((edit saved) => {
    saved.now.slots[1].unit = none
    saved.vacant.push(1)
  })

  order: List<Size> = each([4], [4, 4], [4, 5, 5], [0, 4, 5], [4, 5, 6])
  expect_refusal((edit saved) => { saved.vacant = order })
}

test "a slot that has run out of ids isn't used again, and its game can still be saved" {
  var saved = real_snapshot()
  saved.now.slots[5].generation = Int.max_value() - 2
  var fog = load(saved), ids = Set<UnitId>()
  for _ in 0..4 {
    id = fog.add_unit(Unit { team: 0, cell: at(0), range: 0 })
    ids.add(id)
    fog.tick()
    fog = Fog.load(fog.save())
    fog.remove_unit(id)
    fog = Fog.load(fog.save())
    expect ids.all(gone => fog.unit(gone) is none)
  }

  expect ids.size == 4
}

test "a unit that couldn't be removed is refused, and so is a slot that would have one" {
  expect_refusal((edit saved) => { saved.now.slots[1].generation = Int.max_value() })
  expect_refusal((edit saved) => { saved.now.slots[5].generation = Int.max_value() })
}

fn flip(edit plane: Plane, x: Int) { plane.flip(Grid.new(32, 1).spot(at(x))) }

test "cells that don't fit what the team sees are refused" {
  expect_refusal((edit saved) => flip(edit saved.teams[0].explored, 10))
  expect_refusal((edit saved) => flip(edit saved.teams[0].explored, 30))
  expect_refusal((edit saved) => flip(edit saved.teams[0].newly_seen, 4))
  expect_refusal((edit saved) => flip(edit saved.teams[0].newly_hidden, 10))
  expect_refusal((edit saved) => flip(edit saved.teams[0].newly_hidden, 6))

  // These words are in the first margin, below the map and in the last margin.
  word = each(0, 33, 48)
  expect_refusal((edit saved) => { saved.teams[0].explored.words[word] = 1 })
}

test "a wall that's shown off the map, where it's unexplored or where it's seen through is refused" {
  kept = KeptTile { x: each(-1, 6, 11), y: 0, ground: 0, wall: 1, content: 0 }
  expect_refusal((edit saved) => saved.teams[0].kept_tiles.push(kept))
}

fn sighting(slot: Size, generation: Int, team: Int, x: Int) -> Sighting {
  Sighting { id: id_of(slot, generation), team, cell: at(x), tag: 0 }
}

test "enemies in view that aren't those on the visible cells are refused" {
  places: List<u32> = each(
    [0, 0, 0, 0, 0, 0],
    [0, 0, 1, 0, 0, 0],
    [0, 0, 1, 1, 0, 0],
    [0, 0, 1, 3, 0, 0],
    [0, 1, 0, 2, 0, 0],
    [0, 0, 1, 2, 0, 3],
  )

  expect_refusal((edit saved) => { saved.teams[0].places_in_view = places })
}

test "a memory that the team couldn't have is refused" {
  // They're on cells that are visible, unexplored and off the map, in view, the team's own, of no
  // other team, and with ids that haven't been given out.
  enemy = each(
    sighting(4, 0, 1, 10),
    sighting(4, 0, 1, 6),
    sighting(4, 0, 1, -1),
    sighting(2, 0, 1, 3),
    sighting(0, 0, 1, 3),
    sighting(4, 0, 0, 3),
    sighting(4, 0, 2, 3),
    sighting(4, 1, 1, 3),
    sighting(4, -1, 1, 3),
    sighting(6, 0, 1, 3),
  )

  var settled = real_snapshot()
  flip(edit settled.teams[0].newly_hidden, 3)
  settled.teams[0].remembered.push(sighting(4, 0, 1, 3))
  expect load(settled) succeeds
  settled.teams[0].remembered[1] = enemy
  expect load(settled) fails :damaged
}

test "a report that doesn't fit the enemies that the team knows is refused" {
  expect_refusal((edit saved) => saved.teams[0].spotted.push(sighting(2, 0, 1, 9)))
  expect_refusal((edit saved) => saved.teams[0].spotted.push(sighting(1, 0, 1, 0)))
  expect_refusal((edit saved) => saved.teams[0].lost.push(sighting(1, 0, 1, 0)))
  expect_refusal((edit saved) => saved.teams[0].lost.push(sighting(2, 0, 1, 3)))
  expect_refusal((edit saved) => saved.teams[0].lost.push(sighting(4, 0, 1, 10)))
  expect_refusal((edit saved) => saved.teams[0].lost.push(sighting(0, 0, 1, 30)))
  expect_refusal((edit saved) => saved.teams[0].lost.clear())
  expect_refusal((edit saved) => saved.teams[0].remembered.clear())
}
