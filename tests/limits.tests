// Loads saves within a game's limits.

import ../core/save/envelope
import ../fog { Cell, Fog, Limits, LoadProblem, OverLimit, Range, Unit, UnitId }

// The small game is exactly at each of these.
const exact = Limits { cells: 60, teams: 2, units: 3, range: 5 }
const nothing = Limits { cells: 0, teams: 0, units: 0, range: 0 }

fn unit_with(range: Range) -> Unit { Unit { team: range % 2, cell: Cell { x: 4, y: 3 }, range } }

// Returns a game that has had a tick, and the ids of its units, whose ranges are 2, 3 and 5.
fn small_game(has_map_waiting: Bool = true) -> (Fog, List<UnitId>) {
  var fog = Fog.new(10, 6, 2)
  ids = [Range(2), 3, 5].map(range => fog.add_unit(unit_with(range)))
  fog.tick()
  if has_map_waiting { fog.give_map(0) }
  (fog, ids)
}

test "a save that's exactly at every limit loads, and may then outgrow them" {
  save = small_game().0.save()
  var fog = Fog.load_within(save, exact)
  expect fog.save() == save

  id = fog.add_unit(unit_with(9))
  fog.tick()
  expect fog.unit(id) == unit_with(9) and fog.watchers(1, Cell { x: 4, y: 3 }) == 3
}

test "a save that's just over any one limit is refused" {
  save = small_game().0.save()
  expect Fog.load_within(save, Limits { ..exact, cells: 59 }) fails :too_many_cells
  expect Fog.load_within(save, Limits { ..exact, teams: 1 }) fails :too_many_teams
  expect Fog.load_within(save, Limits { ..exact, units: 2 }) fails :too_many_units
  expect Fog.load_within(save, Limits { ..exact, range: 4 }) fails :range_too_long
}

test "the units of the last tick and those of now are counted separately, and empty slots aren't" {
  var (fog, ids) = small_game()
  fog.remove_unit(ids[2])
  expect Fog.load_within(fog.save(), Limits { ..exact, units: 2 }) fails :too_many_units
  expect Fog.load_within(fog.save(), Limits { ..exact, range: 4 }) fails :range_too_long
  expect Fog.load_within(fog.save(), exact) succeeds

  recruits = List.filled_by(2, _ => fog.add_unit(unit_with(1)))
  expect Fog.load_within(fog.save(), exact) fails :too_many_units
  expect Fog.load_within(fog.save(), Limits { ..exact, units: 4 }) succeeds

  for id in recruits + [ids[1]] { fog.remove_unit(id) }
  fog.tick()
  expect Fog.load_within(fog.save(), Limits { ..exact, units: 1, range: 2 }) succeeds
}

test "a range that reaches past the map counts in full, even before its first tick" {
  set_time_limit(120s)
  var fog = Fog.new(64, 64, 1)
  _ = fog.add_unit(Unit { team: 0, cell: Cell { x: 0, y: 0 }, range: 255 })
  if each(true, false) { fog.tick() }
  limits = Limits { cells: 4096, teams: 1, units: 1, range: 255 }
  expect Fog.load_within(fog.save(), limits) succeeds
  expect Fog.load_within(fog.save(), Limits { ..limits, range: 254 }) fails :range_too_long
}

fn with_byte_changed(save: [u8], place: Int) -> List<u8> {
  var changed = copy save
  changed[place] ^= 1
  changed
}

test "bytes that aren't a whole save of a known version get the same problem with any limits" {
  set_time_limit(120s)
  save = small_game().0.save()
  limits = each(exact, Limits { ..exact, teams: 1 }, nothing)
  expect Fog.load_within("hello", limits) fails :not_a_save
  expect Fog.load_within(save + [0], limits) fails :damaged
  expect Fog.load_within(
    envelope.seal(envelope.open(save).0, 3),
    limits,
  ) fails LoadProblem.later_version(3)

  for place in 0..save.size {
    for broken in [copy save[..place], with_byte_changed(save, place)] {
      // The first eight bytes say that it's a save.
      if place < 8 {
        expect Fog.load_within(broken, limits) fails :not_a_save
      } else {
        expect Fog.load_within(broken, limits) fails :damaged
      }
    }
  }
}

test "a save that's over several limits is refused for the first of cells, teams, units and range" {
  save = small_game(has_map_waiting: each(false, true)).0.save()
  var limits = Limits { cells: 59, teams: 1, units: 2, range: 4 }
  expect Fog.load_within(save, limits) fails :too_many_cells
  limits.cells = 60
  expect Fog.load_within(save, limits) fails :too_many_teams
  limits.teams = 2
  expect Fog.load_within(save, limits) fails :too_many_units
  limits.units = 3
  expect Fog.load_within(save, limits) fails :range_too_long
}

test "removed units count against the limits until the next tick, and then none need be allowed" {
  var (fog, ids) = small_game(has_map_waiting: each(false, true))
  for id in ids { fog.remove_unit(id) }
  no_units = Limits { ..exact, units: 0, range: 0 }
  expect Fog.load_within(fog.save(), no_units) fails :too_many_units
  fog.tick()
  expect Fog.load_within(fog.save(), no_units) succeeds
}

test "a save's refusal names the limit that it's over" {
  expect OverLimit.all.map(problem => "{problem}")
    == ["cells", "teams", "units", "range"].map(name => "the save is over the limit on {name}")
}
