// Writes ids as a game would, in a record of its own. It only uses what the package's users can.

import bytes
import fog { Cell, Fog, Unit, UnitId }
import json { Json }

data Roster is Json { living: UnitId, dead: UnitId }

const soldier = Unit { team: 0, cell: Cell { x: 0, y: 0 }, range: 1 }

test "an id reads back as it was written, in bytes or in JSON" {
  var fog = Fog.new(3, 1, 1)
  dead = fog.add_unit(soldier)
  fog.remove_unit(dead)
  roster = Roster { living: fog.add_unit(soldier), dead }

  expect json.try_decode<Roster>(json.encode(roster)) == roster
  for id in [roster.living, roster.dead] { expect bytes.try_decode<UnitId>(bytes.encode(id)) == id }
}

test "an id that was made up finds no unit, and changes none" (slot: Int, generation: Int) {
  var fog = Fog.new(3, 1, 1)
  real = fog.add_unit(soldier)
  id = json.try_decode<UnitId>("\{\"slot\":{slot},\"generation\":{generation}}") else return
  if id == real { return }

  expect fog.unit(id) is none
  expect fog.move_unit(id, Cell { x: 1, y: 0 }) fails :no_such_unit
  expect fog.update_unit(id, soldier) fails :no_such_unit
  expect fog.remove_unit(id) fails :no_such_unit
  expect fog.unit(real) == soldier
}
