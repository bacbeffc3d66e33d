// What several files of tests share. It only uses what the package's users can.

import fog { Cell, CellSet, Fog, Tile, Unit, UnitId }

// On a map of one row, a cell is named by its x.
pub fn at(x: Int) -> Cell { Cell { x, y: 0 } }

pub fn xs(set: CellSet) -> List<Int> { set.list().map(cell => cell.x).sorted() }

pub fn row_of_watchers(fog: Fog, team: Int) -> List<Int> {
  List.filled_by(fog.width(), x => fog.watchers(team, at(x)))
}

pub fn has_empty_report(fog: Fog, team: Int) -> Bool {
  report = fog.report(team)
  report.newly_seen.is_empty()
    and report.newly_hidden.is_empty()
    and report.spotted.is_empty()
    and report.lost.is_empty()
}

pub fn move_and_tick(edit fog: Fog, id: UnitId, x: Int) {
  fog.move_unit(id, at(x))
  fog.tick()
}

// Returns a game in which team 0's scout at 2 has just seen team 1's unit at 0, and their two ids.
pub fn first_contact(team_count: Int = 3) -> (Fog, UnitId, UnitId) {
  var fog = Fog.new(30, 1, team_count)
  fog.set_tile(at(0), Tile { content: 5 })
  scout = fog.add_unit(Unit { team: 0, cell: at(2), range: 2 })
  enemy = fog.add_unit(Unit { team: 1, cell: at(0), range: 0, tag: 7 })
  fog.tick()
  (fog, scout, enemy)
}
