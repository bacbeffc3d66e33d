// Fog of war for strategy games: what each team sees, has explored and last remembers.
//
// Change the units and the tiles as the game runs, and then call `tick`. Whatever a team is told is
// as of the last tick, so a change that's undone before the next one is never seen.

pub module

import ./core/cells { Grid }
import ./core/memory
import ./core/near_sight { max_near_range }
import ./core/shadows
import ./core/sight { Sight }
import ./core/team as teams { Team }
import ./core/terrain { Terrain }
import ./core/units { Units, slot_of }

pub type Cell = cells.Cell
pub type CellSet = cells.CellSet
pub type Range = shadows.Range
pub type Height = terrain.Height
pub type Tile = terrain.Tile
pub type Unit = units.Unit
pub type UnitId = units.UnitId
pub type Sighting = units.Sighting
pub type Appearance = memory.Appearance
pub type Report = teams.Report

// Why a change was refused. A change that's refused has no effect.
pub type Problem = off_map(Cell) | no_such_team(Int) | no_such_unit

pub Problem is Shown {
  fn text(self) -> Text {
    match self {
      :off_map(cell) => "the cell ({cell.x}, {cell.y}) is off the map"
      :no_such_team(team) => "there's no team {team}"
      :no_such_unit => "the unit has been removed"
    }
  }
}

pub type Fog { terrain: Terrain, teams: List<Team>, units: Units, sight: Sight = Sight.new() }

// Returns a flat, open map that nobody has explored.
pub fn Fog.new(width: Int, height: Int, team_count: Int) -> Fog {
  require width >= 1, height >= 1, team_count >= 1

  grid = Grid.new(width, height)
  Fog {
    terrain: Terrain.new(grid),
    teams: List.filled(team_count, Team.new(grid)),
    units: Units.new(grid),
  }
}

pub fn Fog.width(self) -> Int { @terrain.grid.width }
pub fn Fog.height(self) -> Int { @terrain.grid.height }
pub fn Fog.team_count(self) -> Int { @teams.size }

// Returns what's really in a cell now, whoever can see it, or none if it's off the map.
pub fn Fog.tile(self, cell: Cell) -> Tile? {
  if @terrain.grid.has(cell) { @terrain.tile(cell) } else { none }
}

pub fn Fog.set_tile(edit self, cell: Cell, tile: Tile) fails Problem {
  claim succeeds == (old self).has_cell(cell)
  claim if fails { identical(self, old self) }

  before = @tile(cell) else fail :off_map(cell)
  if tile == before { return }
  for edit team in @teams { team.keep_tile(cell, before) }
  @terrain.set(cell, tile)
}

// The first unit with a range from 16 to 31, or up to 63, 127 or 255, computes the masks for all
// such ranges.
pub fn Fog.add_unit(edit self, unit: Unit) -> UnitId fails Problem {
  claim succeeds == (old self).has_place_for(unit.team, unit.cell)
  claim if fails { identical(self, old self) }

  @admit(unit)
  id = @units.add(unit, @teams[unit.team].enlist(@units.next_slot()))
  id
}

// Returns none if the unit has been removed.
pub fn Fog.unit(self, id: UnitId) -> Unit? { @units.get(id) }

pub inline fn Fog.move_unit(edit self, id: UnitId, cell: Cell) fails Problem {
  claim succeeds == ((old self).unit(id) is not none and (old self).has_cell(cell))
  claim if fails { identical(self, old self) }

  if not @units.has(id) { fail :no_such_unit }
  if not @terrain.grid.has(cell) { fail :off_map(cell) }
  @units.move(id, cell)
}

// Changes anything about a unit, such as its range or its team.
pub fn Fog.update_unit(edit self, id: UnitId, unit: Unit) fails Problem {
  claim succeeds
    == ((old self).unit(id) is not none and (old self).has_place_for(unit.team, unit.cell))
  claim if fails { identical(self, old self) }

  before = @units.get(id) else fail :no_such_unit
  @admit(unit)
  var seat = @units.seat(id)
  if unit.team != before.team {
    @teams[before.team].discharge(slot_of(id), seat)
    seat = @teams[unit.team].enlist(slot_of(id))
  }

  @units.set(id, unit, seat)
}

pub fn Fog.remove_unit(edit self, id: UnitId) fails Problem {
  claim succeeds == ((old self).unit(id) is not none)
  claim if fails { identical(self, old self) }

  unit = @units.get(id) else fail :no_such_unit
  @teams[unit.team].discharge(slot_of(id), @units.seat(id))
  @units.remove(id)
}

spec fn Fog.has_cell(self, cell: Cell) -> Bool {
  0 <= cell.x < @width() and 0 <= cell.y < @height()
}

spec fn Fog.has_place_for(self, team: Int, cell: Cell) -> Bool {
  0 <= team < @team_count() and @has_cell(cell)
}

// Checks a unit, and makes sure that there are masks for its range.
fn Fog.admit(edit self, unit: Unit) fails Problem {
  if not 0 <= unit.team < @teams.size { fail :no_such_team(unit.team) }
  if not @terrain.grid.has(unit.cell) { fail :off_map(unit.cell) }
  if unit.range > max_near_range { @sight.prepare(unit.range) }
}

// Lets the teams see all the changes since the last tick, and writes their reports. It only
// rebuilds the views that those changes could affect. If there are many, the teams are shared out
// among the cores, which changes no answer.
pub fn Fog.tick(edit self) { @tick_teams(side_by_side: @is_worth_threads()) }

internal fn Fog.is_worth_threads(self) -> Bool {
  // A changed height is taken to disturb a few units.
  @units.stale_area(4 * @terrain.reshaped_block_count()) >= area_worth_threads
}

internal fn Fog.tick_teams(edit self, side_by_side: Bool) {
  if side_by_side {
    @teams.parallel_each((number, edit team) => team.tick(number, @units, @terrain, @sight))
  } else {
    for number, edit team in @teams { team.tick(number, @units, @terrain, @sight) }
  }

  @units.settle()
  @terrain.settle()
}

// Waking other cores takes as long as rebuilding about a hundred ordinary views.
const area_worth_threads = 80_000

// Returns what the last tick changed for a team.
pub fn Fog.report(self, team: Int) -> read Report {
  require 0 <= team < @team_count()

  @teams[team].report
}

// Whether any of the team's units can see the cell. Nobody sees a cell that's off the map.
pub fn Fog.is_visible(self, team: Int, cell: Cell) -> Bool {
  require 0 <= team < @team_count()

  @teams[team].sees(cell)
}

// Whether the cell is visible to the team, or ever has been.
pub fn Fog.is_explored(self, team: Int, cell: Cell) -> Bool {
  require 0 <= team < @team_count()

  @teams[team].has_explored(cell)
}

// Returns what to draw for a team. A hidden cell has the tile that the team last saw there.
pub inline fn Fog.appearance(self, team: Int, cell: Cell) -> Appearance {
  require 0 <= team < @team_count()

  @teams[team].memory.appearance(cell, @terrain)
}

// Returns how many of the team's units can see the cell.
pub fn Fog.watchers(self, team: Int, cell: Cell) -> Int {
  require 0 <= team < @team_count()

  @teams[team].watchers(cell)
}

// Returns the other teams' units that are on cells which this team can see.
pub fn Fog.enemies_in_view(self, team: Int) -> [Sighting] {
  require 0 <= team < @team_count()

  @teams[team].in_view
}

// Returns the enemies that were on each hidden cell when the team last saw it. A unit that has been
// seen in several places may be listed at each, whether or not it's in view now.
pub fn Fog.remembered_enemies(self, team: Int) -> List<Sighting> {
  require 0 <= team < @team_count()

  @teams[team].memory.all_enemies()
}
