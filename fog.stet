// Fog of war for strategy games: what each team sees, has explored and last remembers.
//
// Change the units and the tiles as the game runs, and then call `tick`. Whatever a team is told is
// as of the last tick, so a change that's undone before the next one is never seen.
//
// "The map" is the land that the game is played on. A "given map" is what a team learns of that
// from `give_map`.

pub module

import ./core/cells { Grid }
import ./core/limits as load_limits { check_limits, is_within }
import ./core/memory
import ./core/ranges { reach_of }
import ./core/save/envelope
import ./core/save/sizes { has_right_sizes, padding_size }
import ./core/save/snapshot { Impossible, SavedSlot, SavedTeam, Snapshot, World, check, unit_in }
import ./core/save/versions { holds, pack, unpack }
import ./core/shadows
import ./core/sight { Sight }
import ./core/team as teams { Team }
import ./core/terrain { Heights, Terrain }
import ./core/units { Units, id_of, is_spent, scene_of, slot_of }

part saving, proofs/fog

// A game may save these types in its own records. If one moves to another file, that game can't be
// released until it has run `stet accept` again.
pub type Cell = cells.Cell
pub type CellSet = cells.CellSet
pub type Range = shadows.Range
pub type Height = terrain.Height
pub type Tile = terrain.Tile
pub type Unit = units.Unit
pub type UnitId = units.UnitId
pub type Sighting = units.Sighting
pub type Appearance = memory.Appearance
pub type Report = teams.Report
pub type LoadProblem = envelope.LoadProblem
pub type Limits = load_limits.Limits
pub type OverLimit = load_limits.OverLimit

// Why a change was refused. A change that's refused has no effect.
pub type Problem = off_map(Cell) | no_such_team(Int) | no_such_unit

pub Problem is Shown {
  fn text(self) -> Text {
    match self {
      :off_map(cell) => "the cell ({cell.x}, {cell.y}) is off the map"
      :no_such_team(team) => "there's no team {team}"
      :no_such_unit => "the unit has been removed"
    }
  }
}

pub type Fog { terrain: Terrain, teams: List<Team>, units: Units, sight: Sight = Sight.new() }
  claim @units.grid == @terrain.grid and are_in_step(@teams, @units, @terrain)

  // A team knows each enemy in one place at most.
  claim every team in @teams { team.knows_each_enemy_once() }

  // Only a tick changes what a team is told. So a hidden cell's appearance survives `set_tile`.
  claim every method except [tick, tick_teams] { @tells_the_same(old self) }

  // The map keeps its size, and the game its teams.
  claim every method {
    @terrain.grid == old @terrain.grid and @teams.size == old @teams.size
  }

  // What's explored stays explored.
  claim every method { @has_explored_all_of(old self) }

  // Only `give_map` gives a team the map, and a given map waits for the next tick.
  claim every method except [give_map, tick, tick_teams] { @awaits_same_maps(old self) }

  // An id that has been given out is never free again.
  claim every method {
    every id: UnitId { @units.has_given(id) or not (old @units).has_given(id) }
  }

// Returns a flat, open map that nobody has explored.
pub fn Fog.new(width: Int, height: Int, team_count: Int) -> Fog {
  require width >= 1, height >= 1, team_count >= 1
  claim result.width() == width and result.height() == height and result.team_count() == team_count
  claim every id: UnitId { result.unit(id) is none }
  claim every cell: Cell { result.real_tile(cell) == Tile {} }
  claim every team in 0..team_count {
    every cell: Cell { result.shown(team, cell) is :unexplored }
  }

  claim every team in result.teams { team.is_blank() }

  grid = Grid.new(width, height)
  (flat, blank, nobody) = (Terrain.new(grid), Team.new(grid), Units.new(grid))

  Fog { terrain: flat, teams: List.filled(team_count, blank), units: nobody }
}

pub fn Fog.width(self) -> Int { @terrain.grid.width }
pub fn Fog.height(self) -> Int { @terrain.grid.height }
pub fn Fog.team_count(self) -> Int { @teams.size }

// Returns what's really in a cell now, whoever can see it, or none if it's off the map.
pub fn Fog.tile(self, cell: Cell) -> Tile? {
  claim result == if @has_cell(cell) { some(@real_tile(cell)) } else { none }

  if @terrain.grid.has(cell) { @terrain.tile(cell) } else { none }
}

pub fn Fog.set_tile(edit self, cell: Cell, tile: Tile) fails Problem {
  claim succeeds == (old self).has_cell(cell)
  claim if fails { identical(self, old self) }
  claim if succeeds {
    every other: Cell {
      @real_tile(other) == if other == cell { tile } else { (old self).real_tile(other) }
    }
  }

  claim identical(@units, old @units)

  before = @tile(cell) else fail :off_map(cell)
  if tile == before { return }
  for edit team in @teams { team.keep_tile(cell, before) }

  @terrain.set(cell, tile)
  prove every number in 0..@teams.size {
    @teams[number].is_in_step(number, @units, @terrain.settled())
      and @teams[number].is_told_the_same(
        @terrain.now(),
        (old @teams)[number],
        (old @terrain).now(),
      )
  } by {
    teams.one_tile_changes(
      (old @teams)[number],
      @teams[number],
      number,
      @units,
      old @terrain,
      @terrain,
      cell,
    )
  }
}

// The first unit with a range from 16 to 31, or up to 63, 127 or 255, computes the masks for all
// such ranges. A range that reaches past the whole map uses those of the shortest that spans it.
pub fn Fog.add_unit(edit self, unit: Unit) -> UnitId fails Problem {
  claim succeeds == (old self).has_place_for(unit.team, unit.cell)
  claim if fails { identical(self, old self) }
  claim if succeeds { @has_only_changed(old self, result, unit) }
  claim if succeeds {
    result == (old @units).next_id() and not (old @units).has_given(result)
  }

  @admit(unit)
  id = @units.add(unit, @teams[unit.team].enlist(@units.next_slot()))
  proof teams_follow(old @teams, @teams, old @units, @units, @terrain, slot_of(id))
  id
}

// Returns none if the unit has been removed.
pub fn Fog.unit(self, id: UnitId) -> Unit? { @units.get(id) }

pub inline fn Fog.move_unit(edit self, id: UnitId, cell: Cell) fails Problem {
  claim succeeds == ((old self).unit(id) is not none and (old self).has_cell(cell))
  claim if fails { identical(self, old self) }
  claim if succeeds and (old self).unit(id) is some(unit) {
    @has_only_changed(old self, id, Unit { ..unit, cell })
  }

  if not @units.has(id) { fail :no_such_unit }
  if not @terrain.grid.has(cell) { fail :off_map(cell) }
  @units.move(id, cell)
  proof teams_follow(old @teams, @teams, old @units, @units, @terrain, slot_of(id))
}

// Changes anything about a unit, such as its range or its team.
pub fn Fog.update_unit(edit self, id: UnitId, unit: Unit) fails Problem {
  claim succeeds
    == ((old self).unit(id) is not none and (old self).has_place_for(unit.team, unit.cell))
  claim if fails { identical(self, old self) }
  claim if succeeds { @has_only_changed(old self, id, unit) }

  before = @units.get(id) else fail :no_such_unit
  @admit(unit)
  var seat = @units.seat(id)
  if unit.team != before.team {
    @teams[before.team].discharge(slot_of(id), seat)
    seat = @teams[unit.team].enlist(slot_of(id))
  }

  @units.set(id, unit, seat)
  proof teams_follow(old @teams, @teams, old @units, @units, @terrain, slot_of(id))
}

pub fn Fog.remove_unit(edit self, id: UnitId) fails Problem {
  claim succeeds == ((old self).unit(id) is not none)
  claim if fails { identical(self, old self) }
  claim if succeeds { @has_only_changed(old self, id, none) }

  unit = @units.get(id) else fail :no_such_unit
  @teams[unit.team].discharge(slot_of(id), @units.seat(id))
  @units.remove(id)
  proof teams_follow(old @teams, @teams, old @units, @units, @terrain, slot_of(id))
}

// Has the team explore the whole map at the next tick. Each cell that's still unexplored is then
// remembered, with the tile that it has at that tick. The team sees no more than it would have.
pub fn Fog.give_map(edit self, team: Int) fails Problem {
  claim succeeds == (0 <= team < (old self).team_count())
  claim if fails or (old self).awaits_map(team) { identical(self, old self) }
  claim if succeeds {
    every other: Int {
      @awaits_map(other) == (other == team or (old self).awaits_map(other))
    }
  }

  claim identical(@terrain, old @terrain) and identical(@units, old @units)

  if not 0 <= team < @teams.size { fail :no_such_team(team) }
  @teams[team].give_map()
  proof teams.waiting_keeps_step((old @teams)[team], @teams[team], team, @units, @terrain.settled())
}

// Whether an id now finds this unit, and no other unit or tile has changed.
spec fn Fog.has_only_changed(self, earlier: Fog, id: UnitId, unit: Unit?) -> Bool {
  identical(@terrain, earlier.terrain) and every other: UnitId {
    @unit(other) == if other == id { unit } else { earlier.unit(other) }
  }
}

spec fn Fog.has_cell(self, cell: Cell) -> Bool {
  0 <= cell.x < @width() and 0 <= cell.y < @height()
}

spec fn Fog.has_place_for(self, team: Int, cell: Cell) -> Bool {
  0 <= team < @team_count() and @has_cell(cell)
}

// Checks a unit, and makes sure that there are masks for its range.
fn Fog.admit(edit self, unit: Unit) fails Problem {
  if not 0 <= unit.team < @teams.size { fail :no_such_team(unit.team) }
  if not @terrain.grid.has(unit.cell) { fail :off_map(unit.cell) }
  if reach_of(@terrain.grid, unit.range) is :far(range) { @sight.prepare(range) }
}

// Lets the teams see all the changes since the last tick, and writes their reports. It only
// rebuilds the views that those changes could affect. If there are many, the teams are shared out
// among the cores, which changes no answer.
pub fn Fog.tick(edit self) {
  // A cell's count is the number of the team's units that see it, by the rule of sight.
  claim every team in 0..@team_count() {
    every cell: Cell {
      @count(team, cell) == @units.watcher_count(team, @terrain.now(), cell)
    }
  }

  // A cell is visible while any of them sees it, and no longer.
  claim every team in 0..@team_count() {
    every cell: Cell { @teams[team].is_visible(cell) == @has_watcher(team, cell) }
  }

  // A hidden cell keeps the tile that the team last saw there, and a given map fills in the
  // unexplored ones. An enemy that's out of view is remembered at its last known position.
  claim every number, team in @teams {
    earlier = (old @teams)[number]
    team.has_refreshed_tiles(earlier, @terrain.now())
      and team.has_kept_last_positions(earlier, number, @units)
  }

  // Once a team has been given the map, no cell on it is unexplored.
  claim every team in 0..@team_count() {
    not @awaits_map(team) and every cell: Cell {
      if (old self).awaits_map(team) and @has_cell(cell) { @shown(team, cell) is not :unexplored }
    }
  }

  // Nothing that a team doesn't see changes the enemies that it remembers.
  claim every number, team in @teams {
    team.has_only_learned_by_sight((old @teams)[number], @units)
  }

  // The report is exactly the change in the visible cells, and in the enemies that are on them.
  claim every number, team in @teams {
    earlier = (old @teams)[number]
    team.has_reported_cells(earlier)
      and team.lists_enemies(number, @units)
      and team.has_reported_comings_and_goings(earlier)
  }

  claim @has_same_world(old self)

  @tick_teams(side_by_side: @is_worth_threads())
  prove every team in 0..@team_count() {
    every cell: Cell {
      @has_watcher(team, cell) == (@units.watcher_count(team, @terrain.now(), cell) > 0)
    }
  } by {
    watcher_is_counted(self, team, cell)
  }

  prove every number, team in @teams {
    team.has_only_learned_by_sight((old @teams)[number], @units)
  } by {
    teams.learns_by_sight((old @teams)[number], team, number, @units, @terrain.now())
  }
}

internal fn Fog.is_worth_threads(self) -> Bool {
  // A changed height is taken to disturb a few units.
  @units.stale_area(4 * @terrain.reshaped_block_count()) >= area_worth_threads
}

internal fn Fog.tick_teams(edit self, side_by_side: Bool) {
  claim have_ticked_until(@teams, old @teams, @units, @terrain, @teams.size)
  claim @has_same_world(old self)

  if side_by_side {
    @teams.parallel_each((number, edit team) => {
      invariant have_ticked_until(@teams, old @teams, @units, @terrain, number)

      team.tick(number, @units, @terrain, @sight)
    })
  } else {
    for number, edit team in @teams {
      invariant have_ticked_until(@teams, old @teams, @units, @terrain, number)

      team.tick(number, @units, @terrain, @sight)
    }
  }

  @units.settle()
  @terrain.settle()
  prove every number in 0..@teams.size {
    @teams[number].is_in_step(number, @units, @terrain.settled())
      and @teams[number].has_ticked((old @teams)[number], number, @units, @terrain.now())
  } by {
    teams.settled_is_in_step(
      (old @teams)[number],
      @teams[number],
      number,
      old @units,
      @units,
      @terrain.now(),
    )
  }
}

// Waking other cores takes as long as rebuilding about a hundred ordinary views.
const area_worth_threads = 80_000

// Returns what the last tick changed for a team.
pub fn Fog.report(self, team: Int) -> read Report {
  require 0 <= team < @team_count()
  claim identical(result, @teams[team].report)

  @teams[team].report
}

// Whether any of the team's units can see the cell. Nobody sees a cell that's off the map.
pub fn Fog.is_visible(self, team: Int, cell: Cell) -> Bool {
  require 0 <= team < @team_count()
  claim result == @teams[team].is_visible(cell)

  @teams[team].sees(cell)
}

// Whether the cell is visible to the team, or ever has been, or the team has been given the map.
pub fn Fog.is_explored(self, team: Int, cell: Cell) -> Bool {
  require 0 <= team < @team_count()
  claim result == (@shown(team, cell) is not :unexplored)

  @teams[team].has_explored(cell)
}

// Returns what to draw for a team. A hidden cell has the tile that the team last saw there.
pub inline fn Fog.appearance(self, team: Int, cell: Cell) -> Appearance {
  require 0 <= team < @team_count()
  claim result == @shown(team, cell)

  @teams[team].memory.appearance(cell, @terrain)
}

// Returns how many of the team's units can see the cell.
pub fn Fog.watchers(self, team: Int, cell: Cell) -> Int {
  require 0 <= team < @team_count()
  claim result == @count(team, cell)

  @teams[team].watchers(cell)
}

// Returns the other teams' units that are on cells which this team can see.
pub fn Fog.enemies_in_view(self, team: Int) -> [Sighting] {
  require 0 <= team < @team_count()
  claim result == @teams[team].in_view

  @teams[team].in_view
}

// Returns the last known position of each enemy that left the team's view as its cell was hidden,
// until the team sees that cell or that unit again. None is listed twice, or is also in view.
pub fn Fog.remembered_enemies(self, team: Int) -> List<Sighting> {
  require 0 <= team < @team_count()
  claim every enemy: Sighting {
    result.count_of(enemy) == Int(@teams[team].memory.remembers(enemy))
  }

  @teams[team].memory.all_enemies()
}

// Adding a unit and then removing it restores every count. This is only here for its claim.
internal fn Fog.around_a_visit(take self, unit: Unit) -> (Fog, Fog) fails Problem {
  claim succeeds == @has_place_for(unit.team, unit.cell)
  claim if succeeds {
    every team in 0..@team_count() {
      every cell: Cell { result.1.count(team, cell) == result.0.count(team, cell) }
    }
  }

  var before = self
  before.tick()
  var after = copy before
  visitor = after.add_unit(unit)
  after.tick()
  after.remove_unit(visitor)
  after.tick()
  proof same_units_same_counts(before, after)
  (before, after)
}

// A given map never makes a cell visible or gives away an enemy, and other teams get nothing from
// it. This is only here for its claim.
internal fn Fog.without_and_with_given_map(take self, team: Int) -> (Fog, Fog) fails Problem {
  claim succeeds == (0 <= team < @team_count())
  claim if succeeds {
    every number in 0..@team_count() {
      result.1.teams[number].has_same_sight(result.0.teams[number])
    }
  }

  claim if succeeds {
    every number in 0..@team_count() {
      every cell: Cell {
        without = result.0.shown(number, cell)
        result.1.shown(number, cell) == without or (number == team and without is :unexplored)
      }
    }
  }

  var plain = self, mapped = copy plain
  mapped.give_map(team)
  spec given = mapped.teams
  plain.tick()
  mapped.tick()
  prove every number in 0..plain.team_count() {
    mapped.teams[number].has_same_sight(plain.teams[number])
  } by {
    teams.given_map_is_not_sight(
      (old @teams)[number],
      given[number],
      plain.teams[number],
      mapped.teams[number],
      number,
      plain.units,
      mapped.units,
    )
  }

  (plain, mapped)
}

spec fn Fog.awaits_map(self, team: Int) -> Bool { @teams.get(team)?.awaits_map else false }

spec fn Fog.awaits_same_maps(self, other: Fog) -> Bool {
  every team: Int { @awaits_map(team) == other.awaits_map(team) }
}

spec fn Fog.real_tile(self, cell: Cell) -> Tile { @terrain.now().tile(cell) }

spec fn Fog.shown(self, team: Int, cell: Cell) -> Appearance {
  @teams.get(team)?.shown(@terrain.now(), cell) else :unexplored
}

spec fn Fog.count(self, team: Int, cell: Cell) -> Int {
  @teams.get(team)?.views.counts.watchers(cell) else 0
}

spec fn Fog.has_watcher(self, team: Int, cell: Cell) -> Bool {
  any id: UnitId {
    @unit(id) is some(unit) and unit.team == team and scene_of(unit, @terrain.now()).shows(cell)
  }
}

spec fn Fog.tells_the_same(self, other: Fog) -> Bool {
  @teams.size == other.teams.size and every number, team in @teams {
    team.is_told_the_same(@terrain.now(), other.teams[number], other.terrain.now())
  }
}

spec fn Fog.has_explored_all_of(self, earlier: Fog) -> Bool {
  every team: Int {
    every cell: Cell {
      earlier.shown(team, cell) is :unexplored or @shown(team, cell) is not :unexplored
    }
  }
}

spec fn Fog.has_same_world(self, other: Fog) -> Bool {
  @terrain.now() == other.terrain.now() and @units.has_same_entries(other.units)
}
