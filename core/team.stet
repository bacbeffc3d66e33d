// What one team sees, has explored and remembers.
//
// This file has a team's state and its calls. In team/ are each step of `Team.tick`, saving, and
// the words of the rules. The proofs start from team/proofs/in_step.stet.

import masks
import ./bit_list { BitList, each_bit, is_top_of }
import ./cells {
  Block, Cell, CellSet, Grid, Plane, Spot, cells_per_block, has_index, is_clear, is_set, union,
  without,
}
import ./counts { batches_per_line, blocks_per_line }
import ./memory { Appearance, Memory }
import ./rule_of_sight { Scene }
import ./save/snapshot { Impossible, KeptTile, SavedTeam, check }
import ./sight { Sight }
import ./terrain { Land, Terrain, Tile }
import ./units { Seat, Sighting, Unit, UnitId, Units, same_units_same_watchers, scene_of }
import ./views as seats { Views, shows, times_shown }

part team/rules, team/viewing, team/revealing, team/spotting, team/remembering, team/saving
part team/proofs/in_step, team/proofs/changes, team/proofs/tick, team/proofs/knowledge
part team/proofs/viewing, team/proofs/revealing, team/proofs/spotting, team/proofs/remembering
part team/proofs/given_map

// What changed for a team between the last two ticks.
pub data Report {
  newly_seen: CellSet = CellSet.empty(),
  newly_hidden: CellSet = CellSet.empty(),

  // The enemies that came into view.
  spotted: List<Sighting> = [],

  // The enemies that are no longer in view, as they were last seen. It doesn't tell those that were
  // hidden from those that were removed or joined the team.
  lost: List<Sighting> = [],
}

pub type Team {
  pub readonly grid: Grid,
  pub readonly views: Views,
  pub readonly memory: Memory,
  pub readonly report: Report = Report {},

  // The slots of the team's own units, and of those that have joined it since the last tick.
  members: BitList = BitList {},
  recruits: BitList = BitList {},

  // The enemies on visible cells, their slots, and the index of each slot's in the list.
  pub readonly in_view: List<Sighting> = [],
  slots_in_view: BitList = BitList {},
  indexes_in_view: List<u32> = [],

  // Whether the team has been given the map since the last tick.
  pub readonly awaits_map: Bool = false,
}
  claim @memory.grid == @grid and @views.counts.grid == @grid
  claim every index: Size {
    if @memory.is_visible(index) { @grid.is_on_map(index) }
  }

pub fn Team.new(grid: Grid) -> Team {
  claim result.grid == grid and result.is_blank()

  Team { grid, views: Views.new(grid), memory: Memory.new(grid) }
}

pub fn Team.watchers(self, cell: Cell) -> Int {
  claim result == @views.counts.watchers(cell)

  if @grid.has(cell) { @views.counts.at(@grid.spot(cell)) } else { 0 }
}

pub fn Team.sees(self, cell: Cell) -> Bool {
  claim result == @is_visible(cell)

  @grid.has(cell) and @memory.sees(@grid.spot(cell))
}

pub fn Team.has_explored(self, cell: Cell) -> Bool {
  claim every land: Land { result == (@shown(land, cell) is not :unexplored) }

  @grid.has(cell) and @memory.has_explored(@grid.spot(cell))
}

// Keeps a tile that's about to be overwritten. That goes for a visible one too, since the next tick
// may hide it. If it doesn't, that tick forgets the tile again.
pub fn Team.keep_tile(edit self, cell: Cell, tile: Tile) {
  claim @has_kept_tile(old self, cell, tile)

  spot = @grid.spot(cell)
  @memory.keep_tile(spot, tile)
  if @memory.sees(spot) { @views.touch(spot.block) }
}

pub fn Team.enlist(edit self, slot: Size) -> Seat {
  claim @has_enlisted(old self, slot, result)

  @members.make_room(slot + 1)
  @members.add(slot)
  @recruits.make_room(slot + 1)
  @recruits.add(slot)
  @views.take_seat()
}

pub fn Team.discharge(edit self, slot: Size, seat: Seat) {
  proved require @views.is_taken(seat)
  claim @has_discharged(old self, slot, seat)

  @members.remove(slot)
  @recruits.remove(slot)
  @views.leave_seat(seat)
}

pub fn Team.give_map(edit self) {
  claim identical(self, Team { ..old self, awaits_map: true })

  @awaits_map = true
}

// Lets the team see all the changes since the last tick. It only reads what the teams share.
// Only its claims use the team's number.
pub fn Team.tick(edit self, _number: Int, units: Units, terrain: Terrain, sight: Sight) {
  proved require @is_in_step(_number, units, terrain.settled())
  claim @has_ticked(old self, _number, units, terrain.now())

  if @awaits_map { @read_given_map() }
  spec start = self
  proof given_map_keeps_step(old self, start, _number, units, terrain.settled())
  @members.make_room(units.slot_count())
  @slots_in_view.make_room(units.slot_count())
  proof same_members(start, self, _number, units, terrain.settled())
  @rebuild_views(units, terrain, sight)
  proof counts_are_exact(@members, units, _number, @views, terrain)
  spec rebuilt = self
  @update_visible_cells()
  spec updated = self
  @spot_enemies(units)
  spec spotted = self
  proof enemies_are_right(start, updated, spotted, _number, units)
  @remember_enemies(units)
  proof cells_are_right(start, rebuilt, updated, self, terrain.now())
  proof memories_are_right(start, spotted, self, _number, units)
  proof given_map_is_part_of_tick(old self, start, self, _number, units, terrain.now())
}
