// What one team sees, has explored and remembers.

import ./cells { Block, Cell, CellSet, Grid, Patch, Plane, corner_of, empty_block, union, without }
import ./counts { Counts }
import ./memory { Memory }
import ./terrain { Terrain, Tile }
import ./units { Sighting, Units }

// What changed for a team between the last two ticks.
pub data Report {
  newly_seen: CellSet = CellSet {},
  newly_hidden: CellSet = CellSet {},

  // The enemies that came into view.
  spotted: List<Sighting> = [],

  // The enemies that are no longer in view, as they were last seen. It doesn't tell those that were
  // hidden from those that were removed or joined the team.
  lost: List<Sighting> = [],
}

// What a cell shows to a team.
pub type Appearance = unexplored | remembered(Tile) | visible(Tile)

pub type Team {
  grid: Grid,
  counts: Counts,
  visible: Plane,
  explored: Plane,
  pub readonly memory: Memory,
  pub readonly report: Report = Report {},

  // The enemies on visible cells, at the last tick and the one before, in the order of their slots.
  pub readonly in_view: List<Sighting> = [],
  was_in_view: List<Sighting> = [],

  // The corners of the blocks that `settle` has to look at, and a flag for each block of the map
  // that keeps it from being listed twice.
  touched: List<Cell> = [],
  is_touched: List<Bool>,
}

pub fn Team.new(grid: Grid) -> Team {
  Team {
    grid,
    counts: Counts.new(grid),
    visible: Plane.new(grid),
    explored: Plane.new(grid),
    memory: Memory.new(grid),
    is_touched: List.filled(grid.block_count(), false),
  }
}

pub fn Team.watchers(self, cell: Cell) -> Int {
  if @grid.has(cell) { @counts.at(@grid.spot(cell)) } else { 0 }
}

pub fn Team.sees(self, cell: Cell) -> Bool { @grid.has(cell) and @visible.has(@grid.spot(cell)) }

pub fn Team.has_explored(self, cell: Cell) -> Bool {
  @grid.has(cell) and @explored.has(@grid.spot(cell))
}

pub fn Team.appearance(self, cell: Cell, terrain: Terrain) -> Appearance {
  if not @has_explored(cell) { return :unexplored }
  tile = @memory.tile(cell) else terrain.tile(cell)
  if @sees(cell) { :visible(tile) } else { :remembered(tile) }
}

// Keeps a tile that's about to be overwritten. That goes for a visible one too, since the next tick
// may hide it. If it doesn't, `settle` forgets the tile again.
pub fn Team.keep_tile(edit self, cell: Cell, tile: Tile) {
  if not @has_explored(cell) { return }
  @memory.keep_tile(cell, tile)
  if @sees(cell) { @touch(@grid.spot(cell).block, corner_of(cell)) }
}

// Takes one view out of the counts, and puts another in. Both have their patches in the order of
// their blocks, so a block that they share is only visited once.
pub simd fn Team.replace_view(edit self, before: CellSet, after: CellSet) {
  var next = 0
  for patch in after.patches {
    var replaced = empty_block
    while before.patches.get(next) is some(gone) and not is_before(patch.corner, gone.corner) {
      if gone.corner == patch.corner {
        replaced = gone.bits
      } else {
        @recount(gone.corner, gone.bits, empty_block)
      }

      next += 1
    }

    @recount(patch.corner, replaced, patch.bits)
  }

  for gone in before.patches[next..] { @recount(gone.corner, gone.bits, empty_block) }
}

inline fn is_before(a: Cell, b: Cell) -> Bool { (a.x, a.y) < (b.x, b.y) }

inline fn Team.recount(edit self, corner: Cell, before: Block, after: Block) {
  block = @grid.spot(corner).block
  @counts.replace(block, before, after)
  @touch(block, corner)
}

inline fn Team.touch(edit self, block: Int, corner: Cell) {
  if not replace(edit @is_touched[block], true) { @touched.push(corner) }
}

// Brings what's visible into line with the counts, once all of a tick's views are in them. So a
// cell that one unit hands over to another is never reported.
pub simd fn Team.settle(edit self) {
  @report.newly_seen.patches.clear()
  @report.newly_hidden.patches.clear()
  while @touched.pop() is some(corner) {
    block = @grid.spot(corner).block
    @is_touched[block] = false
    now = @counts.watched(block)
    before = replace(edit @visible.blocks[block], now)
    @explored.blocks[block] = union(@explored.blocks[block], now)
    @memory.forget(block, corner, now)
    @report.newly_seen.add(Patch { corner, bits: without(now, before) })
    @report.newly_hidden.add(Patch { corner, bits: without(before, now) })
  }
}

// Finds the enemies that each team can see, once all the teams have settled.
pub fn spot_enemies(edit teams: [Team], units: Units, grid: Grid) {
  for edit team in teams {
    swap(edit team.in_view, edit team.was_in_view)
    team.in_view.clear()
  }

  units.each(unit => {
    spot = grid.spot(unit.cell)
    for number, edit team in teams {
      if team.visible.has(spot) & (number != unit.team) { team.in_view.push(unit) }
    }
  })

  for edit team in teams {
    list_missing(team.in_view, team.was_in_view, edit team.report.spotted)
    list_missing(team.was_in_view, team.in_view, edit team.report.lost)

    // An enemy is remembered if its cell was hidden, and not if the team saw the cell empty.
    for enemy in team.was_in_view {
      if not team.sees(enemy.cell) { team.memory.keep_enemy(enemy) }
    }
  }
}

// Replaces `missing` with the sightings whose units aren't in `others`. Both are in slot order.
fn list_missing(sightings: [Sighting], others: [Sighting], edit missing: List<Sighting>) {
  missing.clear()
  var next = 0
  for sighting in sightings {
    while next < others.size and others[next].id.slot < sighting.id.slot { next += 1 }
    if next == others.size or others[next].id != sighting.id { missing.push(sighting) }
  }
}
