// What one team sees, has explored and remembers.

import masks
import ./cells { Cell, CellSet, Grid, Patch, Plane, Square, block_height, union, without }
import ./counts { Counts }
import ./memory { Memory }
import ./terrain { Terrain, Tile }
import ./units { Sighting, Units }

// What changed for a team between the last two ticks.
pub data Report {
  newly_seen: CellSet = CellSet {},
  newly_hidden: CellSet = CellSet {},

  // The enemies that came into view.
  spotted: List<Sighting> = [],

  // The enemies that are no longer in view, as they were last seen. It doesn't tell those that were
  // hidden from those that were removed or joined the team.
  lost: List<Sighting> = [],
}

// What a cell shows to a team.
pub type Appearance = unexplored | remembered(Tile) | visible(Tile)

pub type Team {
  grid: Grid,
  counts: Counts,
  visible: Plane,
  explored: Plane,
  pub readonly memory: Memory,
  pub readonly report: Report = Report {},

  // The enemies on visible cells, at the last tick and the one before, in the order of their slots.
  pub readonly in_view: List<Sighting> = [],
  was_in_view: List<Sighting> = [],

  // A bit for each block that `settle` has to look at.
  touched: List<u8>,
}

pub fn Team.new(grid: Grid) -> Team {
  Team {
    grid,
    counts: Counts.new(grid),
    visible: Plane.new(grid),
    explored: Plane.new(grid),
    memory: Memory.new(grid),
    touched: List.filled((grid.block_count() + 8).round_up(64) / 8, u8(0)),
  }
}

pub fn Team.watchers(self, cell: Cell) -> Int {
  if @grid.has(cell) { @counts.at(@grid.spot(cell)) } else { 0 }
}

pub fn Team.sees(self, cell: Cell) -> Bool { @grid.has(cell) and @visible.has(@grid.spot(cell)) }

pub fn Team.has_explored(self, cell: Cell) -> Bool {
  @grid.has(cell) and @explored.has(@grid.spot(cell))
}

pub fn Team.appearance(self, cell: Cell, terrain: Terrain) -> Appearance {
  if not @has_explored(cell) { return :unexplored }
  tile = @memory.tile(cell) else terrain.tile(cell)
  if @sees(cell) { :visible(tile) } else { :remembered(tile) }
}

// Keeps a tile that's about to be overwritten. That goes for a visible one too, since the next tick
// may hide it. If it doesn't, `settle` forgets the tile again.
pub fn Team.keep_tile(edit self, cell: Cell, tile: Tile) {
  if not @has_explored(cell) { return }
  @memory.keep_tile(cell, tile)
  if @sees(cell) { @touch(@grid.spot(cell).block(), 0b1) }
}

// Takes the cells of one wrapped square out of the counts, and puts another's in.
pub inline fn Team.recount(edit self, corner: Cell, before: Square, after: Square) {
  frame = @grid.frame(corner)
  @counts.replace(frame, before, after)
  @touch(frame.left / block_height, 0b111)
  @touch(frame.right / block_height, 0b111)
}

// Bit k of `blocks` stands for the block that's k after the first.
inline fn Team.touch(edit self, first: Size, blocks: u8) {
  @touched.store_le16(first / 8, @touched.load_le16(first / 8) | (u16(blocks) << (first % 8)))
}

// Brings what's visible into line with the counts, once all of a tick's views are in them. So a
// cell that one unit hands over to another is never reported.
pub simd fn Team.settle(edit self) {
  @report.newly_seen.patches.clear()
  @report.newly_hidden.patches.clear()
  for at in 0..@touched.size by 8 {
    var blocks = @touched.load_le64(at)
    @touched.store_le64(at, 0)
    while blocks != 0 {
      decreases blocks

      @settle_block(8 * at + masks.first_set_bit(blocks))
      blocks = masks.clear_first_set_bit(blocks)
    }
  }
}

inline fn Team.settle_block(edit self, block: Size) {
  (before, now) = (@visible.block(block), @counts.watched(block))
  @visible.set_block(block, now)
  @explored.set_block(block, union(@explored.block(block), now))
  @memory.forget(block, now)
  corner = @grid.corner_of(block)
  @report.newly_seen.add(Patch { corner, bits: without(now, before) })
  @report.newly_hidden.add(Patch { corner, bits: without(before, now) })
}

// Finds the enemies that each team can see, once all the teams have settled.
pub fn spot_enemies(edit teams: [Team], units: Units, grid: Grid) {
  for edit team in teams {
    swap(edit team.in_view, edit team.was_in_view)
    team.in_view.clear()
  }

  units.each(unit => {
    spot = grid.spot(unit.cell)
    for number, edit team in teams {
      if team.visible.has(spot) & (number != unit.team) { team.in_view.push(unit) }
    }
  })

  for edit team in teams {
    list_missing(team.in_view, team.was_in_view, edit team.report.spotted)
    list_missing(team.was_in_view, team.in_view, edit team.report.lost)

    // An enemy is remembered if its cell was hidden, and not if the team saw the cell empty.
    for enemy in team.was_in_view {
      if not team.sees(enemy.cell) { team.memory.keep_enemy(enemy) }
    }
  }
}

// Replaces `missing` with the sightings whose units aren't in `others`. Both are in slot order.
fn list_missing(sightings: [Sighting], others: [Sighting], edit missing: List<Sighting>) {
  missing.clear()
  var next = 0
  for sighting in sightings {
    while next < others.size and others[next].id.slot < sighting.id.slot { next += 1 }
    if next == others.size or others[next].id != sighting.id { missing.push(sighting) }
  }
}
