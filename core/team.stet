// What one team sees, has explored and remembers.

import ./bit_list { BitList, each_bit }
import ./cells { Cell, CellSet, Grid, Square, block_height, is_clear, union, without }
import ./counts { Counts }
import ./memory { Memory }
import ./seers { Seers }
import ./terrain { Tile }
import ./units { Sighting, UnitId, Units }

// What changed for a team between the last two ticks.
pub data Report {
  newly_seen: CellSet = CellSet {},
  newly_hidden: CellSet = CellSet {},

  // The enemies that came into view.
  spotted: List<Sighting> = [],

  // The enemies that are no longer in view, as they were last seen. It doesn't tell those that were
  // hidden from those that were removed or joined the team.
  lost: List<Sighting> = [],
}

pub type Team {
  grid: Grid,
  counts: Counts,
  pub readonly memory: Memory,
  pub readonly report: Report = Report {},

  // The slots of the team's own units.
  members: BitList = BitList {},

  // The enemies on visible cells, their slots, and the index of each slot's in the list.
  pub readonly in_view: List<Sighting> = [],
  slots_in_view: BitList = BitList {},
  indexes_in_view: List<u32> = [],

  // A bit for each block that `settle` has to look at.
  touched: List<u8>,
}

pub fn Team.new(grid: Grid) -> Team {
  Team {
    grid,
    counts: Counts.new(grid),
    memory: Memory.new(grid),
    touched: List.filled((grid.block_count() + 8).round_up(64) / 8, u8(0)),
  }
}

pub fn Team.watchers(self, cell: Cell) -> Int {
  if @grid.has(cell) { @counts.at(@grid.spot(cell)) } else { 0 }
}

pub fn Team.sees(self, cell: Cell) -> Bool { @grid.has(cell) and @memory.sees(@grid.spot(cell)) }

pub fn Team.has_explored(self, cell: Cell) -> Bool {
  @grid.has(cell) and @memory.has_explored(@grid.spot(cell))
}

// Keeps a tile that's about to be overwritten. That goes for a visible one too, since the next tick
// may hide it. If it doesn't, `settle` forgets the tile again.
pub fn Team.keep_tile(edit self, cell: Cell, tile: Tile) {
  spot = @grid.spot(cell)
  @memory.keep_tile(spot, tile)
  if @memory.sees(spot) { @touch(spot.block, 0b1) }
}

// Takes the cells of one wrapped square out of the counts, and puts another's in.
pub inline fn Team.recount(edit self, corner: Cell, before: Square, after: Square) {
  frame = @grid.frame(corner)
  @counts.replace(frame, before, after)
  @touch(frame.left / block_height, 0b111)
  @touch(frame.right / block_height, 0b111)
}

// Bit k of `blocks` stands for the block that's k after the first.
inline fn Team.touch(edit self, first: Size, blocks: u8) {
  @touched.store_le16(first / 8, @touched.load_le16(first / 8) | (u16(blocks) << (first % 8)))
}

// Brings what's visible into line with the counts, once all of a tick's views are in them. So a
// cell that one unit hands over to another is never reported.
pub simd fn Team.settle(edit self, number: Size, edit seers: Seers) {
  @report.newly_seen.clear()
  @report.newly_hidden.clear()
  @report.spotted.clear()
  @report.lost.clear()
  for at in 0..@touched.size by 8 {
    blocks = @touched.load_le64(at)
    @touched.store_le64(at, 0)
    each_bit(blocks, bit => @settle_block(8 * at + bit, number, edit seers))
  }
}

inline fn Team.settle_block(edit self, block: Size, number: Size, edit seers: Seers) {
  now = @counts.watched(block)
  before = @memory.see(block, now)
  (seen, hidden) = (without(now, before), without(before, now))
  if is_clear(union(seen, hidden)) { return }
  seers.flip(number, block, union(seen, hidden))
  corner = @grid.corner_of(block)
  @report.newly_seen.add(corner, seen)
  @report.newly_hidden.add(corner, hidden)
}

pub fn Team.enlist(edit self, id: UnitId) {
  @members.make_room(id.slot + 1)
  @members.add(id.slot)
}

pub fn Team.discharge(edit self, id: UnitId) { @members.remove(id.slot) }

pub fn Team.make_room(edit self, slots: Size) {
  @members.make_room(slots)
  @slots_in_view.make_room(slots)
}

// Brings the enemies in view up to date for one batch of 64 slots, once the team has settled.
// `seen` has a bit for each whose unit is on a visible cell.
pub inline fn Team.spot_enemies(edit self, batch: Size, seen: u64, units: Units) {
  now = seen & ~@members.words[batch]
  before = replace(edit @slots_in_view.words[batch], now)
  each_bit(
    before & now & units.stale.words[batch],
    bit => @follow(units.sighting(64 * batch + bit)),
  )
  each_bit(before & ~now, bit => @lose(64 * batch + bit))
  each_bit(now & ~before, bit => @spot(units.sighting(64 * batch + bit)))
}

// The slot's unit was in view, and still is, unless it's another that has taken the slot.
inline fn Team.follow(edit self, enemy: Sighting) {
  last = replace(edit @in_view[@indexes_in_view[enemy.id.slot]], enemy)
  @remember_if_hidden(last)
  if last.id != enemy.id {
    @report.lost.push(last)
    @report.spotted.push(enemy)
  }
}

inline fn Team.lose(edit self, slot: Size) {
  index = @indexes_in_view[slot]
  @indexes_in_view[@in_view[@in_view.size - 1].id.slot] = index
  last = @in_view.swap_remove(index)
  @remember_if_hidden(last)
  @report.lost.push(last)
}

inline fn Team.spot(edit self, enemy: Sighting) {
  @indexes_in_view.grow_to(enemy.id.slot + 1, 0)
  @indexes_in_view[enemy.id.slot] = u32(@in_view.size)
  @in_view.push(enemy)
  @report.spotted.push(enemy)
}

// An enemy is remembered if its cell was hidden, and not if the team saw the cell empty.
inline fn Team.remember_if_hidden(edit self, last: Sighting) {
  spot = @grid.spot(last.cell)
  if not @memory.sees(spot) { @memory.keep_enemy(last, spot) }
}
