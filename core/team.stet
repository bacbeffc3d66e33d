// What one team sees, has explored and remembers.

import masks
import ./bit_list { BitList, each_bit, is_top_of }
import ./cells {
  Block, Cell, CellSet, Grid, Plane, Spot, has_index, is_clear, is_set, union, without,
}
import ./memory { Appearance, Memory }
import ./rule_of_sight { Scene }
import ./sight { Sight }
import ./snapshot { Impossible, KeptTile, SavedTeam, check }
import ./terrain { Land, Terrain, Tile }
import ./units { Seat, Sighting, Unit, UnitId, Units, same_units_same_watchers, scene_of }
import ./views as seats { Views, shows, times_shown }

part team_saving, proofs/enemies, proofs/map, proofs/steps, proofs/team, proofs/team_saving

// What changed for a team between the last two ticks.
pub data Report {
  newly_seen: CellSet = CellSet.empty(),
  newly_hidden: CellSet = CellSet.empty(),

  // The enemies that came into view.
  spotted: List<Sighting> = [],

  // The enemies that are no longer in view, as they were last seen. It doesn't tell those that were
  // hidden from those that were removed or joined the team.
  lost: List<Sighting> = [],
}

pub type Team {
  pub readonly grid: Grid,
  pub readonly views: Views,
  pub readonly memory: Memory,
  pub readonly report: Report = Report {},

  // The slots of the team's own units, and of those that have joined it since the last tick.
  members: BitList = BitList {},
  recruits: BitList = BitList {},

  // The enemies on visible cells, their slots, and the index of each slot's in the list.
  pub readonly in_view: List<Sighting> = [],
  slots_in_view: BitList = BitList {},
  indexes_in_view: List<u32> = [],

  // Whether the team has been given the map since the last tick.
  pub readonly awaits_map: Bool = false,
}
  claim @memory.grid == @grid and @views.counts.grid == @grid
  claim every index: Size {
    if @memory.is_visible(index) { @grid.is_on_map(index) }
  }

pub spec fn Team.is_visible(self, cell: Cell) -> Bool {
  @grid.has(cell) and @memory.is_visible(@grid.index_of(cell))
}

// What a cell shows, given the land as it really is.
pub spec fn Team.shown(self, land: Land, cell: Cell) -> Appearance {
  if @grid.has(cell) { @memory.shown(@grid.index_of(cell), land.tile(cell)) } else { :unexplored }
}

// Whether a visible cell shows its real tile, and a hidden one shows what it did before. The
// exception is an unexplored one, which a map that was waiting has filled in.
pub spec fn Team.has_refreshed_tiles(self, earlier: Team, land: Land) -> Bool {
  every cell: Cell {
    @shown(land, cell)
      == if @is_visible(cell) {
        :visible(land.tile(cell))
      } else {
        once_hidden(earlier.shown_with_map(land, cell))
      }
  }
}

spec fn Team.shown_with_map(self, land: Land, cell: Cell) -> Appearance {
  if @awaits_map and @grid.has(cell) and @shown(land, cell) is :unexplored {
    :remembered(land.tile(cell))
  } else {
    @shown(land, cell)
  }
}

spec fn once_hidden(appearance: Appearance) -> Appearance {
  if appearance is :visible(tile) { :remembered(tile) } else { appearance }
}

pub spec fn Team.knows(self, enemy: Sighting) -> Bool {
  @in_view.has(enemy) or @memory.remembers(enemy)
}

// Whether the team remembers just the enemies that it knew of on the cells that are now hidden,
// except those that it now sees anywhere, or has as its own.
pub spec fn Team.has_kept_last_positions(self, earlier: Team, number: Int, units: Units) -> Bool {
  every enemy: Sighting {
    is_own = units.get(enemy.id) is some(unit) and unit.team == number
    @memory.remembers(enemy)
      == (earlier.knows(enemy)
        and not @is_visible(enemy.cell)
        and not has_unit(@in_view, enemy.id)
        and not is_own)
  }
}

// Whether no unit is both in view and remembered, or is known in two places.
pub spec fn Team.knows_each_enemy_once(self) -> Bool {
  every enemy: Sighting {
    not (@in_view.has(enemy) and @memory.remembers(enemy)) and every other: Sighting {
      if @knows(enemy) and @knows(other) and other.id == enemy.id { other == enemy }
    }
  }
}

// Whether each new memory was in view, and each that has ended has its cell or its unit in sight.
pub spec fn Team.has_only_learned_by_sight(self, earlier: Team, units: Units) -> Bool {
  every enemy: Sighting {
    if earlier.memory.remembers(enemy) {
      @memory.remembers(enemy)
        or @is_visible(enemy.cell)
        or (units.get(enemy.id) is some(unit) and @is_visible(unit.cell))
    } else {
      not @memory.remembers(enemy) or earlier.in_view.has(enemy)
    }
  }
}

// Whether the list has just the other teams' units that are on visible cells, once each.
pub spec fn Team.lists_enemies(self, number: Int, units: Units) -> Bool {
  every enemy: Sighting {
    is_real = units.entry(enemy.id.slot) is some(entry) and entry.sighting() == enemy
    @in_view.count_of(enemy) == Int(is_real and enemy.team != number and @is_visible(enemy.cell))
  }
}

// Whether the report lists just the enemies that have come into view or left it, once each.
pub spec fn Team.has_reported_comings_and_goings(self, earlier: Team) -> Bool {
  every enemy: Sighting {
    @report.spotted.count_of(enemy)
        == Int(@in_view.has(enemy) and not has_unit(earlier.in_view, enemy.id))
      and @report.lost.count_of(enemy)
        == Int(earlier.in_view.has(enemy) and not has_unit(@in_view, enemy.id))
  }
}

// Whether every question has the same answer for this team on its land as for the other on its own.
pub spec fn Team.is_told_the_same(self, land: Land, other: Team, other_land: Land) -> Bool {
  identical(@report, other.report)
    and @in_view == other.in_view
    and (every enemy: Sighting { @memory.remembers(enemy) == other.memory.remembers(enemy) })
    and every cell: Cell {
      @shown(land, cell) == other.shown(other_land, cell)
        and @is_visible(cell) == other.is_visible(cell)
        and @views.counts.watchers(cell) == other.views.counts.watchers(cell)
    }
}

// Whether two teams have the same watchers, visible cells, reports and enemies, in any order.
pub spec fn Team.has_same_sight(self, other: Team) -> Bool {
  (every cell: Cell {
    @is_visible(cell) == other.is_visible(cell)
      and @views.counts.watchers(cell) == other.views.counts.watchers(cell)
      and @report.newly_seen.times(cell) == other.report.newly_seen.times(cell)
      and @report.newly_hidden.times(cell) == other.report.newly_hidden.times(cell)
  })
    and every enemy: Sighting {
      @in_view.count_of(enemy) == other.in_view.count_of(enemy)
        and @memory.remembers(enemy) == other.memory.remembers(enemy)
        and @report.spotted.count_of(enemy) == other.report.spotted.count_of(enemy)
        and @report.lost.count_of(enemy) == other.report.lost.count_of(enemy)
    }
}

spec fn has_unit(enemies: [Sighting], id: UnitId) -> Bool {
  any enemy in enemies { enemy.id == id }
}

// Whether the report lists just the cells that have been seen or hidden since, once each.
pub spec fn Team.has_reported_cells(self, earlier: Team) -> Bool {
  every cell: Cell {
    (was, now) = (earlier.is_visible(cell), @is_visible(cell))
    @report.newly_seen.times(cell) == Int(now and not was)
      and @report.newly_hidden.times(cell) == Int(was and not now)
  }
}

// The enemy in view that has a slot, if there is one.
pub spec fn Team.listed(self, slot: Int) -> Sighting? {
  listed_in(@in_view, @indexes_in_view, slot)
}

pub fn Team.new(grid: Grid) -> Team {
  claim result.grid == grid and result.is_blank()

  Team { grid, views: Views.new(grid), memory: Memory.new(grid) }
}

pub fn Team.watchers(self, cell: Cell) -> Int {
  claim result == @views.counts.watchers(cell)

  if @grid.has(cell) { @views.counts.at(@grid.spot(cell)) } else { 0 }
}

pub fn Team.sees(self, cell: Cell) -> Bool {
  claim result == @is_visible(cell)

  @grid.has(cell) and @memory.sees(@grid.spot(cell))
}

pub fn Team.has_explored(self, cell: Cell) -> Bool {
  claim every land: Land { result == (@shown(land, cell) is not :unexplored) }

  @grid.has(cell) and @memory.has_explored(@grid.spot(cell))
}

// Keeps a tile that's about to be overwritten. That goes for a visible one too, since the next tick
// may hide it. If it doesn't, `settle` forgets the tile again.
pub fn Team.keep_tile(edit self, cell: Cell, tile: Tile) {
  claim @has_kept_tile(old self, cell, tile)

  spot = @grid.spot(cell)
  @memory.keep_tile(spot, tile)
  if @memory.sees(spot) { @views.touch(spot.block) }
}

pub fn Team.enlist(edit self, slot: Size) -> Seat {
  claim @has_enlisted(old self, slot, result)

  @members.make_room(slot + 1)
  @members.add(slot)
  @recruits.make_room(slot + 1)
  @recruits.add(slot)
  @views.take_seat()
}

pub fn Team.discharge(edit self, slot: Size, seat: Seat) {
  proved require @views.is_taken(seat)
  claim @has_discharged(old self, slot, seat)

  @members.remove(slot)
  @recruits.remove(slot)
  @views.leave_seat(seat)
}

pub fn Team.give_map(edit self) {
  claim identical(self, Team { ..old self, awaits_map: true })

  @awaits_map = true
}

// Lets the team see all the changes since the last tick. It only reads what the teams share.
// Only its claims use the team's number.
pub fn Team.tick(edit self, _number: Int, units: Units, terrain: Terrain, sight: Sight) {
  proved require @is_in_step(_number, units, terrain.settled())
  claim @has_ticked(old self, _number, units, terrain.now())

  if @awaits_map { @read_map() }
  spec start = self
  proof map_keeps_step(old self, start, _number, units, terrain.settled())
  @members.make_room(units.slot_count())
  @slots_in_view.make_room(units.slot_count())
  proof same_members(start, self, _number, units, terrain.settled())
  @rebuild_views(units, terrain, sight)
  proof counts_are_exact(@members, units, _number, @views, terrain)
  spec rebuilt = self
  @settle()
  spec settled = self
  @spot_enemies(units)
  spec spotted = self
  proof enemies_are_right(start, settled, spotted, _number, units)
  @remember_enemies(units)
  proof cells_are_right(start, rebuilt, settled, self, terrain.now())
  proof memories_are_right(start, spotted, self, _number, units)
  proof map_is_part_of_tick(old self, start, self, _number, units, terrain.now())
}

// Explores the rest of the map. A cell that the team remembers keeps the tile that it has there.
fn Team.read_map(edit self) {
  proved require @awaits_map
  claim @has_read_map(old self)

  for block in 0..@grid.block_count() {
    invariant @memory.has_mapped_until(old @memory, block)

    @memory.explore(block, @grid.cells_in(block))
  }

  @awaits_map = false
}

simd fn Team.rebuild_views(edit self, units: Units, terrain: Terrain, sight: Sight) {
  proved require units.grid == @grid and terrain.grid == @grid
  proved require are_seated(@members, units, @views)
  proved require are_fresh_unless_stale(@members, units, @views, terrain.settled())
  claim @views.is_recounted_from(old @views) and are_seated(@members, units, @views)
  claim every seat: Size { not @views.was_left(seat) }
  claim are_rebuilt_until(@members, units, @views.scenes, terrain, 1 << 56)

  @views.withdraw_leavers()
  for batch, members in @members.words {
    invariant are_rebuilt_until(@members, units, @views.scenes, terrain, 64 * batch)

    due = due_slots(members, batch, units, terrain)
    prove every slot in 64 * batch..64 * batch + 64 {
      if has_bit(due, slot % 64) {
        @members.has(slot)
      } else {
        not @members.has(slot) or is_undisturbed(units, terrain, slot)
      }
    }

    // This isn't `each_bit`, since a closure there couldn't prove what `rebuild` requires.
    var rest = due
    while rest != 0 {
      spec next = 64 * batch + masks.first_set_bit(rest)

      decreases rest
      invariant is_top_of(rest, due)
      invariant are_rebuilt_until(@members, units, @views.scenes, terrain, next)

      slot = 64 * batch + masks.first_set_bit(rest)
      rest = masks.clear_first_set_bit(rest)
      spec before = @views.scenes
      @views.rebuild(units.seat_at(slot), units.occupant(slot), terrain, sight)
      proof one_more_view(@members, units, old @views, before, @views.scenes, terrain, slot)
    }
  }
}

// Returns those of a batch's members whose views may have changed.
inline fn due_slots(members: u64, batch: Size, units: Units, terrain: Terrain) -> u64 {
  claim every k in 0..64 {
    if has_bit(result, k) {
      has_bit(members, k)
    } else {
      not has_bit(members, k) or is_undisturbed(units, terrain, 64 * batch + k)
    }
  }

  var due = members & units.stale.words[batch]
  if terrain.reshaped_block_count() == 0 {
    prove every k in 0..64 {
      if units.entry(64 * batch + k) is some(entry) { sees_the_same(entry.unit, terrain) }
    } by {
      if units.entry(64 * batch + k) is some(found) { same_heights_same_view(found.unit, terrain) }
    }

    return due
  }

  resting = members & ~due
  each_bit(resting, bit => {
    invariant every k in 0..64 {
      if has_bit(due, k) {
        has_bit(members, k)
      } else {
        not has_bit(members, k)
          or (has_bit(resting, k) and (k >= bit or is_undisturbed(units, terrain, 64 * batch + k)))
      }
    }

    unit = units.occupant(64 * batch + bit)
    is_due = terrain.may_disturb(unit.cell, unit.range, unit.eye_height)

    // This is why the unit can be skipped.
    proof if not is_due { same_heights_same_view(unit, terrain) }
    due |= u64(is_due) << bit
  })

  due
}

// Brings what's visible into line with the counts, once all of a tick's views are in them. So a
// cell that one unit hands over to another is never reported.
simd fn Team.settle(edit self) {
  proved require @has_touched_all_changes() and @remembers_only_hidden()
  claim @is_settled_until(old self, 1 << 56)
  claim have_same_counts(@views, old @views)

  @report.newly_seen.clear()
  @report.newly_hidden.clear()
  for line in 0..@views.counts.line_count() {
    invariant @is_settled_until(old self, 512 * line) and @has_touches_from(old self, 512 * line)

    if not @views.counts.is_line_touched(line) { continue }
    for batch in 8 * line..8 * line + 8 {
      invariant @is_settled_until(old self, 64 * batch) and @has_touches_from(old self, 64 * batch)

      each_bit(@views.take_touched(batch), bit => {
        invariant @is_settled_until(old self, 64 * batch + bit)

        spec before = self
        @settle_block(64 * batch + bit)
        proof one_more_block(old self, before, self, 64 * batch + bit)
      })
    }
  }
}

inline fn Team.settle_block(edit self, block: Size) {
  claim @has_settled_block(old self, block)

  now = @views.counts.watched(block)
  before = @memory.see(block, now)
  (seen, hidden) = (without(now, before), without(before, now))

  prove every cell: Cell {
    index = @grid.index_of(cell)
    is_here = @grid.has(cell) and index / 512 == block
    (is_here and has_index(seen, index)) == (@is_visible(cell) and not (old self).is_visible(cell))
      and (is_here and has_index(hidden, index))
        == ((old self).is_visible(cell) and not @is_visible(cell))
  }

  if is_clear(union(seen, hidden)) { return }
  corner = @grid.corner_of(block)
  proof cells.block_has_own_cells(@grid, block, corner, seen)
  proof cells.block_has_own_cells(@grid, block, corner, hidden)
  @report.newly_seen.add(corner, seen)
  @report.newly_hidden.add(corner, hidden)
}

// Brings the enemies in view up to date, 64 slots at a time, once the team has settled.
simd fn Team.spot_enemies(edit self, units: Units) {
  proved require units.grid == @grid and @is_ready_to_spot(units)
  claim @has_spotted_until(old self, units, 1 << 56) and @has_bits_of_listed()
  claim @has_reported_enemies(old self, [], [])

  @report.spotted.clear()
  @report.lost.clear()
  has_same_cells = @report.newly_seen.is_empty() and @report.newly_hidden.is_empty()
  for batch in 0..units.spots.size {
    invariant @has_spotted_until(old self, units, 64 * batch) and @has_bits_of_listed()
    invariant @has_reported_enemies(old self, [], [])

    if has_same_cells and units.stale.words[batch] == 0 { continue }
    spec before = self
    prove every slot: Size { @enemy_at(units, slot) == (old self).enemy_at(units, slot) }
    @spot_batch(units, batch)
    proof reports_add_up(old self, before, self, [], [])
  }
}

inline fn Team.spot_batch(edit self, units: Units, batch: Size) {
  proved require @is_indexed() and @has_bits_of_listed()
  proved require units.grid == @grid and batch < units.spots.size
  proved require every slot in 64 * batch..64 * batch + 64 { @is_listed_as_it_is(units, slot) }
  claim every slot: Size {
    @listed(slot)
      == if slot / 64 == batch { (old self).enemy_at(units, slot) } else { (old self).listed(slot) }
  }

  claim @has_bits_of_listed() and @has_reported_since(old self)

  now = @enemies_among(units, batch)
  before = replace(edit @slots_in_view.words[batch], now)
  (moved, gone, come) = (before & now & units.stale.words[batch], before & ~now, now & ~before)
  prove every slot: Size {
    if slot / 64 == batch {
      (was, due) =
        ((old self).listed(slot) is not none, (old self).enemy_at(units, slot) is not none)
      has_bit(moved, slot % 64) == (was and due and units.stale.has(slot))
        and has_bit(gone, slot % 64) == (was and not due)
        and has_bit(come, slot % 64) == (due and not was)
    }
  }

  spec start = self
  @follow_all(units, batch, moved)
  spec followed = self
  @lose_all(batch, gone)
  spec thinned = self
  @spot_all(units, batch, come)
  proof reports_add_up(start, followed, thinned, start.report.spotted, start.report.lost)
  proof reports_add_up(start, thinned, self, start.report.spotted, start.report.lost)
}

// Returns a bit for each slot of a batch that has an enemy on a visible cell.
inline fn Team.enemies_among(self, units: Units, batch: Size) -> u64 {
  proved require units.grid == @grid
  claim every slot: Size {
    if slot / 64 == batch {
      has_bit(result, slot % 64) == (@enemy_at(units, slot) is not none)
    }
  }

  @memory.visible_among(units.spots[batch]) & ~@members.words[batch]
}

inline fn Team.follow_all(edit self, units: Units, batch: Size, slots: u64) {
  proved require @is_indexed() and batch < 1 << 50
  proved require every slot: Size {
    if is_among(slot, batch, slots) {
      @listed(slot) is not none and @enemy_at(units, slot) is not none
    }
  }

  claim @has_reported_since(old self)
  claim every slot: Size {
    @listed(slot)
      == if is_among(slot, batch, slots) {
        (old self).enemy_at(units, slot)
      } else {
        (old self).listed(slot)
      }
  }

  each_bit(slots, bit => {
    invariant @has_reported_since(old self)
    invariant every slot: Size {
      @listed(slot)
        == if is_among(slot, batch, slots) and slot % 64 < bit {
          (old self).enemy_at(units, slot)
        } else {
          (old self).listed(slot)
        }
    }

    spec before = self
    @follow(units.sighting(64 * batch + bit))
    proof reports_add_up(old self, before, self, old @report.spotted, old @report.lost)
  })
}

inline fn Team.lose_all(edit self, batch: Size, slots: u64) {
  proved require @is_indexed() and batch < 1 << 50
  proved require every slot: Size {
    if is_among(slot, batch, slots) { @listed(slot) is not none }
  }

  claim @has_reported_since(old self)
  claim every slot: Size {
    @listed(slot) == if is_among(slot, batch, slots) { none } else { (old self).listed(slot) }
  }

  each_bit(slots, bit => {
    invariant @has_reported_since(old self)
    invariant every slot: Size {
      @listed(slot)
        == if is_among(slot, batch, slots) and slot % 64 < bit {
          none
        } else {
          (old self).listed(slot)
        }
    }

    spec before = self
    @lose(64 * batch + bit)
    proof reports_add_up(old self, before, self, old @report.spotted, old @report.lost)
  })
}

inline fn Team.spot_all(edit self, units: Units, batch: Size, slots: u64) {
  proved require @is_indexed() and batch < 1 << 50
  proved require every slot: Size {
    if is_among(slot, batch, slots) { @listed(slot) is none and @enemy_at(units, slot) is not none }
  }

  claim @has_reported_since(old self)
  claim every slot: Size {
    @listed(slot)
      == if is_among(slot, batch, slots) {
        (old self).enemy_at(units, slot)
      } else {
        (old self).listed(slot)
      }
  }

  each_bit(slots, bit => {
    invariant @has_reported_since(old self)
    invariant every slot: Size {
      @listed(slot)
        == if is_among(slot, batch, slots) and slot % 64 < bit {
          (old self).enemy_at(units, slot)
        } else {
          (old self).listed(slot)
        }
    }

    spec before = self
    @spot(units.sighting(64 * batch + bit))
    proof reports_add_up(old self, before, self, old @report.spotted, old @report.lost)
  })
}

// The slot's unit was in view, and still is, unless it's another that has taken the slot.
inline fn Team.follow(edit self, enemy: Sighting) {
  claim if (old self).is_indexed() and (old self).listed(enemy.id.slot) is not none {
    @has_reported_since(old self) and every other: Size {
      @listed(other) == if other == enemy.id.slot { some(enemy) } else { (old self).listed(other) }
    }
  }

  last = replace(edit @in_view[@indexes_in_view[enemy.id.slot]], enemy)
  if last.id != enemy.id {
    @report.lost.push(last)
    @report.spotted.push(enemy)
  }
}

inline fn Team.lose(edit self, slot: Size) {
  claim if (old self).is_indexed() and (old self).listed(slot) is not none {
    @has_reported_since(old self) and every other: Size {
      @listed(other) == if other == slot { none } else { (old self).listed(other) }
    }
  }

  index = @indexes_in_view[slot]
  @indexes_in_view[@in_view[@in_view.size - 1].id.slot] = index
  @report.lost.push(@in_view.swap_remove(index))
}

inline fn Team.spot(edit self, enemy: Sighting) {
  claim if (old self).is_indexed() and (old self).listed(enemy.id.slot) is none {
    @has_reported_since(old self) and every other: Size {
      @listed(other) == if other == enemy.id.slot { some(enemy) } else { (old self).listed(other) }
    }
  }

  @indexes_in_view.grow_to(enemy.id.slot + 1, 0)
  @indexes_in_view[enemy.id.slot] = u32(@in_view.size)
  @in_view.push(enemy)
  @report.spotted.push(enemy)
}

// Brings the last known positions up to date, once the report has the enemies.
fn Team.remember_enemies(edit self, units: Units) {
  proved require @has_lost_each_once()
  proved require every slot: Size {
    if @recruits.has(slot) { units.entry(slot) is not none }
  }

  claim @has_remembered_enemies(old self, units, 1 << 56)
  claim every slot: Size { not @recruits.has(slot) }

  // An enemy is remembered if its cell was hidden, and not if the team saw the cell empty.
  for done, enemy in @report.lost {
    invariant @has_applied(old self, @report.lost[..done], [])

    if not @memory.sees(@grid.spot(enemy.cell)) { @memory.keep_enemy(enemy) }
  }

  for done, enemy in @report.spotted {
    invariant @has_applied(old self, @report.lost, @report.spotted[..done])

    @memory.forget_enemy(enemy.id)
  }

  // This comes after the lost enemies, since one that has just joined the team may be among those.
  for batch, recruits in @recruits.words {
    each_bit(recruits, bit => {
      invariant @has_remembered_enemies(old self, units, 64 * batch + bit)

      @memory.forget_enemy(units.sighting(64 * batch + bit).id)
    })
  }

  @recruits.clear()
}
