// The step of a tick that finds the enemies in view, and reports those that came and went.

part of team

// Brings the enemies in view up to date, 64 slots at a time, once the visible cells are.
simd fn Team.spot_enemies(edit self, units: Units) {
  proved require units.grid == @grid and @is_ready_to_spot(units)
  claim @has_spotted_until(old self, units, past_the_end) and @has_bits_of_listed()
  claim @has_reported_enemies(old self, [], [])

  @report.spotted.clear()
  @report.lost.clear()
  has_same_cells = @report.newly_seen.is_empty() and @report.newly_hidden.is_empty()
  for batch in 0..units.spots.size {
    invariant @has_spotted_until(old self, units, 64 * batch) and @has_bits_of_listed()

    if has_same_cells and units.stale.words[batch] == 0 { continue }
    spec before = self
    prove every slot: Size { @enemy_at(units, slot) == (old self).enemy_at(units, slot) }
    @spot_batch(units, batch)
    proof reports_add_up(old self, before, self, [], [])
  }
}

inline fn Team.spot_batch(edit self, units: Units, batch: Size) {
  proved require @is_indexed() and @has_bits_of_listed()
  proved require units.grid == @grid and batch < units.spots.size
  proved require every slot in 64 * batch..64 * batch + 64 { @is_listed_as_it_is(units, slot) }
  claim every slot: Size {
    @listed(slot)
      == if slot / 64 == batch { (old self).enemy_at(units, slot) } else { (old self).listed(slot) }
  }

  claim @has_bits_of_listed() and @has_reported_since(old self)

  now = @enemies_among(units, batch)
  before = replace(edit @slots_in_view.words[batch], now)
  (moved, gone, come) = (before & now & units.stale.words[batch], before & ~now, now & ~before)
  prove every slot: Size {
    if slot / 64 == batch {
      (was, due) =
        ((old self).listed(slot) is not none, (old self).enemy_at(units, slot) is not none)
      has_bit(moved, slot % 64) == (was and due and units.stale.has(slot))
        and has_bit(gone, slot % 64) == (was and not due)
        and has_bit(come, slot % 64) == (due and not was)
    }
  }

  spec start = self
  @relist(units, batch, moved, :moved)
  @relist(units, batch, gone, :gone)
  spec thinned = self
  @relist(units, batch, come, :come)
  proof reports_add_up(start, thinned, self, start.report.spotted, start.report.lost)
}

// Returns a bit for each slot of a batch that has an enemy on a visible cell.
inline fn Team.enemies_among(self, units: Units, batch: Size) -> u64 {
  proved require units.grid == @grid
  claim every slot: Size {
    if slot / 64 == batch {
      has_bit(result, slot % 64) == (@enemy_at(units, slot) is not none)
    }
  }

  @memory.visible_among(units.spots[batch]) & ~@members.words[batch]
}

// What has become of a slot's enemy since the last tick.
type Change = moved | gone | come

// Brings some of a batch's slots up to date, which have all had the same change. Each caller names
// the change, so once this is inlined its loop has no branch for that.
inline fn Team.relist(edit self, units: Units, batch: Size, slots: u64, change: Change) {
  proved require @is_indexed() and batch < units.spots.size
  proved require every slot: Size {
    if is_among(slot, batch, slots) {
      (@listed(slot) is none) == (change is :come)
        and (@enemy_at(units, slot) is none) == (change is :gone)
    }
  }

  claim @has_reported_since(old self) and @has_relisted_until(old self, units, batch, slots, 64)

  each_bit(slots, bit => {
    invariant @has_reported_since(old self)
    invariant @has_relisted_until(old self, units, batch, slots, bit)

    slot = 64 * batch + bit
    spec before = self
    match change {
      :moved => @follow(units.sighting(slot))
      :gone => @lose(slot)
      :come => @spot(units.sighting(slot))
    }

    proof reports_add_up(old self, before, self, old @report.spotted, old @report.lost)
  })
}

// The slot's unit was in view, and still is, unless it's another that has taken the slot.
inline fn Team.follow(edit self, enemy: Sighting) {
  claim if (old self).is_indexed() and (old self).listed(enemy.id.slot) is not none {
    @has_reported_since(old self) and every other: Size {
      @listed(other) == if other == enemy.id.slot { some(enemy) } else { (old self).listed(other) }
    }
  }

  last = replace(edit @in_view[@indexes_in_view[enemy.id.slot]], enemy)
  if last.id != enemy.id {
    @report.lost.push(last)
    @report.spotted.push(enemy)
  }
}

inline fn Team.lose(edit self, slot: Size) {
  claim if (old self).is_indexed() and (old self).listed(slot) is not none {
    @has_reported_since(old self) and every other: Size {
      @listed(other) == if other == slot { none } else { (old self).listed(other) }
    }
  }

  index = @indexes_in_view[slot]
  @indexes_in_view[@in_view[@in_view.size - 1].id.slot] = index
  @report.lost.push(@in_view.swap_remove(index))
}

inline fn Team.spot(edit self, enemy: Sighting) {
  claim if (old self).is_indexed() and (old self).listed(enemy.id.slot) is none {
    @has_reported_since(old self) and every other: Size {
      @listed(other) == if other == enemy.id.slot { some(enemy) } else { (old self).listed(other) }
    }
  }

  @indexes_in_view.grow_to(enemy.id.slot + 1, 0)
  @indexes_in_view[enemy.id.slot] = u32(@in_view.size)
  @in_view.push(enemy)
  @report.spotted.push(enemy)
}
