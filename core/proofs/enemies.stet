part of team

// The enemy in view that has a slot, if there is one.
pub spec fn Team.listed(self, slot: Int) -> Sighting? {
  listed_in(@in_view, @indexes_in_view, slot)
}

spec fn listed_in(in_view: [Sighting], indexes: [u32], slot: Int) -> Sighting? {
  opaque

  claim if result is some(enemy) { enemy.id.slot == slot }

  found = try in_view.get(try indexes.get(slot))
  if found.id.slot == slot { found } else { none }
}

spec fn Team.is_indexed(self) -> Bool { are_indexed(@in_view, @indexes_in_view) }

spec fn are_indexed(in_view: [Sighting], indexes: [u32]) -> Bool {
  every at, enemy in in_view {
    enemy.id.slot < indexes.size and indexes[enemy.id.slot] == at
  }
}

// What should be listed for a slot.
spec fn Team.enemy_at(self, units: Units, slot: Int) -> Sighting? {
  entry = try units.entry(slot)
  if not @members.has(slot) and @is_visible(entry.unit.cell) { entry.sighting() } else { none }
}

spec fn is_among(slot: Size, batch: Size, slots: u64) -> Bool {
  slot / 64 == batch and has_bit(slots, slot % 64)
}

spec fn Team.has_bits_of_listed(self) -> Bool {
  every slot: Size { @slots_in_view.has(slot) == (@listed(slot) is not none) }
}

spec fn Team.is_listed_as_it_is(self, units: Units, slot: Int) -> Bool {
  enemy = @listed(slot) else return true
  slot < units.slot_count()
    and (units.stale.has(slot) or (units.entry(slot) is some(entry) and entry.sighting() == enemy))
}

spec fn Team.is_listed_unless_stale(self, units: Units) -> Bool {
  every slot: Size {
    (slot < units.slot_count() and units.stale.has(slot)) or @listed(slot) == @enemy_at(units, slot)
  }
}

spec fn Team.is_ready_to_spot(self, units: Units) -> Bool {
  has_same_cells = @report.newly_seen.is_empty() and @report.newly_hidden.is_empty()
  @is_indexed()
    and @has_bits_of_listed()
    and (not has_same_cells or @is_listed_unless_stale(units))
    and every slot: Size { @is_listed_as_it_is(units, slot) }
}

spec fn Team.has_spotted_until(self, earlier: Team, units: Units, end: Int) -> Bool {
  every slot: Size {
    @listed(slot) == if slot < end { earlier.enemy_at(units, slot) } else { earlier.listed(slot) }
  }
}

// Whether one listing of a slot is this enemy, and the other isn't the same unit.
spec fn is_only_in(one: Sighting?, other: Sighting?, enemy: Sighting) -> Bool {
  one == enemy and not (other is some(same) and same.id == enemy.id)
}

// Whether the report has gained just the enemies that have come and gone since it had these lists.
spec fn Team.has_reported_enemies(
  self,
  earlier: Team,
  spotted: [Sighting],
  lost: [Sighting],
) -> Bool {
  @is_indexed() and every enemy: Sighting {
    (was, now) = (earlier.listed(enemy.id.slot), @listed(enemy.id.slot))
    @report.spotted.count_of(enemy) == spotted.count_of(enemy) + Int(is_only_in(now, was, enemy))
      and @report.lost.count_of(enemy) == lost.count_of(enemy) + Int(is_only_in(was, now, enemy))
  }
}

spec fn Team.has_reported_since(self, earlier: Team) -> Bool {
  @has_reported_enemies(earlier, earlier.report.spotted, earlier.report.lost)
}

// Two steps that change different slots report what one step would.
proof fn reports_add_up(a: Team, b: Team, c: Team, spotted: [Sighting], lost: [Sighting]) {
  require b.has_reported_enemies(a, spotted, lost), c.has_reported_since(b)
  require every slot: Size {
    a.listed(slot) == b.listed(slot) or b.listed(slot) == c.listed(slot)
  }

  claim c.has_reported_enemies(a, spotted, lost)
}

spec fn Team.remembers_none_in_view(self) -> Bool {
  every enemy: Sighting {
    if @memory.remembers(enemy) {
      not (@listed(enemy.id.slot) is some(seen) and seen.id == enemy.id)
    }
  }
}

// Whether each recruit is a member, and no other member is still known as an enemy.
spec fn Team.knows_its_own(self, units: Units) -> Bool {
  (every slot: Size {
    if @recruits.has(slot) {
      @members.has(slot)
    } else {
      not @members.has(slot) or @listed(slot) is none
    }
  })
    and every enemy: Sighting {
      if @memory.remembers(enemy) and is_one_of(@members, units, enemy.id) {
        @recruits.has(enemy.id.slot)
      }
    }
}

// Whether an id is that of the unit in one of these slots.
spec fn is_one_of(slots: BitList, units: Units, id: UnitId) -> Bool {
  slots.has(id.slot) and units.entry(id.slot) is some(entry) and entry.id == id
}

// Whether no unit was lost in two places, or was already remembered when it was lost.
spec fn Team.has_lost_each_once(self) -> Bool {
  every enemy in @report.lost {
    every other: Sighting {
      if other.id == enemy.id {
        not @memory.remembers(other) and (other == enemy or not @report.lost.has(other))
      }
    }
  }
}

// Whether an enemy would be remembered, if the team had lost some and spotted some others.
spec fn Team.would_remember(self, lost: [Sighting], spotted: [Sighting], enemy: Sighting) -> Bool {
  (@memory.remembers(enemy) or (lost.has(enemy) and not @is_visible(enemy.cell)))
    and not has_unit(spotted, enemy.id)
}

spec fn Team.has_applied(self, earlier: Team, lost: [Sighting], spotted: [Sighting]) -> Bool {
  @memory.has_same_cells(earlier.memory) and every enemy: Sighting {
    @memory.remembers(enemy) == earlier.would_remember(lost, spotted, enemy)
  }
}

// Whether the whole report has been applied, and the recruits before the slot `end` forgotten.
spec fn Team.has_remembered_enemies(self, earlier: Team, units: Units, end: Int) -> Bool {
  @memory.has_same_cells(earlier.memory) and every enemy: Sighting {
    @memory.remembers(enemy)
      == (earlier.would_remember(earlier.report.lost, earlier.report.spotted, enemy)
        and not (enemy.id.slot < end and is_one_of(earlier.recruits, units, enemy.id)))
  }
}
