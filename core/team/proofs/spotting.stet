// How the enemies in view are listed by slot, and what the report gains as that list changes.

part of team

// The enemy in view that has a slot, if there is one.
pub spec fn Team.listed(self, slot: Int) -> Sighting? {
  listed_in(@in_view, @indexes_in_view, slot)
}

spec fn listed_in(in_view: [Sighting], indexes: [u32], slot: Int) -> Sighting? {
  opaque

  claim if result is some(enemy) { enemy.id.slot == slot }

  found = try in_view.get(try indexes.get(slot))
  if found.id.slot == slot { found } else { none }
}

spec fn Team.is_indexed(self) -> Bool { are_indexed(@in_view, @indexes_in_view) }

spec fn are_indexed(in_view: [Sighting], indexes: [u32]) -> Bool {
  every at, enemy in in_view {
    enemy.id.slot < indexes.size and indexes[enemy.id.slot] == at
  }
}

proof fn listed_is_in_view(team: Team) {
  require team.is_indexed()

  claim every enemy: Sighting {
    team.in_view.has(enemy) == (team.listed(enemy.id.slot) == enemy)
  }

  claim every id: UnitId {
    has_unit(team.in_view, id) == (team.listed(id.slot) is some(enemy) and enemy.id == id)
  }

  claim every enemy: Sighting { team.in_view.count_of(enemy) == Int(team.in_view.has(enemy)) }
}

// What should be listed for a slot.
spec fn Team.enemy_at(self, units: Units, slot: Int) -> Sighting? {
  entry = try units.entry(slot)
  if not @members.has(slot) and @is_visible(entry.unit.cell) { entry.sighting() } else { none }
}

spec fn is_among(slot: Size, batch: Size, slots: u64) -> Bool {
  slot / 64 == batch and has_bit(slots, slot % 64)
}

spec fn Team.has_bits_of_listed(self) -> Bool {
  every slot: Size { @slots_in_view.has(slot) == (@listed(slot) is not none) }
}

spec fn Team.is_listed_as_it_is(self, units: Units, slot: Int) -> Bool {
  enemy = @listed(slot) else return true
  slot < units.slot_count()
    and (units.stale.has(slot) or (units.entry(slot) is some(entry) and entry.sighting() == enemy))
}

spec fn Team.is_listed_unless_stale(self, units: Units) -> Bool {
  every slot: Size {
    (slot < units.slot_count() and units.stale.has(slot)) or @listed(slot) == @enemy_at(units, slot)
  }
}

spec fn Team.is_ready_to_spot(self, units: Units) -> Bool {
  has_same_cells = @report.newly_seen.is_empty() and @report.newly_hidden.is_empty()
  @is_indexed()
    and @has_bits_of_listed()
    and (not has_same_cells or @is_listed_unless_stale(units))
    and every slot: Size { @is_listed_as_it_is(units, slot) }
}

spec fn Team.has_spotted_until(self, earlier: Team, units: Units, end: Int) -> Bool {
  every slot: Size {
    @listed(slot) == if slot < end { earlier.enemy_at(units, slot) } else { earlier.listed(slot) }
  }
}

// Whether those of some slots of a batch that are before the bit `end` are listed as they should
// be, and all others are as they were.
spec fn Team.has_relisted_until(
  self,
  earlier: Team,
  units: Units,
  batch: Size,
  slots: u64,
  end: Int,
) -> Bool {
  every slot: Size {
    @listed(slot)
      == if is_among(slot, batch, slots) and slot % 64 < end {
        earlier.enemy_at(units, slot)
      } else {
        earlier.listed(slot)
      }
  }
}

// Whether one listing of a slot is this enemy, and the other isn't the same unit.
spec fn is_only_in(one: Sighting?, other: Sighting?, enemy: Sighting) -> Bool {
  one == enemy and not (other is some(same) and same.id == enemy.id)
}

// Whether the report has gained just the enemies that have come and gone since it had these lists.
spec fn Team.has_reported_enemies(
  self,
  earlier: Team,
  spotted: [Sighting],
  lost: [Sighting],
) -> Bool {
  @is_indexed() and every enemy: Sighting {
    (was, now) = (earlier.listed(enemy.id.slot), @listed(enemy.id.slot))
    @report.spotted.count_of(enemy) == spotted.count_of(enemy) + Int(is_only_in(now, was, enemy))
      and @report.lost.count_of(enemy) == lost.count_of(enemy) + Int(is_only_in(was, now, enemy))
  }
}

spec fn Team.has_reported_since(self, earlier: Team) -> Bool {
  @has_reported_enemies(earlier, earlier.report.spotted, earlier.report.lost)
}

// Two steps that change different slots report what one step would.
proof fn reports_add_up(a: Team, b: Team, c: Team, spotted: [Sighting], lost: [Sighting]) {
  require b.has_reported_enemies(a, spotted, lost), c.has_reported_since(b)
  require every slot: Size {
    a.listed(slot) == b.listed(slot) or b.listed(slot) == c.listed(slot)
  }

  claim c.has_reported_enemies(a, spotted, lost)
}
