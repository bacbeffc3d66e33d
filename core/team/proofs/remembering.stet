// What a team may remember of its enemies, and how a tick's report changes that.

part of team

pub spec fn Team.remembers_only_hidden(self) -> Bool {
  every enemy: Sighting {
    if @memory.remembers(enemy) { not @is_visible(enemy.cell) }
  }
}

spec fn Team.remembers_none_in_view(self) -> Bool {
  every enemy: Sighting {
    if @memory.remembers(enemy) {
      not (@listed(enemy.id.slot) is some(seen) and seen.id == enemy.id)
    }
  }
}

// Whether each recruit is a member, and no other member is still known as an enemy.
spec fn Team.knows_its_own(self, units: Units) -> Bool {
  (every slot: Size {
    if @recruits.has(slot) {
      @members.has(slot)
    } else {
      not @members.has(slot) or @listed(slot) is none
    }
  })
    and every enemy: Sighting {
      if @memory.remembers(enemy) and is_one_of(@members, units, enemy.id) {
        @recruits.has(enemy.id.slot)
      }
    }
}

// Whether an id is that of the unit in one of these slots.
spec fn is_one_of(slots: BitList, units: Units, id: UnitId) -> Bool {
  slots.has(id.slot) and units.entry(id.slot) is some(entry) and entry.id == id
}

// Whether no unit was lost in two places, or was already remembered when it was lost.
spec fn Team.has_lost_each_once(self) -> Bool {
  every enemy in @report.lost {
    every other: Sighting {
      if other.id == enemy.id {
        not @memory.remembers(other) and (other == enemy or not @report.lost.has(other))
      }
    }
  }
}

// Whether an enemy would be remembered, if the team had lost some and spotted some others.
spec fn Team.would_remember(self, lost: [Sighting], spotted: [Sighting], enemy: Sighting) -> Bool {
  (@memory.remembers(enemy) or (lost.has(enemy) and not @is_visible(enemy.cell)))
    and not has_unit(spotted, enemy.id)
}

spec fn Team.has_applied(self, earlier: Team, lost: [Sighting], spotted: [Sighting]) -> Bool {
  @memory.has_same_cells(earlier.memory) and every enemy: Sighting {
    @memory.remembers(enemy) == earlier.would_remember(lost, spotted, enemy)
  }
}

// Whether the whole report has been applied, and the recruits before the slot `end` forgotten.
spec fn Team.has_remembered_enemies(self, earlier: Team, units: Units, end: Int) -> Bool {
  @memory.has_same_cells(earlier.memory) and every enemy: Sighting {
    @memory.remembers(enemy)
      == (earlier.would_remember(earlier.report.lost, earlier.report.spotted, enemy)
        and not (enemy.id.slot < end and is_one_of(earlier.recruits, units, enemy.id)))
  }
}
