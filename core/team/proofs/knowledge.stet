// Why a team stays in step when it learns more than it sees, from a given map or from a save.

part of team

// Whether the team has the same members and views as before, and sees the same cells and enemies.
// What it has explored, remembers and last reported may differ.
spec fn Team.differs_only_in_history(self, earlier: Team) -> Bool {
  (now, was) = (@views, earlier.views)
  @grid == earlier.grid
    and @members == earlier.members
    and @recruits == earlier.recruits
    and now.scenes == was.scenes
    and (every seat: Size {
      now.is_taken(seat) == was.is_taken(seat) and now.was_left(seat) == was.was_left(seat)
    })
    and (every index: Size {
      @memory.is_visible(index) == earlier.memory.is_visible(index)
    })
    and (every slot: Size {
      @listed(slot) == earlier.listed(slot)
        and @slots_in_view.has(slot) == earlier.slots_in_view.has(slot)
    })
    and (@is_indexed() or not earlier.is_indexed())
    and (@has_touched_all_changes() or not earlier.has_touched_all_changes())
}

spec fn Team.remembers_same_enemies(self, earlier: Team) -> Bool {
  every enemy: Sighting { @memory.remembers(enemy) == earlier.memory.remembers(enemy) }
}

spec fn Team.may_remember(self, enemy: Sighting, number: Int, units: Units) -> Bool {
  not @is_visible(enemy.cell)
    and not (@listed(enemy.id.slot) is some(seen) and seen.id == enemy.id)
    and not (units.get(enemy.id) is some(unit) and unit.team == number)
}

spec fn Team.has_only_gained_knowledge(self, earlier: Team, number: Int, units: Units) -> Bool {
  @differs_only_in_history(earlier) and every enemy: Sighting {
    if @memory.remembers(enemy) {
      earlier.memory.remembers(enemy) or earlier.may_remember(enemy, number, units)
    }
  }
}

proof fn knowledge_keeps_step(before: Team, after: Team, number: Int, units: Units, land: Land) {
  require before.is_in_step(number, units, land),
    after.has_only_gained_knowledge(before, number, units)

  claim after.is_in_step(number, units, land) and after.knows_each_enemy_once()

  prove after.is_sound()
  prove after.knows_its_own(units)

  listed_is_in_view(after)
}
