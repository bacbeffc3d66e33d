// The step of a tick that remembers the enemies that were lost, and forgets those that were found.

part of team

// Brings the last known positions up to date, once the report has the enemies.
fn Team.remember_enemies(edit self, units: Units) {
  proved require @has_lost_each_once()
  proved require every slot: Size {
    if @recruits.has(slot) { units.entry(slot) is not none }
  }

  claim @has_remembered_enemies(old self, units, past_the_end)
  claim every slot: Size { not @recruits.has(slot) }

  // An enemy is remembered if its cell was hidden, and not if the team saw the cell empty.
  for done, enemy in @report.lost {
    invariant @has_applied(old self, @report.lost[..done], [])

    if not @memory.sees(@grid.spot(enemy.cell)) { @memory.keep_enemy(enemy) }
  }

  for done, enemy in @report.spotted {
    invariant @has_applied(old self, @report.lost, @report.spotted[..done])

    @memory.forget_enemy(enemy.id)
  }

  // This comes after the lost enemies, since one that has just joined the team may be among those.
  for batch, recruits in @recruits.words {
    each_bit(recruits, bit => {
      invariant @has_remembered_enemies(old self, units, 64 * batch + bit)

      @memory.forget_enemy(units.sighting(64 * batch + bit).id)
    })
  }

  @recruits.clear()
}
