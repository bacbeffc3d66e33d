// The step of a tick that rebuilds the views of the units, and so brings the counts up to date.

part of team

simd fn Team.rebuild_views(edit self, units: Units, terrain: Terrain, sight: Sight) {
  proved require units.grid == @grid and terrain.grid == @grid
  proved require are_seated(@members, units, @views)
  proved require are_fresh_unless_stale(@members, units, @views, terrain.settled())
  claim @views.is_recounted_from(old @views) and are_seated(@members, units, @views)
  claim every seat: Size { not @views.was_left(seat) }
  claim are_rebuilt_until(@members, units, @views.scenes, terrain, past_the_end)

  @views.withdraw_leavers()
  for batch, members in @members.words {
    invariant are_rebuilt_until(@members, units, @views.scenes, terrain, 64 * batch)

    due = due_slots(members, batch, units, terrain)
    prove every slot in 64 * batch..64 * batch + 64 {
      if has_bit(due, slot % 64) {
        @members.has(slot)
      } else {
        not @members.has(slot) or is_undisturbed(units, terrain, slot)
      }
    }

    // This isn't `each_bit`, since a closure there couldn't prove what `rebuild` requires.
    var rest = due
    while rest != 0 {
      spec next = 64 * batch + masks.first_set_bit(rest)

      decreases rest
      invariant is_top_of(rest, due)
      invariant are_rebuilt_until(@members, units, @views.scenes, terrain, next)

      slot = 64 * batch + masks.first_set_bit(rest)
      rest = masks.clear_first_set_bit(rest)
      spec before = @views.scenes
      @views.rebuild(units.seat_at(slot), units.occupant(slot), terrain, sight)
      proof one_more_view(@members, units, old @views, before, @views.scenes, terrain, slot)
    }
  }
}

// Returns those of a batch's members whose views may have changed.
inline fn due_slots(members: u64, batch: Size, units: Units, terrain: Terrain) -> u64 {
  claim every k in 0..64 {
    if has_bit(result, k) {
      has_bit(members, k)
    } else {
      not has_bit(members, k) or is_undisturbed(units, terrain, 64 * batch + k)
    }
  }

  var due = members & units.stale.words[batch]
  if terrain.reshaped_block_count() == 0 {
    prove every k in 0..64 {
      if units.entry(64 * batch + k) is some(entry) { has_unchanged_view(entry.unit, terrain) }
    } by {
      if units.entry(64 * batch + k) is some(found) { same_heights_same_view(found.unit, terrain) }
    }

    return due
  }

  resting = members & ~due
  each_bit(resting, bit => {
    invariant every k in 0..64 {
      if has_bit(due, k) {
        has_bit(members, k)
      } else {
        not has_bit(members, k)
          or (has_bit(resting, k) and (k >= bit or is_undisturbed(units, terrain, 64 * batch + k)))
      }
    }

    unit = units.occupant(64 * batch + bit)
    is_due = terrain.may_disturb(unit.cell, unit.range, unit.eye_height)

    // This is why the unit can be skipped.
    proof if not is_due { same_heights_same_view(unit, terrain) }
    due |= u64(is_due) << bit
  })

  due
}
