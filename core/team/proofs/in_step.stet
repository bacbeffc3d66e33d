// What holds of a team between calls. changes.stet shows that each change keeps it so, and
// tick.stet that each tick does.

part of team

// No slot or block has a number this high. So as the `end` of some work, it stands for all of it.
const past_the_end = 1 << 56

// `land` is as it was at the last tick, and so is each unit whose slot isn't stale.
pub spec fn Team.is_in_step(self, number: Int, units: Units, land: Land) -> Bool {
  opaque

  claim if result { units.grid == @grid and land.grid == @grid }

  units.grid == @grid
    and land.grid == @grid
    and @is_sound()
    and are_members(@members, units, number)
    and are_seated(@members, units, @views)
    and are_fresh_unless_stale(@members, units, @views, land)
    and @is_listed_unless_stale(units)
    and @knows_its_own(units)
}

// The part of that which doesn't depend on the units.
spec fn Team.is_sound(self) -> Bool {
  @has_touched_all_changes()
    and @remembers_only_hidden()
    and @remembers_none_in_view()
    and @is_indexed()
    and @has_bits_of_listed()
}

pub spec fn Team.is_blank(self) -> Bool {
  not @awaits_map
    and @members.words.is_empty()
    and @recruits.words.is_empty()
    and @slots_in_view.words.is_empty()
    and @in_view.is_empty()
    and @views.scenes.is_empty()
    and @report.newly_seen.is_empty()
    and @report.newly_hidden.is_empty()
    and @report.spotted.is_empty()
    and @report.lost.is_empty()
    and (every enemy: Sighting { not @memory.remembers(enemy) })
    and every index: Size {
      @views.counts.count(index) == 0
        and not @memory.is_current(index)
        and @memory.kept(index) is none
        and not @memory.is_visible(index)
    }
}

spec fn have_same_counts(a: Views, b: Views) -> Bool {
  every index: Size { a.counts.count(index) == b.counts.count(index) }
}

spec fn Team.has_same_lists(self, other: Team) -> Bool {
  @grid == other.grid
    and @in_view == other.in_view
    and @indexes_in_view == other.indexes_in_view
    and every slot: Size { @slots_in_view.has(slot) == other.slots_in_view.has(slot) }
}

spec fn Team.has_same_members(self, other: Team) -> Bool {
  every slot: Size { @members.has(slot) == other.members.has(slot) }
}
