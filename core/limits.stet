// The largest game that a load should accept, and the check of a save against that.

import ./save/snapshot { Snapshot, World }

// The most cells on the map, the most teams, the most units and the longest range. The last two
// hold for the units as they stood at the last tick, and separately for the units as they are now.
pub data Limits { cells: Int, teams: Int, units: Int, range: Int }

// The limit that a save is over. If there are several, it's the first of them here.
pub type OverLimit = too_many_cells | too_many_teams | too_many_units | range_too_long

pub OverLimit is Shown {
  fn text(self) -> Text {
    match self {
      :too_many_cells => "the save is over the limit on cells"
      :too_many_teams => "the save is over the limit on teams"
      :too_many_units => "the save is over the limit on units"
      :range_too_long => "the save is over the limit on range"
    }
  }
}

pub spec fn is_within(saved: Snapshot, limits: Limits) -> Bool {
  saved.width * saved.height <= limits.cells
    and saved.teams.size <= limits.teams
    and every world in [saved.at_last_tick, saved.now] {
      world.slots.count(slot => slot.unit is not none) <= limits.units
        and every slot in world.slots {
          if slot.unit is some(unit) { unit.range <= limits.range }
        }
    }
}

// Nothing else has been checked yet, so the number of cells may not fit in an Int.
pub fn check_limits(saved: Snapshot, limits: Limits) fails OverLimit {
  claim succeeds == is_within(saved, limits)

  cells = saved.width.checked_mul(saved.height) else fail :too_many_cells
  if cells > limits.cells { fail :too_many_cells }
  if saved.teams.size > limits.teams { fail :too_many_teams }
  if max(unit_count(saved.at_last_tick), unit_count(saved.now)) > limits.units {
    fail :too_many_units
  }

  if has_range_over(saved.at_last_tick, limits.range) or has_range_over(saved.now, limits.range) {
    fail :range_too_long
  }
}

fn unit_count(world: World) -> Int { world.slots.count(slot => slot.unit is not none) }

fn has_range_over(world: World, limit: Int) -> Bool {
  world.slots.any(slot => slot.unit is some(unit) and unit.range > limit)
}
