// Why a team stays in step when a unit or a tile changes, and is told nothing new.

part of team

// Whether nothing differs but the members and their seats.
pub spec fn Team.differs_only_in_members(self, other: Team) -> Bool {
  @has_same_lists(other)
    and identical(@memory, other.memory)
    and identical(@report, other.report)
    and identical(@views.counts, other.views.counts)
}

pub spec fn Team.has_enlisted(self, earlier: Team, slot: Size, seat: Seat) -> Bool {
  (now, was) = (@views, earlier.views)
  @differs_only_in_members(earlier)
    and not was.is_taken(seat)
    and was.scenes.is_prefix_of(now.scenes)
    and (every other: Size {
      @members.has(other) == (earlier.members.has(other) or other == slot)
        and @recruits.has(other) == (earlier.recruits.has(other) or other == slot)
    })
    and (every other: Size {
      now.is_taken(other) == (was.is_taken(other) or other == seat)
    })
    and every other: Size { now.was_left(other) == was.was_left(other) }
}

pub spec fn Team.has_discharged(self, earlier: Team, slot: Size, seat: Seat) -> Bool {
  (now, was) = (@views, earlier.views)
  @differs_only_in_members(earlier)
    and now.scenes == was.scenes
    and (every other: Size {
      @members.has(other) == (earlier.members.has(other) and other != slot)
        and @recruits.has(other) == (earlier.recruits.has(other) and other != slot)
    })
    and (every other: Size {
      now.is_taken(other) == (was.is_taken(other) and other != seat)
    })
    and every other: Size {
      now.was_left(other) == (was.was_left(other) or other == seat)
    }
}

// The seat that a slot's unit has in a team, if it's a member.
spec fn seat_in(units: Units, number: Int, slot: Size) -> Seat? {
  if units.entry(slot) is some(entry) and entry.unit.team == number { entry.seat } else { none }
}

// Whether a team has done what the change of one slot asks of it.
pub spec fn Team.has_followed(
  self,
  earlier: Team,
  number: Int,
  was: Units,
  now: Units,
  slot: Size,
) -> Bool {
  match (seat_in(was, number, slot), seat_in(now, number, slot)) {
    (none, some(seat)) => @has_enlisted(earlier, slot, seat)
    (some(seat), none) => @has_discharged(earlier, slot, seat)
    (none, none) => identical(self, earlier)
    (some(seat), some(next)) =>
      seat == next and was.entry(slot)?.id == now.entry(slot)?.id and identical(self, earlier)
  }
}

pub proof fn one_unit_changes(
  before: Team,
  after: Team,
  number: Int,
  was: Units,
  now: Units,
  land: Land,
  slot: Size,
) {
  require before.is_in_step(number, was, land), now.differs_at(was, slot)
  require after.has_followed(before, number, was, now, slot)

  claim after.is_in_step(number, now, land) and after.differs_only_in_members(before)

  prove after.differs_only_in_members(before)
  prove are_members(after.members, now, number)
  prove have_own_seats(after.members, now)
  prove are_seated(after.members, now, after.views)
  prove are_fresh_unless_stale(after.members, now, after.views, land)
  prove after.is_listed_unless_stale(now)
  prove after.knows_its_own(now)
}

pub spec fn Team.has_kept_tile(self, earlier: Team, cell: Cell, tile: Tile) -> Bool {
  opaque

  (now, was) = (@views, earlier.views)
  @has_same_lists(earlier)
    and @members == earlier.members
    and @recruits == earlier.recruits
    and identical(@report, earlier.report)
    and now.scenes == was.scenes
    and have_same_counts(now, was)
    and (every seat: Size {
      now.is_taken(seat) == was.is_taken(seat) and now.was_left(seat) == was.was_left(seat)
    })
    and (every enemy: Sighting { @memory.remembers(enemy) == earlier.memory.remembers(enemy) })
    and (@has_touched_all_changes() or not earlier.has_touched_all_changes())
    and @memory.has_kept(earlier.memory, @grid.index_of(cell), tile)
}

pub proof fn one_tile_changes(
  before: Team,
  after: Team,
  number: Int,
  units: Units,
  was: Terrain,
  now: Terrain,
  cell: Cell,
) {
  require before.is_in_step(number, units, was.settled()), before.grid.has(cell)
  require after.has_kept_tile(before, cell, was.now().tile(cell))
  require every other: Cell {
    other == cell or now.now().tile(other) == was.now().tile(other)
  }

  claim after.is_in_step(number, units, was.settled())
  claim after.is_told_the_same(now.now(), before, was.now())

  unfold before.is_in_step(number, units, was.settled())
  unfold after.has_kept_tile(before, cell, was.now().tile(cell))
  prove every other: Cell { after.is_visible(other) == before.is_visible(other) }
}
