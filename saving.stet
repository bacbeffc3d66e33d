// Saving a Fog, and loading it. A save is loaded by playing it into a new Fog: the world as it was
// at the last tick, a tick, what each team knew besides, and then the changes that were waiting.

part of fog

// Returns all of the fog as bytes, with any changes that no tick has seen yet. Fogs that have had
// the same calls return the same bytes.
pub fn Fog.save(self) -> List<u8> {
  claim envelope.is_whole(result)
  claim envelope.version_of(result) == if @teams.any(team => team.awaits_map) { 2 } else { 1 }
  claim any saved: Snapshot { holds(result, saved) and @has_game_of(saved) }

  pack(@snapshot())
}

// Returns a fog that can't be told from the one that was saved, and in which its ids are good.
pub fn Fog.load(save: [u8]) -> Fog fails LoadProblem {
  // No save is whole once it's been cut short, added to or changed in one byte.
  claim if succeeds { envelope.is_whole(save) }
  claim (fails :later_version(_)) == (envelope.version_of(save) > envelope.latest_version)
  claim every saved: Snapshot {
    if succeeds and holds(save, saved) { result.has_game_of(saved) }
  }

  saved = unpack(save)
  restore(saved) catch _ { fail :damaged }
}

// Loads a save as `load` does, unless its game is over a limit. The fog may then outgrow them.
pub fn Fog.load_within(save: [u8], limits: Limits) -> Fog fails LoadProblem | OverLimit {
  // A save is refused as over the limits exactly when it is, and otherwise they change nothing.
  claim if fails OverLimit(_) { 1 <= envelope.version_of(save) <= envelope.latest_version }
  claim every saved: Snapshot {
    if 1 <= envelope.version_of(save) <= envelope.latest_version and holds(save, saved) {
      (fails OverLimit(_)) == not is_within(saved, limits)
    }
  }

  claim if succeeds {
    Fog.load(save) succeeds and identical(result, Fog.load(save))
  }

  claim if fails :not_a_save { Fog.load(save) fails :not_a_save }
  claim if fails :damaged { Fog.load(save) fails :damaged }
  claim (fails :later_version(_)) == (envelope.version_of(save) > envelope.latest_version)

  // The costly work is never done for a game that's too large, and no caller is given one.
  claim before restore(saved) { is_within(saved, limits) }
  claim if fails OverLimit(_) { Fog.new never called }
  claim if succeeds {
    result.width() * result.height() <= limits.cells
      and result.team_count() <= limits.teams
      and every id: UnitId {
        if result.unit(id) is some(unit) { unit.range <= limits.range }
      }
  }

  saved = unpack(save)
  check_limits(saved, limits)
  restore(saved) catch _ { fail LoadProblem.damaged }
}

// A loaded fog has the same tiles and units, by the same ids, and the same given maps waiting.
// This is only here for its claim.
internal fn Fog.reloaded(self) -> Fog fails LoadProblem {
  claim if succeeds {
    (result.width(), result.height(), result.team_count()) == (@width(), @height(), @team_count())
      and (every cell: Cell { result.tile(cell) == @tile(cell) })
      and every id: UnitId { result.unit(id) == @unit(id) }
  }

  claim if succeeds { result.awaits_same_maps(self) }

  Fog.load(@save())
}

spec fn Fog.has_game_of(self, saved: Snapshot) -> Bool {
  @has_world_of(saved) and @awaits_maps_until(saved.awaits_map, saved.awaits_map.size)
}

spec fn Fog.has_world_of(self, saved: Snapshot) -> Bool {
  (@width(), @height(), @team_count()) == (saved.width, saved.height, saved.teams.size)
    and @has_tiles_until(saved.now, saved.contents, 0, @height())
    and every id: UnitId { @unit(id) == unit_in(saved.now.slots, id) }
}

fn Fog.snapshot(self) -> Snapshot {
  claim @has_game_of(result)

  at_last_tick = world_of(@terrain.settled_heights(), @units.settled_slots())
  padding = List.filled(padding_size(at_last_tick, @width(), @height()), u8(0))
  Snapshot {
    width: @width(),
    height: @height(),
    contents: @terrain.contents(),
    at_last_tick,
    now: world_of(@terrain.heights(), @units.saved_slots()),
    vacant: copy @units.vacant,
    teams: @teams.map(team => team.saved(@units.slot_count())),
    awaits_map: @teams.map(team => team.awaits_map),
    padding,
  }
}

fn world_of(heights: [Heights], take slots: List<SavedSlot>) -> World {
  World { grounds: heights.map(cell => cell.ground), walls: heights.map(cell => cell.wall), slots }
}

fn restore(saved: Snapshot) -> Fog fails Impossible | Problem {
  claim if succeeds { result.has_game_of(saved) }

  check(has_right_sizes(saved))
  var fog = Fog.new(saved.width, saved.height, saved.teams.size)
  fog.catch_up(saved.at_last_tick, saved.contents)
  fog.tick()
  fog = with_knowledge(fog, saved.teams)
  fog.catch_up(saved.now, saved.contents)
  fog.reorder_vacant(saved.vacant)
  for team, is_waiting in saved.awaits_map {
    invariant fog.has_world_of(saved) and fog.awaits_maps_until(saved.awaits_map, team)

    if is_waiting { fog.give_map(team) }
  }

  fog
}

// This isn't a method, since no method but a tick may change what a team is told.
fn with_knowledge(take fog: Fog, saved: [SavedTeam]) -> Fog fails Impossible {
  claim if succeeds {
    identical(result.terrain, (old fog).terrain)
      and identical(result.units, (old fog).units)
      and result.teams.size == (old fog).teams.size
      and result.awaits_same_maps(old fog)
  }

  Fog { terrain, teams: ticked, units: army, sight: masks } = take fog
  var all = ticked
  for number, edit team in all {
    team.restore(saved[number], number, saved.size, army, terrain)
  }

  Fog { terrain, teams: all, units: army, sight: masks }
}

// Makes the changes that lead to a saved world.
fn Fog.catch_up(edit self, world: World, contents: [u32]) fails Impossible | Problem {
  claim if succeeds { @has_tiles_until(world, contents, 0, @height()) }
  claim if succeeds { @has_units_until(old self, world.slots, world.slots.size) }

  @catch_up_tiles(world, contents)
  for slot, saved in world.slots { @catch_up_slot(id_of(slot, saved.generation), saved.unit) }
}

fn Fog.catch_up_tiles(edit self, world: World, contents: [u32]) fails Impossible | Problem {
  claim if succeeds { @has_tiles_until(world, contents, 0, @height()) }
  claim identical(@units, old @units)

  for y in 0..@height() {
    for x in 0..@width() {
      invariant @has_tiles_until(world, contents, x, y)

      at = y * @width() + x
      ground = Height.of(world.grounds[at]) else fail Impossible {}
      wall = Height.of(world.walls[at]) else fail Impossible {}
      @set_tile(Cell { x, y }, Tile { ground, wall, content: contents[at] })
    }
  }
}

fn Fog.catch_up_slot(edit self, id: UnitId, saved: Unit?) fails Impossible | Problem {
  claim identical(@terrain, old @terrain)
  claim if succeeds {
    every other: UnitId {
      @unit(other)
        == if other == id {
          saved
        } else if slot_of(other) == slot_of(id) {
          none
        } else {
          (old self).unit(other)
        }
    }
  }

  check(saved is none or not is_spent(id))
  if @units.has(id) and saved is some(unit) { return @update_unit(id, unit) }
  if @units.id_at(slot_of(id)) is some(earlier) { @remove_unit(earlier) }
  @reopen(id)
  if saved is some(unit) { _ = @add_unit(unit) }
}

fn Fog.reopen(edit self, id: UnitId) fails Impossible {
  claim @has_same_world(old self) and identical(@terrain, old @terrain)
  claim if succeeds { @units.next_id() == id }

  @units.reopen(id)
  proof teams_follow(@teams, @teams, old @units, @units, @terrain, slot_of(id))
}

fn Fog.reorder_vacant(edit self, order: [Size]) fails Impossible {
  claim @has_same_world(old self)

  @units.reorder_vacant(order)
  proof teams_follow(@teams, @teams, old @units, @units, @terrain, 0)
}
