// Saving a Fog, and loading it. A save is loaded by playing it into a new Fog: the world as it was
// at the last tick, a tick, what each team knew besides, and then the changes that were waiting.

part of fog

// Returns all of the fog as bytes, with any changes that no tick has seen yet. Fogs that have had
// the same calls return the same bytes.
pub fn Fog.save(self) -> List<u8> {
  claim envelope.is_whole(result) and envelope.version_of(result) == envelope.current_version

  envelope.seal(bytes.encode(@snapshot()))
}

// Returns a fog that can't be told from the one that was saved, and in which its ids are good.
pub fn Fog.load(save: [u8]) -> Fog fails LoadProblem {
  // No save is whole once it's been cut short, added to or changed in one byte.
  claim if succeeds { envelope.is_whole(save) }
  claim (fails :later_version(_)) == (envelope.version_of(save) > envelope.current_version)

  saved = bytes.try_decode<Snapshot>(envelope.open(save)) else fail :damaged
  restore(saved) catch _ { fail :damaged }
}

fn Fog.snapshot(self) -> Snapshot {
  (before, now) = (@terrain.settled_heights(), @terrain.heights())
  Snapshot {
    width: @width(),
    height: @height(),
    contents: @terrain.contents(),
    at_last_tick: world_of(before, @units.settled_slots()),
    now: world_of(now, @units.saved_slots()),
    vacant: copy @units.vacant,
    teams: @teams.map(team => team.saved(@units.slot_count())),
  }
}

fn world_of(heights: [Heights], take slots: List<SavedSlot>) -> World {
  World { grounds: heights.map(cell => cell.ground), walls: heights.map(cell => cell.wall), slots }
}

fn restore(saved: Snapshot) -> Fog fails Impossible | Problem {
  check(saved.has_right_sizes())
  var fog = Fog.new(saved.width, saved.height, saved.teams.size)
  fog.catch_up(saved.at_last_tick, saved.contents)
  fog.tick()
  fog = with_knowledge(fog, saved.teams)
  fog.catch_up(saved.now, saved.contents)
  fog.reorder_vacant(saved.vacant)
  fog
}

// This isn't a method, since no method but a tick may change what a team is told.
fn with_knowledge(take fog: Fog, saved: [SavedTeam]) -> Fog fails Impossible {
  Fog { terrain: map, teams: ticked, units: army, sight: masks } = take fog
  var all = ticked
  for number, edit team in all {
    invariant are_in_step(all, army, map) and every other in all { other.knows_each_enemy_once() }

    team.restore(saved[number], number, saved.size, army, map)
  }

  Fog { terrain: map, teams: all, units: army, sight: masks }
}

// Makes the changes that lead to a saved world.
fn Fog.catch_up(edit self, world: World, contents: [u32]) fails Impossible | Problem {
  for at, content in contents {
    cell = Cell { x: at % @width(), y: at / @width() }
    @set_tile(cell, Tile { ground: world.grounds[at], wall: world.walls[at], content })
  }

  for slot, saved in world.slots { @catch_up_slot(id_of(slot, saved.generation), saved.unit) }
}

fn Fog.catch_up_slot(edit self, id: UnitId, saved: Unit?) fails Impossible | Problem {
  check(saved is none or not is_spent(id))
  if @units.has(id) and saved is some(unit) { return @update_unit(id, unit) }
  if @units.id_at(slot_of(id)) is some(earlier) { @remove_unit(earlier) }
  @units.reopen(id)
  if saved is some(unit) { _ = @add_unit(unit) }
}

fn Fog.reorder_vacant(edit self, order: [Size]) fails Impossible { @units.reorder_vacant(order) }
