// Plays random games on a Fog and on a plain model, which works everything out afresh at each tick
// from the rules in README.md and NOTES.md. It only uses what the package's users can.

import fog {
  Appearance, Cell, CellSet, Fog, Height, Limits, OverLimit, Range, Sighting, Tile, Unit, UnitId,
}
import random
import ./plain_sight

// What a random game is made of.
data Style {
  team_count: Int = 3,

  // Each ground, wall and eye height is drawn from these.
  grounds: List<Height> = [0, 1, 2],
  walls: List<Height> = [0, 1],
  eye_heights: List<Height> = [0, 0, 0, 1],

  // Most ranges are below the first limit, and a tenth of them only below the second.
  usual_range: Int = 9,
  rare_range: Int = 40,

  // A tick has fewer changes than this, and this share of the moves go anywhere on the map.
  changes: Int = 12,
  jumps: F64 = 0.2,

  // The share of changes that come with a map for some team.
  maps: F64 = 0.0,
}

// What the model knows of one team, as of the last tick.
data Knowledge {
  watchers: Map<Cell, Int> = Map(),
  last_seen: Map<Cell, Tile> = Map(),
  in_view: List<Sighting> = [],
  remembered: List<Sighting> = [],
}

fn Knowledge.appearance(self, cell: Cell) -> Appearance {
  tile = @last_seen.get(cell) else return :unexplored
  if @watchers.has(cell) { :visible(tile) } else { :remembered(tile) }
}

type Game {
  style: Style,
  fog: Fog,
  rng: random.Rng,
  tiles: Map<Cell, Tile>,
  units: Map<UnitId, Unit> = Map(),
  teams: List<Knowledge>,

  // The teams that have been given the map since the last tick.
  given_map: Set<Int> = Set(),
}

fn Game.new(seed: u32, width: Int, height: Int, style: Style) -> Game {
  var tiles = Map<Cell, Tile>()
  for y in 0..height {
    for x in 0..width { tiles[Cell { x, y }] = Tile {} }
  }

  Game {
    style,
    fog: Fog.new(width, height, style.team_count),
    rng: random.new(seed),
    tiles,
    teams: List.filled(style.team_count, Knowledge {}),
  }
}

fn Game.any_cell(edit self) -> Cell {
  Cell { x: @rng.below(@fog.width()), y: @rng.below(@fog.height()) }
}

// Half of the cells are near a unit, so that changes often matter to someone.
fn Game.busy_cell(edit self) -> Cell {
  if @rng.chance(0.5) { return @any_cell() }
  unit = @rng.choice(@units.values()) else return @any_cell()
  @cell_near(unit.cell, unit.range + 1)
}

fn Game.cell_near(edit self, cell: Cell, reach: Int) -> Cell {
  Cell {
    x: (cell.x + @rng.between(-reach, reach)).clamp(0, @fog.width() - 1),
    y: (cell.y + @rng.between(-reach, reach)).clamp(0, @fog.height() - 1),
  }
}

fn Game.any_of(edit self, heights: [Height]) -> Height { heights[@rng.below(heights.size)] }

fn Game.any_unit(edit self) -> Unit {
  is_rare = @rng.chance(0.1)
  Unit {
    team: @rng.below(@teams.size),
    cell: @busy_cell(),
    range: Range(@rng.below(if is_rare { @style.rare_range } else { @style.usual_range })),
    eye_height: @any_of(@style.eye_heights),
    tag: u64(@rng.below(100)),
  }
}

fn Game.add_unit(edit self) -> UnitId {
  unit = @any_unit()
  id = @fog.add_unit(unit)
  expect not @units.has(id)
  @units[id] = unit
  id
}

fn Game.remove_unit(edit self, id: UnitId) {
  @fog.remove_unit(id)
  _ = @units.swap_remove(id)
}

fn Game.change_tile(edit self) {
  cell = @busy_cell()
  content = u32(@rng.below(3))
  tile = if @rng.chance(0.3) {
    Tile { ..@tiles[cell], content }
  } else {
    Tile { ground: @any_of(@style.grounds), wall: @any_of(@style.walls), content }
  }

  @fog.set_tile(cell, tile)
  @tiles[cell] = tile
}

fn Game.change_unit(edit self) {
  id = @rng.choice(@units.keys()) else return
  match @rng.below(8) {
    0 => @remove_unit(id)
    1 => {
      var unit = @any_unit()
      unit.cell = @units[id].cell
      @fog.update_unit(id, unit)
      @units[id] = unit
    }
    else => {
      cell = if @rng.chance(@style.jumps) { @any_cell() } else { @cell_near(@units[id].cell, 2) }
      @fog.move_unit(id, cell)
      @units[id].cell = cell
    }
  }
}

fn Game.give_map(edit self) {
  team = @rng.below(@teams.size)
  @fog.give_map(team)
  @given_map.add(team)
}

fn Game.make_changes(edit self) {
  for _ in 0..@rng.below(@style.changes) {
    if @style.maps > 0.0 and @rng.chance(@style.maps) { @give_map() }
    match @rng.below(6) {
      0 => _ = @add_unit()
      1 | 2 => @change_tile()
      else => @change_unit()
    }
  }
}

fn Game.plain_watchers(self, team: Int) -> Map<Cell, Int> {
  tops = List.filled_by(@fog.height(), y => {
    List.filled_by(
      @fog.width(),
      x => Int(@tiles[Cell { x, y }].ground) + @tiles[Cell { x, y }].wall,
    )
  })

  var watchers = Map<Cell, Int>()
  for _, unit in @units {
    if unit.team != team { continue }
    eye = Int(@tiles[unit.cell].ground) + unit.eye_height
    for cell, _ in @tiles {
      if plain_sight.can_see(tops, unit.cell, eye, unit.range, cell) { watchers.increment(cell) }
    }
  }

  watchers
}

// Expects a set to have each key of `cells` that `except` lacks, once, and nothing else.
fn expect_difference(set: CellSet, cells: Map<Cell, Int>, except: Map<Cell, Int>) {
  expected = Set.of(cells.keys().filter(cell => not except.has(cell)))
  expect Set.of(set.list()) == expected and set.count() == expected.size
  expect set.is_empty() == (expected.size == 0)

  var visited = List<Cell>()
  set.each(cell => visited.push(cell))
  expect visited == set.list()
}

fn Game.enemies_on(self, cells: Map<Cell, Int>, viewer: Int) -> List<Sighting> {
  @units
    .map((id, unit) => Sighting { id, team: unit.team, cell: unit.cell, tag: unit.tag })
    .filter(unit => unit.team != viewer and cells.has(unit.cell))
}

fn not_among(units: [Sighting], others: [Sighting]) -> List<Sighting> {
  units.filter(unit => others.all(other => other.id != unit.id))
}

fn expect_same_units(actual: [Sighting], expected: [Sighting]) {
  expect actual.size == expected.size and Set.of(actual) == Set.of(expected)
}

fn Game.tick(edit self) {
  @fog.tick()
  for team in 0..@teams.size {
    watchers = @plain_watchers(team)
    in_view = @enemies_on(watchers, team)
    report = @fog.report(team)
    edit known = @teams[team]
    expect_difference(report.newly_seen, watchers, known.watchers)
    expect_difference(report.newly_hidden, known.watchers, watchers)
    expect_same_units(report.spotted, not_among(in_view, known.in_view))
    expect_same_units(report.lost, not_among(known.in_view, in_view))
    for cell, _ in watchers { known.last_seen[cell] = @tiles[cell] }
    if @given_map.swap_remove(team) {
      for cell, tile in @tiles {
        if not known.last_seen.has(cell) { known.last_seen[cell] = tile }
      }
    }

    out_of_view = not_among(known.remembered + known.in_view, in_view)
    known.remembered = out_of_view.filter(enemy => {
      not watchers.has(enemy.cell) and @units.get(enemy.id)?.team != team
    })

    known.in_view = in_view
    known.watchers = watchers
  }
}

fn Game.expect_same_answers(self) {
  for id, unit in @units { expect @fog.unit(id) == unit }
  for team, known in @teams {
    expect_same_units(@fog.enemies_in_view(team), known.in_view)
    expect_same_units(@fog.remembered_enemies(team), known.remembered)

    // Whatever the model says, no unit is in two places.
    enemies = @fog.remembered_enemies(team) + @fog.enemies_in_view(team)
    expect Set.of(enemies.map(enemy => enemy.id)).size == enemies.size
  }

  for cell, tile in @tiles {
    expect @fog.tile(cell) == tile
    for team, known in @teams {
      expect @fog.watchers(team, cell) == (known.watchers.get(cell) else 0)
      expect @fog.is_visible(team, cell) == known.watchers.has(cell)
      expect @fog.is_explored(team, cell) == known.last_seen.has(cell)
      expect @fog.appearance(team, cell) == known.appearance(cell)
    }
  }
}

fn Game.play_turn(edit self) {
  @make_changes()
  @expect_same_answers()
  @tick()
  @expect_same_answers()
}

// The first is crowded, and the others cross the edges of blocks.
type Board = small | wide | tall

fn Game.on(board: Board, seed: u32, style: Style = Style {}) -> Game {
  match board {
    :small => Game.new(seed, 9, 7, style)
    :wide => Game.new(seed, 70, 10, style)
    :tall => Game.new(seed, 17, 34, style)
  }
}

test "a game agrees with the model after each tick, and between ticks" (board: Board, seed: u32) {
  set_time_limit(120s)
  var game = Game.on(board, seed)
  for _ in 0..20 { game.play_turn() }
}

// A few heights serve for everything, so that a top is often level with an eye, or one above it.
test "a game on tall terrain agrees with the model" (seed: u32) {
  set_time_limit(120s)
  var rng = random.new(seed)
  (low, high) = (Height(rng.below(127)), Height(rng.between(64, 126)))
  heights: List<Height> = [0, 1, low, low + 1, high, high + 1, 127]
  style = Style { team_count: 2, grounds: heights, walls: heights, eye_heights: heights }
  var game = Game.new(seed, 36, 6, style)
  for _ in 0..60 { game.change_tile() }
  for _ in 0..8 { _ = game.add_unit() }
  for _ in 0..12 { game.play_turn() }
  expect game.tiles.any((_, tile) => tile.top() >= 128)
}

test "a game of one team or many, with several batches of slots, agrees with the model" {
  set_time_limit(120s)
  style = Style { team_count: each(1, 2, 9), usual_range: 3, rare_range: 6, changes: each(4, 150) }
  var game = Game.new(each(u32(1), 2), 40, 20, style)

  // The army grows, dwindles and grows again, so that slots and seats in each batch are reused.
  for size in [200, 30, 260] {
    while game.units.size < size { _ = game.add_unit() }
    while game.units.size > size {
      game.remove_unit(game.units.keys()[game.rng.below(game.units.size)])
    }

    for _ in 0..4 { game.play_turn() }
  }
}

test "a long game that remembers and forgets enemies again and again agrees with the model" {
  set_time_limit(120s)
  style = Style { team_count: 2, usual_range: 3, rare_range: 5, changes: 30, jumps: 0.9 }
  var game = Game.new(each(u32(1), 2, 3), 34, 8, style)
  var remembered = Set<Sighting>(), forgotten = 0
  for _ in 0..500 {
    while game.units.size > 24 { game.remove_unit(game.units.keys()[0]) }
    game.play_turn()
    now = Set.of(game.teams[0].remembered)
    forgotten += remembered.difference(now).size
    remembered = now
  }

  // That's enough for the ghosts to be swept many times.
  expect forgotten > 300
}

test "a game with ranges up to the longest agrees with the model" {
  set_time_limit(120s)
  (width, height) = each((300, 4), (4, 300))
  var game = Game.new(1, width, height, Style {
    team_count: 2,
    usual_range: 256,
    rare_range: 16,
    grounds: [0, 0, 0, 1],
  })

  for _ in 0..8 { _ = game.add_unit() }
  for _ in 0..12 { game.play_turn() }
  expect game.units.any((_, unit) => unit.range > 127)
}

test "a game that's saved and loaded before each tick and after it agrees with the model" (
  board: Board,
  seed: u32,
) {
  set_time_limit(120s)
  var game = Game.on(board, seed)
  for _ in 0..12 {
    game.make_changes()
    game.reload()
    game.expect_same_answers()
    game.tick()
    game.reload()
    game.expect_same_answers()
  }
}

test "a game whose teams are given the map, and that's loaded now and then, agrees with the model" (
  board: Board,
  seed: u32,
) {
  set_time_limit(120s)
  var game = Game.on(board, seed, Style { usual_range: 4, rare_range: 9, jumps: 0.7, maps: 0.1 })
  for _ in 0..12 {
    game.make_changes()
    if game.rng.chance(0.3) { game.reload() }
    game.expect_same_answers()
    game.tick()
    game.expect_same_answers()
  }
}

fn Game.reload(edit self) { @fog = Fog.load(@fog.save()) }

// Tries limits that are at the game's size, or one away. `ticked` has the units of the last tick.
fn Game.expect_limits_kept(edit self, ticked: [Unit]) {
  (save, now) = (@fog.save(), @units.values())
  (cells, teams, units) = (@tiles.size, @teams.size, max(ticked.size, now.size))
  range = (ticked + now).map(unit => unit.range).max() else 0
  for _ in 0..4 {
    spare = List.filled_by(4, _ => if @rng.chance(0.2) { -1 } else { @rng.below(2) })
    limits = Limits {
      cells: cells + spare[0],
      teams: teams + spare[1],
      units: units + spare[2],
      range: max(range + spare[3], 0),
    }

    if cells > limits.cells
        or teams > limits.teams
        or units > limits.units
        or range > limits.range {
      expect Fog.load_within(save, limits) fails OverLimit(_)
    } else {
      expect Fog.load_within(save, limits).save() == save
    }
  }
}

test "a game's save loads exactly when it's within the limits, at any moment" (
  board: Board,
  seed: u32,
) {
  set_time_limit(120s)
  var game = Game.on(board, seed, Style { team_count: 1 + seed % 3, rare_range: 20, maps: 0.1 })
  for _ in 0..8 {
    ticked = game.units.values()
    game.expect_limits_kept(ticked)
    game.make_changes()
    game.expect_limits_kept(ticked)
    game.fog.tick()
  }
}

// Expects the same ids, and the same lists in the same order.
fn expect_in_step(a: Game, b: Game) {
  expect a.units.keys() == b.units.keys()
  for team in 0..a.teams.size {
    (report, other) = (a.fog.report(team), b.fog.report(team))
    expect report.newly_seen.list() == other.newly_seen.list()
    expect report.newly_hidden.list() == other.newly_hidden.list()
    expect report.spotted == other.spotted and report.lost == other.lost
    expect a.fog.enemies_in_view(team) == b.fog.enemies_in_view(team)
    expect a.fog.remembered_enemies(team) == b.fog.remembered_enemies(team)
  }
}

// Plays two games alike, and reloads one at every `period`th tick, by turns before it and after it.
fn play_in_step(edit steady: Game, ticks: Int, period: Int) {
  var resumed = copy steady
  for tick in 1..=ticks {
    steady.make_changes()
    resumed.make_changes()
    if tick % (2 * period) == period { resumed.reload() }
    expect_in_step(steady, resumed)

    steady.fog.tick()
    resumed.fog.tick()
    if tick % (2 * period) == 0 { resumed.reload() }
    expect_in_step(steady, resumed)
    if tick % 5 == 0 { expect resumed.fog.save() == steady.fog.save() }
  }
}

test "a busy game that's loaded at every tenth tick stays in step with one that isn't" {
  set_time_limit(120s)
  style = Style { team_count: 8, usual_range: 5, rare_range: 20, changes: 40, jumps: 0.5 }
  var game = Game.new(each(u32(1), 2), 50, 30, style)
  play_in_step(edit game, 500, 10)
  expect game.units.size > 128
  expect game.fog.remembered_enemies(0).size > 1 and game.fog.enemies_in_view(0).size > 1
}

test "a small game stays in step with one that isn't loaded, however often it is" (
  board: Board,
  seed: u32,
) {
  set_time_limit(120s)
  var game = Game.on(board, seed, Style { usual_range: 4, changes: 20, jumps: 0.7 })
  play_in_step(edit game, 40, 1 + seed % 4)
}

test "a loaded game whose teams are given the map stays in step with one that isn't loaded" (
  board: Board,
  seed: u32,
) {
  set_time_limit(120s)
  var game = Game.on(board, seed, Style { usual_range: 4, jumps: 0.7, maps: 0.1 })
  play_in_step(edit game, 20, 1 + seed % 4)
}

test "maps change nothing that any team sees, is told or knows of its enemies" (seed: u32) {
  set_time_limit(120s)
  var plain = Game.on(:small, seed, Style { usual_range: 3, rare_range: 4, jumps: 0.9 })
  for _ in 0..12 { _ = plain.add_unit() }
  var mapped = copy plain
  for turn in 0..20 {
    plain.make_changes()
    mapped.make_changes()
    mapped.fog.give_map(turn % 2)
    plain.fog.tick()
    mapped.fog.tick()
    expect_in_step(plain, mapped)
    expect mapped.all_counts() == plain.all_counts()
    for cell, _ in plain.tiles {
      expect mapped.fog.is_explored(0, cell)
      expect mapped.fog.appearance(2, cell) == plain.fog.appearance(2, cell)
      if plain.fog.is_explored(0, cell) {
        expect mapped.fog.appearance(0, cell) == plain.fog.appearance(0, cell)
      } else {
        expect not mapped.fog.is_visible(0, cell)
      }
    }
  }
}

// Changes the units that team 0 can't see, and keeps them on cells that it can't see.
fn Game.change_in_secret(edit self) {
  hidden = @tiles.keys().filter(cell => not @fog.is_visible(0, cell))
  for id in @units.keys() {
    if @fog.is_visible(0, @units[id].cell) { continue }
    unit = Unit {
      ..@any_unit(),
      team: @rng.between(1, @teams.size - 1),
      cell: hidden[@rng.below(hidden.size)],
    }

    if @rng.chance(0.5) {
      @fog.update_unit(id, unit)
    } else {
      @fog.remove_unit(id)
      if @rng.chance(0.5) { _ = @fog.add_unit(unit) }
    }
  }
}

test "nothing that a team doesn't see changes the enemies that it remembers" (seed: u32) {
  var game = Game.on(:small, seed, Style { usual_range: 3, rare_range: 4, jumps: 0.9 })
  for _ in 0..12 { _ = game.add_unit() }
  for _ in 0..20 {
    game.make_changes()
    game.fog.tick()

    var other = copy game
    other.change_in_secret()
    other.fog.tick()
    expect other.fog.remembered_enemies(0) == game.fog.remembered_enemies(0)
  }
}

fn Game.all_counts(self) -> List<Int> {
  @tiles.keys().flat_map(cell => List.filled_by(@teams.size, team => @fog.watchers(team, cell)))
}

test "adding units and then removing them restores every count" (board: Board, seed: u32) {
  var game = Game.on(board, seed)
  for _ in 0..10 { game.make_changes() }
  game.fog.tick()
  before = game.all_counts()
  var visitors = List.filled_by(game.rng.between(1, 40), _ => game.add_unit())
  game.fog.tick()
  expect game.all_counts().sum() >= before.sum() + visitors.size

  game.rng.shuffle(edit visitors)
  for id in visitors {
    game.fog.move_unit(id, game.any_cell())
    if game.rng.chance(0.5) { game.fog.tick() }
    game.remove_unit(id)
  }

  game.fog.tick()
  expect game.all_counts() == before
}
