// Plays a long battle as a game would, with 8 teams of 200 units on 256 x 256 cells. It prints a
// digest of all that the teams were told, which doesn't depend on the order of a report, and logs
// the time spent in the package. An argument gives the number of ticks.

import fog { Appearance, Cell, Fog, Height, Range, Sighting, Tile, Unit, UnitId }
import random

const side = 256
const team_count = 8
const team_size = 200
const groups_per_team = 8

const bases = [
  (32, 32),
  (128, 24),
  (224, 32),
  (232, 128),
  (224, 224),
  (128, 232),
  (32, 224),
  (24, 128),
]

// A marcher keeps its place in a group, and an aircraft follows one from further off.
type Duty = tower | roam | follow(Place)

data Place { group: Int, dx: Int, dy: Int }
data Soldier { id: UnitId, unit: Unit, duty: Duty }

// A group marches on another team's group, and picks a new one some time after they've met.
data Group { at: Cell, target: Int }

pub type Battle {
  pub fog: Fog = Fog.new(side, side, team_count),
  rng: random.Rng = random.new(1),
  soldiers: List<Soldier> = [],
  groups: List<Group> = [],
  steps: List<(UnitId, Cell)> = [],
}

fn on_map(x: Int, y: Int) -> Cell { Cell { x: x.clamp(0, side - 1), y: y.clamp(0, side - 1) } }

fn Battle.any_cell(edit self) -> Cell { Cell { x: @rng.below(side), y: @rng.below(side) } }

fn Battle.near(edit self, cell: Cell, reach: Int) -> Cell {
  on_map(cell.x + @rng.between(-reach, reach), cell.y + @rng.between(-reach, reach))
}

fn Battle.tile(self, cell: Cell) -> Tile { @fog.tile(cell) else panic("it's on the map") }

// Changes the tiles of a round patch. `change` is also given the distance from the patch's edge.
fn Battle.paint(edit self, radius: Int, density: F64, change: fn(Tile, Int) -> Tile) {
  middle = @any_cell()
  for dy in -radius..=radius {
    for dx in -radius..=radius {
      depth = radius - (dx * dx + dy * dy).isqrt()
      cell = on_map(middle.x + dx, middle.y + dy)
      if depth > 0 and @rng.chance(density) { @fog.set_tile(cell, change(@tile(cell), depth)) }
    }
  }
}

fn Battle.make_land(edit self) {
  for _ in 0..30 {
    @paint(@rng.between(6, 18), 1.0, (tile, depth) => {
      Tile { ground: max(tile.ground, Height(1 + depth / 6)) }
    })
  }

  for _ in 0..90 {
    @paint(@rng.between(3, 8), 0.7, (tile, _) => Tile { ..tile, wall: 2, content: 1 })
  }

  for _ in 0..900 {
    @paint(1, 1.0, (tile, _) => Tile { ..tile, wall: 3, content: 2 })
  }

  for (x, y) in bases {
    for dy in -12..=12 {
      for dx in -12..=12 {
        is_wall = max(dx.abs(), dy.abs()) == 12 and min(dx.abs(), dy.abs()) > 1
        @fog.set_tile(on_map(x + dx, y + dy), Tile {
          wall: if is_wall { 4 } else { 0 },
          content: 3,
        })
      }
    }
  }
}

// Of every twenty units, one is a tower or an aircraft, three roam and the others march.
fn Battle.recruit(edit self, number: Int) -> Soldier {
  (team, rank) = (number / team_size, number % team_size)
  group = team * groups_per_team + rank * groups_per_team / team_size
  is_raised = rank % 20 == 0
  spread = if is_raised { 12 } else { 4 }
  place = Place { group, dx: @rng.between(-spread, spread), dy: @rng.between(-spread, spread) }
  duty: Duty = if rank % 40 == 0 {
    :tower
  } else if 1 <= rank % 20 <= 3 {
    :roam
  } else {
    :follow(place)
  }

  cell = match duty {
    :tower => @near(on_map(bases[team].0, bases[team].1), 20)
    :roam => @any_cell()
    :follow(_) => @near(@groups[group].at, spread)
  }

  unit = Unit {
    team,
    cell,
    range: Range(if is_raised { @rng.between(16, 30) } else { @rng.between(6, 12) }),
    eye_height: Height(if is_raised { @rng.between(3, 8) } else { 0 }),
    tag: u64(number),
  }

  Soldier { id: @fog.add_unit(unit), unit, duty }
}

fn Battle.any_enemy_group(edit self, group: Int) -> Int {
  team = (group / groups_per_team + @rng.between(1, team_count - 1)) % team_count
  team * groups_per_team + @rng.below(groups_per_team)
}

pub fn Battle.new() -> Battle {
  var battle = Battle {}
  battle.make_land()
  for group in 0..team_count * groups_per_team {
    (x, y) = bases[group / groups_per_team]
    at = battle.near(on_map(x, y), 10)
    battle.groups.push(Group { at, target: battle.any_enemy_group(group) })
  }

  for number in 0..team_count * team_size { battle.soldiers.push(battle.recruit(number)) }
  battle
}

fn step_toward(cell: Cell, goal: Cell) -> Cell {
  Cell { x: cell.x + (goal.x - cell.x).sign(), y: cell.y + (goal.y - cell.y).sign() }
}

// Decides which units step where. A group that has met its target sometimes goes home instead.
pub fn Battle.plan(edit self) {
  for number in 0..@groups.size {
    Group { at, target } = @groups[number]
    (x, y) = bases[number / groups_per_team]
    goal = if target == number { on_map(x, y) } else { @groups[target].at }
    if max((goal.x - at.x).abs(), (goal.y - at.y).abs()) > 8 {
      if @rng.chance(0.45) { @groups[number].at = step_toward(at, goal) }
    } else if @rng.chance(0.1) {
      @groups[number].target = if @rng.chance(0.6) { number } else { @any_enemy_group(number) }
    }
  }

  @steps.clear()
  for first in 0..@soldiers.size by 64 {
    var coins = @rng.next()
    while coins != 0 {
      @plan_step(first + coins.trailing_zeros())
      coins &= coins - 1
    }
  }
}

fn Battle.plan_step(edit self, number: Int) {
  Soldier { id, unit, duty } = @soldiers[number]
  var cell = match duty {
    :tower => return
    :roam => unit.cell
    :follow(Place { group, dx, dy }) => {
      step_toward(unit.cell, on_map(@groups[group].at.x + dx, @groups[group].at.y + dy))
    }
  }

  while cell == unit.cell { cell = @near(unit.cell, 1) }
  @soldiers[number].unit.cell = cell
  @steps.push((id, cell))
}

pub fn Battle.make_changes(edit self) {
  for (id, cell) in @steps { @fog.move_unit(id, cell) }
  for _ in 0..3 {
    number = @rng.below(@soldiers.size)
    @fog.remove_unit(@soldiers[number].id)
    @soldiers[number] = @recruit(number)
  }

  // Walls go up about as often as they come down, so the land keeps its character.
  for change in 0..4 {
    cell = @near(@soldiers[@rng.below(@soldiers.size)].unit.cell, 10)
    tile = @tile(cell)
    @fog.set_tile(cell, match change {
      0 => Tile { ..tile, wall: if @rng.chance(0.1) { 2 } else { 0 } }
      1 => Tile {
        ..tile,
        ground: if @rng.chance(0.1) { min(tile.ground + 1, 4) } else { max(tile.ground, 1) - 1 },
      }
      else => Tile { ..tile, content: u32(@rng.below(1000)) }
    })
  }
}

data Tally { cells: Int = 0, enemies: Int = 0, digest: u64 = 0 }

inline fn Tally.note(edit self, cell: Cell, detail: u64) {
  @digest = @digest +% u64.wrap(cell.y *% side +% cell.x) *% detail
}

inline fn Tally.draw(edit self, cell: Cell, appearance: Appearance) {
  @cells += 1
  @note(cell, match appearance {
    :unexplored => 1
    :remembered(tile) => 2 + u64(tile.content) + u64(tile.ground) + u64(tile.wall)
    :visible(tile) => 5000 + u64(tile.content) + u64(tile.ground) + u64(tile.wall)
  })
}

fn Tally.announce(edit self, enemies: [Sighting], weight: u64) {
  @enemies += enemies.size
  for enemy in enemies { @note(enemy.cell, weight +% enemy.tag) }
}

fn Tally.read_report(edit self, fog: Fog, team: Int) {
  report = fog.report(team)
  report.newly_seen.each(cell => @draw(cell, fog.appearance(team, cell)))
  report.newly_hidden.each(cell => @draw(cell, fog.appearance(team, cell)))
  @announce(report.spotted, 10_000)
  @announce(report.lost, 20_000)
  @digest = @digest.rotate_left(7)
}

fn main() {
  ticks = Env.args().first().map(word => word.to_int() else panic("give a number")) else 5000
  var battle = Battle.new(), tally = Tally {}, times = [0s; 3]
  for _ in 0..ticks {
    battle.plan()
    start = Clock.monotonic()
    battle.make_changes()
    changed = Clock.monotonic()
    battle.fog.tick()
    ticked = Clock.monotonic()
    for team in 0..team_count { tally.read_report(battle.fog, team) }
    times[0] += changed - start
    times[1] += ticked - changed
    times[2] += Clock.monotonic() - ticked
  }

  Console.print("{tally.cells} cells and {tally.enemies} enemies were reported")
  for team in 0..team_count {
    (seen, remembered) = (battle.fog.enemies_in_view(team), battle.fog.remembered_enemies(team))
    Console.print("Team {team} sees {seen.size} enemies, and remembers {remembered.size}")
    tally.announce(seen, 30_000)
    tally.announce(remembered, 40_000)
    for at in 0..side * side {
      cell = Cell { x: at % side, y: at / side }
      tally.draw(cell, battle.fog.appearance(team, cell))
      tally.note(cell, u64(battle.fog.watchers(team, cell)))
    }
  }

  Console.print("The digest is {tally.digest.hex(16)}")
  (changes, tick, reports) =
    (times[0].micros() / ticks, times[1].micros() / ticks, times[2].micros() / ticks)
  Log.line("{changes} + {tick} + {reports} us a tick, in changes, tick() and reports")
}
