// Plays a very large game in the built package, with every size of window and a count past 65,535.
// It's saved and loaded twice on the way, once with a map waiting.

import fog { Cell, Fog, Range, Tile, Unit, UnitId }
import random

const side = 2048
const team_count = 4
const spy_team = team_count

fn any_cell(edit rng: random.Rng) -> Cell { Cell { x: rng.below(side), y: rng.below(side) } }

fn any_unit(edit rng: random.Rng) -> Unit {
  range = match rng.below(200) {
    0 => 255
    1 => rng.below(256)
    else => rng.below(16)
  }

  Unit { team: rng.below(team_count), cell: any_cell(edit rng), range: Range(range) }
}

fn counts_of(fog: Fog, team: Int) -> List<Int> {
  List.filled_by(side * side, at => fog.watchers(team, Cell { x: at % side, y: at / side }))
}

// Keeps a picture of what team 0 sees, from the reports alone, as a game's renderer would.
fn tick(edit fog: Fog, edit picture: [Bool]) {
  fog.tick()
  fog.report(0).newly_seen.each(cell => {
    if replace(edit picture[cell.y * side + cell.x], true) { panic("a cell was newly seen twice") }
  })

  fog.report(0).newly_hidden.each(cell => {
    if not replace(edit picture[cell.y * side + cell.x], false) {
      panic("an unseen cell was hidden")
    }
  })
}

fn reloaded(fog: Fog) -> Fog {
  save = fog.save()
  loaded = Fog.load(save)
  if loaded.save() != save { panic("the loaded fog saves as other bytes") }
  loaded
}

// A spy of a team that has no other units finds a crowd, leaves it, and finds it again elsewhere.
fn spy_on(crowd: [UnitId], camp: Cell, edit fog: Fog, edit picture: [Bool]) {
  spy = fog.add_unit(Unit { team: spy_team, cell: camp, range: 0 })
  tick(edit fog, edit picture)
  lookout = Cell { x: 0, y: 0 }
  fog.move_unit(spy, lookout)
  tick(edit fog, edit picture)
  fog = reloaded(fog)
  if fog.remembered_enemies(spy_team).size < crowd.size { panic("the crowd wasn't all remembered") }

  others = fog.remembered_enemies(spy_team).size - crowd.size
  for id in crowd { fog.move_unit(id, lookout) }
  tick(edit fog, edit picture)
  if fog.remembered_enemies(spy_team).size != others { panic("the crowd is in two places") }
  fog.remove_unit(spy)
}

// The spy's team was first given the map while the sites had walls, and has no units.
fn check_map(fog: Fog, sites: [Cell]) {
  for at in 0..side * side {
    if fog.appearance(spy_team, Cell { x: at % side, y: at / side }) is not :remembered(_) {
      panic("a cell on the map isn't remembered")
    }
  }

  for cell in sites {
    if fog.appearance(spy_team, cell) != :remembered(Tile { wall: 1 }) {
      panic("the map doesn't have the walls of its tick")
    }
  }
}

fn main() {
  var rng = random.new(7), fog = Fog.new(side, side, team_count + 1)
  var picture = List.filled(side * side, false)
  for _ in 0..side * side / 100 { fog.set_tile(any_cell(edit rng), Tile { wall: 1 }) }
  for _ in 0..10_000 { _ = fog.add_unit(any_unit(edit rng)) }
  tick(edit fog, edit picture)
  before = counts_of(fog, 0)

  camp = Cell { x: side - 1, y: side - 1 }
  crowd = List.filled_by(70_000, _ => fog.add_unit(Unit { team: 0, cell: camp, range: 3 }))
  visitors = List.filled_by(10_000, _ => fog.add_unit(any_unit(edit rng)))
  tick(edit fog, edit picture)
  if fog.watchers(0, camp) < crowd.size { panic("the crowd wasn't all counted") }
  spy_on(crowd, camp, edit fog, edit picture)

  // Walls go up while the visitors wander, and come down again before they leave.
  sites = List.filled_by(1000, _ => any_cell(edit rng)).filter(cell => fog.tile(cell) == Tile {})
  for tile in [Tile { wall: 1 }, Tile {}] {
    for cell in sites { fog.set_tile(cell, tile) }
    for id in visitors { fog.move_unit(id, any_cell(edit rng)) }
    fog.give_map(spy_team)
    if tile.wall > 0 { fog = reloaded(fog) }
    tick(edit fog, edit picture)
  }

  for id in crowd + visitors { fog.remove_unit(id) }
  tick(edit fog, edit picture)
  if counts_of(fog, 0) != before { panic("the counts weren't restored") }
  if picture != before.map(count => count > 0) { panic("the reports don't add up to what's seen") }
  check_map(fog, sites)
}
