// Plays a game that's busy enough for its teams to tick side by side, which they never do in
// `stet test`. Each team also plays in a Fog of its own, on one thread, where its enemies have a
// range of 0. It has to be told the same there, and in the same order. The whole game also has to
// save as the same bytes after a tick on one thread.

import random
import ../fog { Cell, Fog, Height, Range, Tile, Unit, UnitId }

const side = 120
const team_count = 7

data Soldier { unit: Unit, id: UnitId }

fn any_cell(edit rng: random.Rng) -> Cell { Cell { x: rng.below(side), y: rng.below(side) } }

fn recruit(number: Int, edit shared: Fog, edit lone: [Fog], edit rng: random.Rng) -> Soldier {
  unit = Unit {
    team: rng.below(team_count),
    cell: any_cell(edit rng),
    range: Range(if rng.chance(0.05) { rng.below(50) } else { rng.below(13) }),
    eye_height: Height(rng.below(4) / 3),
    tag: u64(number),
  }

  id = shared.add_unit(unit)
  for team, edit fog in lone {
    range = if team == unit.team { unit.range } else { 0 }
    if fog.add_unit(Unit { ..unit, range }) != id { panic("the same calls gave another id") }
  }

  Soldier { unit, id }
}

fn compare(shared: Fog, team: Int, lone: Fog, soldiers: [Soldier]) {
  (report, expected) = (shared.report(team), lone.report(team))
  if report.newly_seen.list() != expected.newly_seen.list() { panic("other cells were seen") }
  if report.newly_hidden.list() != expected.newly_hidden.list() { panic("other cells were hidden") }
  if report.spotted != expected.spotted { panic("other enemies were spotted") }
  if report.lost != expected.lost { panic("other enemies were lost") }
  if shared.enemies_in_view(team) != lone.enemies_in_view(team) {
    panic("the enemies in view differ")
  }

  if shared.remembered_enemies(team) != lone.remembered_enemies(team) {
    panic("other enemies are remembered")
  }

  for at in 0..side * side {
    cell = Cell { x: at % side, y: at / side }
    if shared.watchers(team, cell) != lone.watchers(team, cell) { panic("a count differs") }
    if shared.appearance(team, cell) != lone.appearance(team, cell) {
      panic("an appearance differs")
    }
  }

  enemies = soldiers
    .map(soldier => soldier.unit)
    .filter(unit => unit.team != team and lone.is_visible(team, unit.cell))
    .map(unit => (unit.tag, unit.cell))
  in_view = shared.enemies_in_view(team).map(enemy => (enemy.tag, enemy.cell))
  if in_view.sorted_by(enemy => enemy.0) != enemies { panic("other enemies are in view") }
}

fn has_news(fog: Fog, team: Int) -> Bool {
  report = fog.report(team)
  report.spotted.size > 0 and report.lost.size > 0 and fog.remembered_enemies(team).size > 0
}

fn main() {
  var rng = random.new(3), shared = Fog.new(side, side, team_count)
  var lone = List.filled(team_count, Fog.new(side, side, team_count))
  var soldiers = List.filled_by(1000, number => recruit(number, edit shared, edit lone, edit rng))
  for round in 0..200 {
    for _ in 0..20 {
      (cell, tile) = (any_cell(edit rng), Tile { wall: Height(rng.below(3)) })
      shared.set_tile(cell, tile)
      for edit fog in lone { fog.set_tile(cell, tile) }
    }

    for number, edit soldier in soldiers {
      Soldier { unit, id } = soldier
      if rng.chance(0.01) {
        shared.remove_unit(id)
        for edit fog in lone { fog.remove_unit(id) }
        soldier = recruit(number, edit shared, edit lone, edit rng)
      } else if rng.chance(0.6) {
        soldier.unit.cell = Cell {
          x: (unit.cell.x + side + rng.between(-1, 1)) % side,
          y: (unit.cell.y + side + rng.between(-1, 1)) % side,
        }

        shared.move_unit(id, soldier.unit.cell)
        for edit fog in lone { fog.move_unit(id, soldier.unit.cell) }
      }
    }

    if round % 40 == 1 {
      shared.give_map(round / 40)
      for edit fog in lone { fog.give_map(round / 40) }
    }

    if not shared.is_worth_threads() { panic("the game is too quiet to test the threads") }
    var twin = copy shared
    twin.tick_teams(side_by_side: false)
    shared.tick()
    if shared.save() != twin.save() { panic("the saves differ") }
    for team, edit fog in lone {
      fog.tick_teams(side_by_side: false)
      compare(shared, team, fog, soldiers)
      if round >= 10 and not has_news(shared, team) { panic("there were no enemies to compare") }
    }
  }
}
