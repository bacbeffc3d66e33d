// Plays a game that's busy enough for its teams to tick side by side, which they never do in
// `stet test`. Each team also plays alone in a Fog of its own, and has to be told the same there.

import fog { Cell, Fog, Height, Range, Tile, Unit, UnitId }
import random

const side = 120
const team_count = 7

data Soldier { unit: Unit, shared_id: UnitId, lone_id: UnitId }

fn any_cell(edit rng: random.Rng) -> Cell { Cell { x: rng.below(side), y: rng.below(side) } }

fn recruit(number: Int, edit shared: Fog, edit lone: [Fog], edit rng: random.Rng) -> Soldier {
  unit = Unit {
    team: rng.below(team_count),
    cell: any_cell(edit rng),
    range: Range(if rng.chance(0.05) { rng.below(50) } else { rng.below(13) }),
    eye_height: Height(rng.below(4) / 3),
    tag: u64(number),
  }

  lone_id = lone[unit.team].add_unit(Unit { ..unit, team: 0 })
  Soldier { unit, shared_id: shared.add_unit(unit), lone_id }
}

fn compare(shared: Fog, team: Int, lone: Fog, soldiers: [Soldier]) {
  (report, expected) = (shared.report(team), lone.report(0))
  if report.newly_seen.list() != expected.newly_seen.list() { panic("other cells were seen") }
  if report.newly_hidden.list() != expected.newly_hidden.list() { panic("other cells were hidden") }
  for at in 0..side * side {
    cell = Cell { x: at % side, y: at / side }
    if shared.watchers(team, cell) != lone.watchers(0, cell) { panic("a count differs") }
    if shared.appearance(team, cell) != lone.appearance(0, cell) { panic("an appearance differs") }
  }

  enemies = soldiers
    .map(soldier => soldier.unit)
    .filter(unit => unit.team != team and lone.is_visible(0, unit.cell))
    .map(unit => (unit.tag, unit.cell))
  in_view = shared.enemies_in_view(team).map(enemy => (enemy.tag, enemy.cell))
  if in_view.sorted_by(enemy => enemy.0) != enemies { panic("other enemies are in view") }
}

fn main() {
  var rng = random.new(3), shared = Fog.new(side, side, team_count)
  var lone = List.filled(team_count, Fog.new(side, side, 1))
  var soldiers = List.filled_by(1000, number => recruit(number, edit shared, edit lone, edit rng))
  for _ in 0..200 {
    for _ in 0..20 {
      (cell, tile) = (any_cell(edit rng), Tile { wall: Height(rng.below(3)) })
      shared.set_tile(cell, tile)
      for edit fog in lone { fog.set_tile(cell, tile) }
    }

    for number, edit soldier in soldiers {
      Soldier { unit, shared_id, lone_id } = soldier
      if rng.chance(0.01) {
        shared.remove_unit(shared_id)
        lone[unit.team].remove_unit(lone_id)
        soldier = recruit(number, edit shared, edit lone, edit rng)
      } else if rng.chance(0.6) {
        soldier.unit.cell = Cell {
          x: (unit.cell.x + side + rng.between(-1, 1)) % side,
          y: (unit.cell.y + side + rng.between(-1, 1)) % side,
        }

        shared.move_unit(shared_id, soldier.unit.cell)
        lone[unit.team].move_unit(lone_id, soldier.unit.cell)
      }
    }

    shared.tick()
    for team, edit fog in lone {
      fog.tick()
      compare(shared, team, fog, soldiers)
    }
  }
}
