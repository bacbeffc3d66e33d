// Gives a game small saves that would keep it busy for seconds or minutes, or take nearly a GB. Its
// limits have to refuse each of them before that work is done.

import tasks
import ../core/save/versions { pack, unpack }
import ../fog { Cell, Fog, Limits, OverLimit, Tile, Unit }

const my_limits = Limits { cells: 65_536, teams: 8, units: 2000, range: 31 }
const budget = tasks.Limits { cpu: :total(1s), memory: 100_000_000 }

fn walled(width: Int, height: Int, teams: Int, has_wall: fn(Int, Int) -> Bool) -> Fog {
  var fog = Fog.new(width, height, teams)
  for y in 0..height {
    for x in 0..width {
      if has_wall(x, y) { fog.set_tile(Cell { x, y }, Tile { wall: 2 }) }
    }
  }

  fog
}

fn add_crowd(edit fog: Fog, size: Int) {
  cell = Cell { x: fog.width() / 2, y: fog.height() / 2 }
  for _ in 0..size { _ = fog.add_unit(Unit { team: 0, cell, range: 255 }) }
}

// It loads at once, and its next tick takes a minute.
fn waiting_crowd() -> List<u8> {
  var fog = walled(256, 256, 1, (x, y) => (x + y) % 3 == 0)
  add_crowd(edit fog, 40_000)
  fog.save()
}

fn many_maps() -> List<u8> {
  var fog = walled(128, 130, 1000, (_, _) => true)
  for team in 0..1000 { fog.give_map(team) }
  fog.tick()
  fog.save()
}

// Loading has to keep each of the old walls for each team that remembers it.
fn with_every_wall_changing(save: [u8]) -> List<u8> {
  var saved = unpack(save)
  for edit wall in saved.now.walls { wall = 1 }
  pack(saved)
}

// Loading has to build each view, and few of the walls are buried behind others.
fn watching_crowd() -> List<u8> {
  var fog = walled(128, 128, 1, (x, y) => ((x - 64).abs() - (y - 64).abs()) % 3 != 0)
  add_crowd(edit fog, 3000)
  fog.tick()
  fog.save()
}

fn expect_refusal(save: [u8], expected: OverLimit) {
  start = Clock.monotonic()
  tasks.isolated(budget, () => { _ = Fog.load_within(save, my_limits) }) catch OverLimit(problem) {
    if problem != expected { panic("a save was refused for another limit") }
    return Console.print("{save.size} bytes took {Clock.monotonic() - start} to refuse: {problem}")
  }

  panic("a save that's over the limits was loaded")
}

fn main() {
  (waiting, maps) = (waiting_crowd(), many_maps())
  if Fog.load(waiting).save() != waiting { panic("with no limits, it loads as another game") }
  expect_refusal(waiting, :too_many_units)
  expect_refusal(maps, :too_many_teams)
  expect_refusal(with_every_wall_changing(maps), :too_many_teams)
  expect_refusal(watching_crowd(), :too_many_units)
}
