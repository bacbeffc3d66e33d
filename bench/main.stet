// Times ticks of games in which teams wander over a map of hills, woods and scattered rocks.
// The times include the calls that move the units. An argument picks the games whose names have it.

import fog { Cell, Fog, Height, Range, Tile, Unit, UnitId }
import random

data Game {
  name: Text,
  side: Int = 256,
  teams: Int = 8,
  units: Int = 800,
  ranges: (Int, Int) = (6, 12),
  moves_per_tick: Int = 800,
  tiles_per_tick: Int = 0,
  ticks: Int = 2000,
  stride: Int = 1,
  highest_eye: Int = 0,
}

const games: List<Game> = [
  Game { name: "all of 800 units move" },
  Game { name: "a tenth of them move", moves_per_tick: 80 },
  Game { name: "none of them move", moves_per_tick: 0 },
  Game { name: "a tenth move, and 4 tiles change", moves_per_tick: 80, tiles_per_tick: 4 },
  Game { name: "all move, with a range of 31", ranges: (31, 31), ticks: 300 },
  Game {
    name: "10,000 move, on 1024 x 1024",
    side: 1024,
    units: 10_000,
    moves_per_tick: 10_000,
    ticks: 100,
  },
  Game {
    name: "2 move, on 16 x 16",
    side: 16,
    teams: 2,
    units: 2,
    moves_per_tick: 2,
    ticks: 100_000,
  },
  Game {
    name: "2 move, on 4096 x 4096",
    side: 4096,
    teams: 2,
    units: 2,
    moves_per_tick: 2,
    ticks: 100_000,
  },
  Game { name: "all leap 40 cells", stride: 40, ticks: 500 },
  Game { name: "all move, in 100 teams", teams: 100, ticks: 300 },
  Game {
    name: "all move, with 128 heights of eye",
    highest_eye: 127,
    tiles_per_tick: 100,
    ticks: 300,
  },
  Game {
    name: "20 move, with ranges of 32 to 255",
    side: 512,
    units: 20,
    moves_per_tick: 20,
    ranges: (32, 255),
    ticks: 100,
  },
  Game { name: "5,000 tiles change", moves_per_tick: 80, tiles_per_tick: 5000, ticks: 100 },
]

fn any_cell(fog: Fog, edit rng: random.Rng) -> Cell {
  Cell { x: rng.below(fog.width()), y: rng.below(fog.height()) }
}

fn landscape(side: Int, teams: Int, edit rng: random.Rng) -> Fog {
  var fog = Fog.new(side, side, teams)
  hills = (Tile { ground: 1 }, 24, 1500)
  woods = (Tile { wall: 2 }, 8, 300)
  rocks = (Tile { wall: 2 }, 1, 50)
  for (tile, largest, cells_for_each) in [hills, woods, rocks] {
    for _ in 0..side * side / cells_for_each {
      corner = any_cell(fog, edit rng)
      (width, height) = (rng.between(1, largest), rng.between(1, largest))
      for y in corner.y..min(corner.y + height, side) {
        for x in corner.x..min(corner.x + width, side) { fog.set_tile(Cell { x, y }, tile) }
      }
    }
  }

  fog
}

fn play(game: Game) {
  var rng = random.new(1)
  var fog = landscape(game.side, game.teams, edit rng)
  var units = List.filled_by(game.units, n => {
    cell = any_cell(fog, edit rng)
    range = Range(rng.between(game.ranges.0, game.ranges.1))
    eye_height = Height(n % (game.highest_eye + 1))
    (fog.add_unit(Unit { team: n % game.teams, cell, range, eye_height }), cell)
  })

  fog.tick()
  var total = 0s, next = 0, reported = 0
  for _ in 0..game.ticks {
    moves = List.filled_by(game.moves_per_tick, _ => {
      next = (next + 1) % units.size
      units[next].1 = step_from(units[next].1, game, edit rng)
      units[next]
    })

    start = Clock.monotonic()
    for (id, cell) in moves { fog.move_unit(id, cell) }
    for _ in 0..game.tiles_per_tick {
      cell = any_cell(fog, edit rng)
      fog.set_tile(cell, Tile { wall: Height(rng.below(4) / 3) })
    }

    fog.tick()
    total += Clock.monotonic() - start
    for team in 0..game.teams {
      report = fog.report(team)
      reported += report.newly_seen.count() + report.newly_hidden.count() + report.spotted.size
    }
  }

  micros = (total.float_seconds() * 1e6 / F64(game.ticks)).to_fixed(2)
  Console.print("{game.name.pad_end(34)}{micros.pad_start(9)} us a tick, {reported} changes in all")
}

const steps = [(-1, -1), (0, -1), (1, -1), (-1, 0), (1, 0), (-1, 1), (0, 1), (1, 1)]

// Returns a cell that's one stride from this one.
fn step_from(cell: Cell, game: Game, edit rng: random.Rng) -> Cell {
  (dx, dy) = steps[rng.below(steps.size)]
  Cell {
    x: bounce(cell.x, dx * game.stride, game.side),
    y: bounce(cell.y, dy * game.stride, game.side),
  }
}

fn bounce(at: Int, step: Int, side: Int) -> Int {
  if 0 <= at + step < side { at + step } else { at - step }
}

fn main() {
  words = Env.args()
  for game in games {
    if words.all(word => game.name.contains(word)) { play(game) }
  }
}
