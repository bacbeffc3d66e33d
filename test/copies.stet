// Keeps a copy of a small game at each tick, as a game with undo or rollback does. The masks for
// long ranges take tens of MB, so the copies only fit in memory if they share them.

import fog { Cell, Fog, Range, Unit }
import tasks

const side = 64
const ticks = 60

// This has room for one set of masks, and for what it takes to build them.
const limits = tasks.Limits { memory: 128 << 20 }

fn play_and_rewind() {
  var fog = Fog.new(side, side, 2), past = List<Fog>()
  corner = Cell { x: 0, y: 0 }

  // Each of these ranges has its own masks.
  ids = [Range(16), 32, 64, 128].map(range => fog.add_unit(Unit { team: 0, cell: corner, range }))
  for x in 0..ticks {
    for id in ids { fog.move_unit(id, Cell { x, y: 0 }) }
    past.push(copy fog)
    fog.tick()
  }

  // Each copy goes on from where it was made.
  for x, edit earlier in past {
    earlier.tick()
    if earlier.watchers(0, corner) != Int(x <= 16) + Int(x <= 32) + 2 {
      panic("a copy sees something else")
    }
  }
}

fn main() { tasks.isolated(limits, () => play_and_rewind()) }
