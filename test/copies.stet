// Keeps a copy of a small game at each tick, as a game with undo or rollback does. The masks for
// long ranges take tens of MB, so the copies only fit in memory if they share them.

import bytes
import fog { Cell, Fog, Range, Unit, UnitId }
import tasks

// On a smaller square the range of 128 would be cut down, and never need the largest masks.
const side = 92
const ticks = 60
const corner = Cell { x: 0, y: 0 }

// This hasn't room for a second set of masks.
const memory_limit = 16 << 20

fn play_and_rewind(start: Fog, ids: [UnitId]) {
  var fog = copy start, past = List<Fog>()
  for x in 0..ticks {
    for id in ids { fog.move_unit(id, Cell { x, y: 0 }) }
    past.push(copy fog)
    fog.tick()
  }

  // Each copy goes on from where it was made.
  for x, edit earlier in past {
    earlier.tick()
    if earlier.watchers(0, corner) != Int(x <= 16) + Int(x <= 32) + 2 {
      panic("a copy sees something else")
    }
  }
}

fn main() {
  var fog = Fog.new(side, side, 2)

  // Each of these ranges has its own masks.
  ids = [Range(16), 32, 64, 128].map(range => fog.add_unit(Unit { team: 0, cell: corner, range }))
  fog.tick()
  size = bytes.memory_size(fog) else panic("a fog can be measured")
  if size <= memory_limit {
    panic("the masks are too small to show whether they're shared")
  }

  tasks.isolated(tasks.Limits { memory: memory_limit }, () => play_and_rewind(fog, ids))
}
