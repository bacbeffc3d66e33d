// Starts and loads games of 64 x 64 cells, as a server does. A range of 89 spans that map, so a
// longer one has to take about the same time and memory.

import fog { Cell, Fog, Range, Unit }
import tasks

const loads = 50

// This has room for the masks of a range of 89, and not for those of the next size.
const limits = tasks.Limits { memory: 12 << 20 }

fn game_with(range: Range) -> Fog {
  var fog = Fog.new(64, 64, 1)
  _ = fog.add_unit(Unit { team: 0, cell: Cell { x: 0, y: 0 }, range })
  fog.tick()
  fog
}

// The quickest load is the one that the rest of the machine disturbed least.
fn quickest_load(range: Range) -> Duration {
  tasks.isolated(limits, () => { _ = game_with(range) })
  save = game_with(range).save()
  var quickest = forever
  for _ in 0..loads {
    start = Clock.monotonic()
    tasks.isolated(limits, () => { _ = Fog.load(save) })
    quickest = min(quickest, Clock.monotonic() - start)
  }

  Console.print("With a range of {range}, a load took {quickest.micros()} us")
  quickest
}

fn main() {
  spanning = quickest_load(89)
  for range in [Range(128), 255] {
    if quickest_load(range) > spanning * 3 { panic("a range past the map slows a load") }
  }
}
