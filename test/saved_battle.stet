// Plays the long battle twice, and saves and loads one of the two all along. It checks that they
// stay in step, and the size of each save, and logs how long the saves and loads took. An argument
// gives the number of ticks.

import ../bench/battle { Battle }
import ../fog { Fog }

const period = 25
const size_limit = 2_000_000

data Record { size: Int = 0, saves: List<Duration> = [], loads: List<Duration> = [] }

fn Record.reload(edit self, edit fog: Fog, steady: Fog) {
  start = Clock.monotonic()
  save = fog.save()
  saved = Clock.monotonic()
  fog = Fog.load(save)
  @loads.push(Clock.monotonic() - saved)
  @saves.push(saved - start)
  @size = max(@size, save.size)
  if save.size >= size_limit { panic("a save is too large") }
  if save != steady.save() { panic("the battles are out of step") }
}

fn summary(times: [Duration]) -> Text {
  sorted = times.sorted()
  "{sorted[sorted.size / 2].micros()} us as a rule, and {sorted[sorted.size - 1].micros()} at most"
}

fn main() {
  ticks = Env.args().first().map(word => word.to_int() else panic("give a number")) else 5000
  var steady = Battle.new(), resumed = Battle.new(), record = Record {}
  for tick in 0..ticks {
    steady.plan()
    steady.make_changes()
    resumed.plan()
    resumed.make_changes()
    if tick % (2 * period) == 0 { record.reload(edit resumed.fog, steady.fog) }

    steady.fog.tick()
    resumed.fog.tick()
    if tick % (2 * period) == period { record.reload(edit resumed.fog, steady.fog) }
  }

  Console.print("The largest save had {record.size} bytes")
  Console.print("Saving took {summary(record.saves)}")
  Console.print("Loading took {summary(record.loads)}")
}
