// Plays the long battle twice, and saves and loads one of the two all along. It checks that they
// stay in step, the size of each save, and that limits don't slow a load. It logs how long the
// saves and loads took. An argument gives the number of ticks.

import ../bench/battle { Battle }
import ../fog { Fog, Limits }

const period = 25
const size_limit = 2_000_000
const limits = Limits { cells: 65_536, teams: 8, units: 2000, range: 31 }

data Record {
  size: Int = 0,
  saves: List<Duration> = [],
  loads: List<Duration> = [],
  limited_loads: List<Duration> = [],
}

fn Record.reload(edit self, edit fog: Fog, steady: Fog) {
  start = Clock.monotonic()
  save = fog.save()
  saved = Clock.monotonic()
  fog = Fog.load(save)
  loaded = Clock.monotonic()
  limited = Fog.load_within(save, limits)
  @limited_loads.push(Clock.monotonic() - loaded)
  @loads.push(loaded - saved)
  @saves.push(saved - start)
  @size = max(@size, save.size)
  if save.size >= size_limit { panic("a save is too large") }
  if save != steady.save() { panic("the battles are out of step") }
  if limited.save() != save { panic("the limits gave another fog") }
}

fn median(times: [Duration]) -> Duration { times.sorted()[times.size / 2] }

fn summary(times: [Duration]) -> Text {
  longest = times.sorted()[times.size - 1]
  "{median(times).micros()} us as a rule, and {longest.micros()} at most"
}

fn main() {
  ticks = Env.args().first().map(word => word.to_int() else panic("give a number")) else 5000
  var steady = Battle.new(), resumed = Battle.new(), record = Record {}
  for tick in 0..ticks {
    steady.plan()
    steady.make_changes()
    resumed.plan()
    resumed.make_changes()
    if tick % (2 * period) == 0 { record.reload(edit resumed.fog, steady.fog) }

    steady.fog.tick()
    resumed.fog.tick()
    if tick % (2 * period) == period { record.reload(edit resumed.fog, steady.fog) }
  }

  Console.print("The largest save had {record.size} bytes")
  Console.print("Saving took {summary(record.saves)}")
  Console.print("Loading took {summary(record.loads)}")
  Console.print("Loading within limits took {summary(record.limited_loads)}")
  if median(record.limited_loads) > median(record.loads) * 2 { panic("the limits slow a load") }
}
