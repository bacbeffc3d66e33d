// How each version of the format lays out a Snapshot. No other code tells the versions apart.
//
// Players compare their saves, and every later version has to load them. So neither the layouts
// here nor the types inside them may change, and a new field needs a new version.

import bytes { Bytes }
import ../cells { Side }
import ./envelope { LoadProblem }
import ./snapshot { SavedTeam, Snapshot, World }

const plain_version = 1
const waiting_map_version = 2

// All of a Snapshot but `awaits_map`, for a fog in which no team does.
pub data PlainLayout is Bytes {
  width: Side,
  height: Side,
  contents: List<u32>,
  at_last_tick: World,
  now: World,
  vacant: List<Size>,
  teams: List<SavedTeam>,
  padding: List<u8>,
}

pub data WaitingMapLayout is Bytes { snapshot: PlainLayout, awaits_map: List<Bool> }

// Whether a save has these contents, in the way of its version.
pub spec fn holds(save: [u8], saved: Snapshot) -> Bool {
  Snapshot { width, height, contents, at_last_tick, now, vacant, teams, awaits_map, padding } =
    saved
  plain = PlainLayout { width, height, contents, at_last_tick, now, vacant, teams, padding }
  written = envelope.contents_of(save)
  if envelope.version_of(save) == waiting_map_version {
    bytes.spells(written, WaitingMapLayout { snapshot: plain, awaits_map })
  } else {
    bytes.spells(written, plain) and not awaits_map.has(true)
  }
}

// Returns a save in the earliest version that can hold these contents, so that as many releases as
// possible can load it.
pub fn pack(take saved: Snapshot) -> List<u8> {
  claim envelope.is_whole(result) and holds(result, old saved)
  claim envelope.version_of(result)
    == if (old saved).awaits_map.has(true) { waiting_map_version } else { plain_version }

  Snapshot { width, height, contents, at_last_tick, now, vacant, teams, awaits_map, padding } =
    take saved
  plain = PlainLayout { width, height, contents, at_last_tick, now, vacant, teams, padding }
  if not awaits_map.has(true) { return envelope.seal(bytes.encode(plain), plain_version) }
  envelope.seal(bytes.encode(WaitingMapLayout { snapshot: plain, awaits_map }), waiting_map_version)
}

pub fn unpack(save: [u8]) -> Snapshot fails LoadProblem {
  (written, version) = envelope.open(save)
  decode(written, version) else fail :damaged
}

fn decode(written: [u8], version: Int) -> Snapshot? {
  if version == waiting_map_version {
    layout = try bytes.try_decode<WaitingMapLayout>(written)
    return snapshot_of(take layout.snapshot, take layout.awaits_map)
  }

  plain = try bytes.try_decode<PlainLayout>(written)
  awaits_map = List.filled(plain.teams.size, false)
  snapshot_of(plain, awaits_map)
}

fn snapshot_of(take plain: PlainLayout, take awaits_map: List<Bool>) -> Snapshot {
  PlainLayout { width, height, contents, at_last_tick, now, vacant, teams, padding } = take plain
  Snapshot { width, height, contents, at_last_tick, now, vacant, teams, awaits_map, padding }
}
