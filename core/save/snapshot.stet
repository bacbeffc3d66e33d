// The contents of a save. They only have what a team or the game could ever tell apart, so two fogs
// that are in step have the same ones. The views and the counts are worked out again on loading.

import ../cells { Plane, Side }
import ../terrain { Height, Tile }
import ../units { Sighting, Unit, UnitId }

// It's the same for a save of any version, which versions.stet lays out in bytes. The types inside
// it are written as they are, so they're part of the format.
pub data Snapshot {
  width: Side,
  height: Side,

  // Each cell's `content`, in rows. It has no effect on sight, so only the one it has now is saved.
  contents: List<u32>,

  // They differ by the changes that are waiting for the next tick.
  at_last_tick: World,
  now: World,

  // The slots that new units will take, from last to first.
  vacant: List<Size>,
  teams: List<SavedTeam>,

  // Whether each team has been given the map since the last tick.
  awaits_map: List<Bool>,

  // Zeros, in proportion to the views that loading has to build. A unit only takes 30 bytes, and
  // its view can take milliseconds, so without these a small save could keep a load busy for
  // minutes. They don't cover the units that are waiting for the next tick.
  padding: List<u8>,
}

// All that decides what the teams see. The heights are in rows. They're plain bytes, since a list
// of Heights isn't proved to read back.
pub data World { grounds: List<u8>, walls: List<u8>, slots: List<SavedSlot> }

// The tile at a position in the rows.
pub spec fn World.tile(self, contents: [u32], at: Int) -> Tile? {
  Tile {
    ground: try Height.of(try @grounds.get(at)),
    wall: try Height.of(try @walls.get(at)),
    content: try contents.get(at),
  }
}

pub spec fn unit_in(slots: [SavedSlot], id: UnitId) -> Unit? {
  saved = try slots.get(id.slot)
  if saved.generation == id.generation { saved.unit } else { none }
}

// An empty slot's generation is that of its next unit.
pub data SavedSlot { generation: Int, unit: Unit? }

// What a team knew at the last tick. The layout of a Plane is part of the format.
pub data SavedTeam {
  explored: Plane,
  newly_seen: Plane,
  newly_hidden: Plane,

  // The tiles that have been overwritten since the team last saw them.
  kept_tiles: List<KeptTile>,

  // For each slot, its enemy's place among those in view, counting from 1, or else 0. Any team may
  // turn out to see any unit, so with a shorter list a few bytes could ask for a lot of memory.
  places_in_view: List<u32>,
  spotted: List<Sighting>,
  lost: List<Sighting>,
  remembered: List<Sighting>,
}

// There can be many, and a record that has no others inside it takes half as many bytes.
pub data KeptTile { x: Int, y: Int, ground: Height, wall: Height, content: u32 }

// No game could have been saved like this.
pub data Impossible {}

pub fn check(is_possible: Bool) fails Impossible {
  if not is_possible { fail Impossible {} }
}
