// The view that each unit has added to its team's counts. It's those same cells that are taken out
// again, so the counts are restored even if the terrain or the unit has changed since.

import ./cells { Cell, Square, empty_square, intersection, rows_of, square_side }
import ./near_sight { NearRange, corner_around, look_near, max_near_range }
import ./shadows { Range }
import ./sight { Part, Sight, Viewpoint }
import ./team { Team }
import ./terrain { Terrain }
import ./units { Unit }

// A near view's cells are kept in `squares`, where they're in line with the cache.
type View = blind | near(Anchor) | far(Int, List<Part>)

data Anchor { team: Int, cell: Cell, range: NearRange }

pub type Views {
  sight: Sight = Sight.new(),

  // There's a view for each slot of the Units.
  by_slot: List<View> = [],

  // The rows of a wrapped square for each slot, with a spare square at each end.
  squares: List<u32> = List.filled(2 * square_side, u32(0)),
}

pub fn Views.new() -> Views { Views {} }

pub fn Views.prepare(edit self, range: Range) {
  if range > max_near_range { @sight.prepare(range) }
}

pub fn Views.make_room(edit self, slots: Int) {
  @by_slot.grow_to(slots, View.blind)
  @squares.grow_to((slots + 2) * square_side, 0)
}

// Gives a slot the view of the unit that's now in it, or an empty one, and updates the counts.
pub inline fn Views.rebuild(
  edit self,
  slot: Size,
  occupant: Unit?,
  terrain: Terrain,
  edit teams: [Team],
) {
  Unit { team, cell, range, eye_height, .. } = occupant else return @withdraw(slot, edit teams)
  eye = terrain.tile(cell).ground + eye_height
  if range > max_near_range {
    return @rebuild_far(slot, team, Viewpoint { cell, eye, range }, terrain, edit teams)
  }

  // After a short step the old view is inside the new one's square, so one pass swaps them.
  var before = empty_square
  if @by_slot[slot] is :near(last) and last.team == team and last.fits_around(cell) {
    before = @moved_square(slot, cell.y - last.cell.y)
  } else {
    @withdraw(slot, edit teams)
  }

  after = look_near(terrain, cell, eye, range)
  teams[team].recount(corner_around(cell), before, after)
  @by_slot[slot] = :near(Anchor { team, cell, range })
  edit rows = @squares.chunk(slot + 1, square_side)
  for row in 0..square_side { rows[row] = after[row] }
}

inline fn Anchor.fits_around(self, cell: Cell) -> Bool {
  max((cell.x - @cell.x).abs(), (cell.y - @cell.y).abs()) + @range <= max_near_range
}

// Returns a slot's square as it lies in another that's `dy` rows further down the map. Since it's
// wrapped, its columns needn't move.
inline fn Views.moved_square(self, slot: Size, dy: Int) -> Square {
  first = (slot + 1) * square_side + dy
  (rows, is_own) =
    (@squares[first..first + square_side], own_rows[square_side + dy..2 * square_side + dy])
  rows_of<square_side>(row => rows[row] & is_own[row])
}

const own_rows: [u32; 3 * square_side] =
  rows_of<3 * square_side>(row => if row / square_side == 1 { u32.max_value() } else { 0 })

// Takes a slot's view out of the counts.
simd fn Views.withdraw(edit self, slot: Size, edit teams: [Team]) {
  match replace(edit @by_slot[slot], View.blind) {
    :blind => {}
    :near(last) =>
      teams[last.team].recount(corner_around(last.cell), @moved_square(slot, 0), empty_square)
    :far(team, parts) => {
      for part in parts { teams[team].recount(part.corner, part.cells, empty_square) }
    }
  }
}

simd fn Views.rebuild_far(
  edit self,
  slot: Size,
  team: Int,
  viewpoint: Viewpoint,
  terrain: Terrain,
  edit teams: [Team],
) {
  @withdraw(slot, edit teams)
  var parts = List<Part>()
  parts.reserve_exact(4)
  @sight.look(terrain, viewpoint, edit parts)
  for part in parts { teams[team].recount(part.corner, empty_square, part.cells) }
  @by_slot[slot] = :far(team, parts)
}
