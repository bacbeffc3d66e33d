// The view that each unit has added to its team's counts. It's those same cells that are taken out
// again, so the counts are restored even if the terrain or the unit has changed since.

import ./bit_list { BitList, each_bit }
import ./cells { Cell, Grid, Square, empty_square, rows_of, square_side }
import ./counts { Counts }
import ./near_sight { NearRange, corner_around, look_near, max_near_range }
import ./sight { Part, Sight, Viewpoint }
import ./terrain { Terrain }
import ./units { Seat, Unit }

// A near view's cells are kept in `squares`, where they're in line with the cache.
type View = blind | near(Anchor) | far(List<Part>)

data Anchor { cell: Cell, range: NearRange }

// The views of one team.
pub type Views {
  grid: Grid,
  pub counts: Counts,
  by_seat: List<View> = [],

  // The rows of a wrapped square for each seat, with a spare square at each end.
  squares: List<u32> = [],
  vacant: List<Seat> = [],

  // The seats that have been left since the last tick, whose views are still in the counts.
  left: BitList = BitList {},
}

pub fn Views.new(grid: Grid) -> Views { Views { grid, counts: Counts.new(grid) } }

pub fn Views.take_seat(edit self) -> Seat {
  if @vacant.pop() is some(seat) { return seat }
  @by_seat.push(:blind)
  @squares.grow_to((@by_seat.size + 2) * square_side, 0)
  @left.make_room(@by_seat.size)
  Seat(@by_seat.size - 1)
}

pub fn Views.leave_seat(edit self, seat: Seat) {
  @vacant.push(seat)
  @left.add(seat)
}

pub inline fn Views.withdraw_leavers(edit self) {
  for batch in 0..@left.words.size {
    each_bit(replace(edit @left.words[batch], 0), bit => @withdraw(64 * batch + bit))
  }
}

// Gives a seat the view of the unit that's now in it, and updates the counts.
pub inline fn Views.rebuild(edit self, seat: Size, unit: Unit, terrain: Terrain, sight: Sight) {
  Unit { cell, range, eye_height, .. } = unit
  eye = terrain.tile(cell).ground + eye_height
  if range > max_near_range {
    return @rebuild_far(seat, Viewpoint { cell, eye, range }, terrain, sight)
  }

  // After a short step the old view is inside the new one's square, so one pass swaps them.
  var before = empty_square
  if @by_seat[seat] is :near(last) and last.fits_around(cell) {
    before = @moved_square(seat, cell.y - last.cell.y)
  } else {
    @withdraw(seat)
  }

  after = look_near(terrain, cell, eye, range)
  @recount(corner_around(cell), before, after)
  @by_seat[seat] = :near(Anchor { cell, range })
  edit rows = @squares.chunk(seat + 1, square_side)
  for row in 0..square_side { rows[row] = after[row] }
}

// Takes the cells of one wrapped square out of the counts, and puts another's in.
inline fn Views.recount(edit self, corner: Cell, before: Square, after: Square) {
  @counts.replace(@grid.frame(corner), before, after)
}

inline fn Anchor.fits_around(self, cell: Cell) -> Bool {
  max((cell.x - @cell.x).abs(), (cell.y - @cell.y).abs()) + @range <= max_near_range
}

// Returns a seat's square as it lies in another that's `dy` rows further down the map. Since it's
// wrapped, its columns needn't move.
inline fn Views.moved_square(self, seat: Size, dy: Int) -> Square {
  first = (seat + 1) * square_side + dy
  (rows, is_own) =
    (@squares[first..first + square_side], own_rows[square_side + dy..2 * square_side + dy])
  rows_of<square_side>(row => rows[row] & is_own[row])
}

const own_rows: [u32; 3 * square_side] =
  rows_of<3 * square_side>(row => if row / square_side == 1 { u32.max_value() } else { 0 })

// Takes a seat's view out of the counts.
simd fn Views.withdraw(edit self, seat: Size) {
  match replace(edit @by_seat[seat], View.blind) {
    :blind => {}
    :near(last) => @recount(corner_around(last.cell), @moved_square(seat, 0), empty_square)
    :far(parts) => {
      for part in parts { @recount(part.corner, part.cells, empty_square) }
    }
  }
}

simd fn Views.rebuild_far(
  edit self,
  seat: Size,
  viewpoint: Viewpoint,
  terrain: Terrain,
  sight: Sight,
) {
  proved require terrain.grid.has(viewpoint.cell)

  @withdraw(seat)
  var parts = List<Part>()
  parts.reserve_exact(4)
  sight.look(terrain, viewpoint, edit parts)
  for part in parts { @recount(part.corner, empty_square, part.cells) }
  @by_seat[seat] = :far(parts)
}
