// The view that each unit has added to its team's counts. It's those same cells that are taken out
// again, so the counts are restored even if the terrain or the unit has changed since.

import ./bit_list { BitList, each_bit }
import ./cells { Cell, Grid, Square, covers, empty_square, is_set, rows_of, square_side }
import ./counts { Counts }
import ./near_sight { corner_around, look_near }
import ./ranges { NearRange, max_near_range, reach_of }
import ./rule_of_sight { Scene }
import ./sight { Part, Sight, Viewpoint, are_on, times_covered }
import ./terrain { Terrain }
import ./units { Seat, Unit, scene_of }

part proofs/views

// A near view's cells are kept in `squares`, where they're in line with the cache.
type View = blind | near(Anchor) | far(List<Part>)

data Anchor { cell: Cell, range: NearRange }

// The views of one team.
pub type Views {
  pub readonly counts: Counts,
  by_seat: List<View> = [],

  // The rows of a wrapped square for each seat, with a spare square at each end.
  squares: List<u32> = [],
  vacant: List<Seat> = [],

  // The seats that have been left since the last tick, whose views are still in the counts.
  left: BitList = BitList {},

  // What each seat's view was built from.
  pub readonly scenes: ProofOnly<List<Scene?>> = proof_only([]),
}
  // Each count is the number of views that have its cell.
  claim every cell: Cell { @counts.watchers(cell) == times_shown(@scenes, cell) }
  claim @counts.is_zero_off_map()
  claim @scenes.size == @by_seat.size and every seat in 0..@by_seat.size {
    is_kept(@counts.grid, @scenes[seat], @by_seat[seat], @squares, seat)
  }
  claim every seat in @vacant {
    seat < @by_seat.size and (@left.has(seat) or @scenes[seat] is none)
  }
  claim every j in 0..@vacant.size {
    every i in 0..j { @vacant[i] != @vacant[j] }
  }

pub spec fn shows(scene: Scene?, cell: Cell) -> Bool { scene is some(view) and view.shows(cell) }

pub spec fn times_shown(scenes: [Scene?], cell: Cell) -> Int {
  scenes.count(scene => shows(scene, cell))
}

pub spec fn Views.is_taken(self, seat: Int) -> Bool {
  0 <= seat < @scenes.size and every other in @vacant { other != seat }
}

pub spec fn Views.was_left(self, seat: Int) -> Bool { @left.has(seat) }

// Whether nothing has changed but the views and their counts, and the counts have noted where.
pub spec fn Views.is_recounted_from(self, earlier: Views) -> Bool {
  @vacant == earlier.vacant
    and @scenes.size == earlier.scenes.size
    and @counts.grid == earlier.counts.grid
    and @counts.has_noted_changes_since(earlier.counts)
}

pub fn Views.new(grid: Grid) -> Views {
  claim result.counts.grid == grid and result.scenes.is_empty()
  claim every index: Size { result.counts.count(index) == 0 }

  Views { counts: Counts.new(grid) }
}

pub fn Views.take_seat(edit self) -> Seat {
  claim not (old self).is_taken(result)
  claim every seat: Size {
    @is_taken(seat) == ((old self).is_taken(seat) or seat == result)
  }

  claim (old @scenes).is_prefix_of(@scenes)
  claim every seat: Size { @was_left(seat) == (old self).was_left(seat) }

  if @vacant.pop() is some(seat) { return seat }
  @by_seat.push(:blind)
  @scenes = proof_only(@scenes + [none])
  @squares.grow_to((@by_seat.size + 2) * square_side, 0)
  @left.make_room(@by_seat.size)
  Seat(@by_seat.size - 1)
}

pub fn Views.leave_seat(edit self, seat: Seat) {
  proved require @is_taken(seat)
  claim every other: Size {
    @is_taken(other) == ((old self).is_taken(other) and other != seat)
  }

  claim every other: Size {
    @was_left(other) == ((old self).was_left(other) or other == seat)
  }

  @vacant.push(seat)
  @left.add(seat)
}

pub inline fn Views.withdraw_leavers(edit self) {
  claim @is_recounted_from(old self) and every seat: Size { not @was_left(seat) }
  claim @has_withdrawn(old self, @scenes.size)

  for batch in 0..@left.words.size {
    each_bit(@left.words[batch], bit => {
      invariant @is_recounted_from(old self) and @has_withdrawn(old self, 64 * batch + bit)

      @withdraw(64 * batch + bit)
    })
  }

  @left.clear()
}

// Whether the seats below `end` that had been left are now blind, and the others are as they were.
pub spec fn Views.has_withdrawn(self, earlier: Views, end: Int) -> Bool {
  @scenes.size == earlier.scenes.size and every seat in 0..@scenes.size {
    if seat < end and earlier.was_left(seat) {
      @scenes[seat] is none
    } else {
      @scenes[seat] == earlier.scenes[seat]
    }
  }
}

// Has the next tick look at a block again, though its counts may not change.
pub inline fn Views.touch(edit self, block: Size) {
  claim every index: Size { @counts.count(index) == (old @counts).count(index) }
  claim every other: Size {
    @counts.is_touched(other) == ((old @counts).is_touched(other) or other == block)
  }

  @counts.touch(block, 0b1)
}

pub inline fn Views.take_touched(edit self, batch: Size) -> u64 { @counts.take_touched(batch) }

// Gives a seat the view of the unit that's now in it, and updates the counts.
pub inline fn Views.rebuild(edit self, seat: Size, unit: Unit, terrain: Terrain, sight: Sight) {
  proved require terrain.grid == @counts.grid and terrain.grid.has(unit.cell) and @is_taken(seat)
  claim @scenes == (old @scenes).with_item_at(seat, some(scene_of(unit, terrain.now())))
  claim @is_recounted_from(old self)

  Unit { cell, eye_height, .. } = unit
  eye = terrain.tile(cell).ground + eye_height
  spec scene = scene_of(unit, terrain.now())
  range = match reach_of(terrain.grid, unit.range) {
    :near(near) => near
    :far(far) => {
      proof rule_of_sight.spanning_range_sees_all(scene, far)
      viewpoint = Viewpoint { cell, eye, range: far }
      return @rebuild_far(seat, viewpoint, terrain, sight, proof_only(scene))
    }
  }

  proof rule_of_sight.spanning_range_sees_all(scene, range)
  before = @square_to_replace(seat, cell)
  after = look_near(terrain, cell, eye, range)
  spec earlier = self
  @counts.recount(corner_around(cell), before, after)
  @by_seat[seat] = :near(Anchor { cell, range })
  keep_square(edit @squares, seat, after)
  @scenes = proof_only(@scenes.with_item_at(seat, some(scene)))
  proof one_scene_changes(earlier.scenes, seat, @scenes[seat])
}

// After a short step the old view is inside the new one's square, so one pass can swap them. Any
// other view is withdrawn now.
inline fn Views.square_to_replace(edit self, seat: Size, cell: Cell) -> Square {
  proved require seat < @scenes.size and @counts.grid.has(cell)
  claim @is_recounted_from(old self) and @scenes == (old @scenes).with_item_at(seat, @scenes[seat])
  claim every other: Cell {
    covers(corner_around(cell), result, other) == shows(@scenes[seat], other)
  }

  if @by_seat[seat] is :near(last) and last.fits_around(cell) {
    moved = moved_square(@squares, seat, cell.y - last.cell.y)
    prove every other: Cell {
      if covers(corner_around(cell), moved, other) { shows(@scenes[seat], other) }
    } by {
      // This is the cell that had the same bit in the old square.
      twin = Cell { x: last.cell.x - 16 + ((other.x - last.cell.x + 16) & 31), y: other.y }
      prove square_has(@squares, seat, last.cell, twin)

      // It was in range, so it's in the new square too, where no two cells share a bit.
      prove shows(@scenes[seat], twin) and twin == other
    }

    return moved
  }

  @withdraw(seat)
  empty_square
}

inline fn keep_square(edit squares: [u32], seat: Size, square: Square) {
  spec first = 32 * seat + 32

  claim first + 32 <= squares.size
  claim every at in 0..squares.size {
    squares[at] == if first <= at < first + 32 { square[at - first] } else { (old squares)[at] }
  }

  edit rows = squares.chunk(seat + 1, square_side)
  for row in 0..square_side { rows[row] = square[row] }
}

inline fn Anchor.fits_around(self, cell: Cell) -> Bool {
  max((cell.x - @cell.x).abs(), (cell.y - @cell.y).abs()) + @range <= max_near_range
}

// Returns a seat's square as it lies in another that's `dy` rows further down the map. Since it's
// wrapped, its columns needn't move.
inline fn moved_square(squares: [u32], seat: Size, dy: Int) -> Square {
  claim every y in 0..32 {
    every x in 0..32 {
      is_set(result, x, y) == (0 <= y + dy < 32 and is_set(squares, x, 32 * seat + 32 + y + dy))
    }
  }

  first = (seat + 1) * square_side + dy
  (rows, is_own) =
    (squares[first..first + square_side], own_rows[square_side + dy..2 * square_side + dy])
  rows_of<square_side>(row => rows[row] & is_own[row])
}

const own_rows: [u32; 3 * square_side] =
  rows_of<3 * square_side>(row => if row / square_side == 1 { u32.max_value() } else { 0 })

// Takes a seat's view out of the counts.
simd fn Views.withdraw(edit self, seat: Size) {
  require seat < @by_seat.size
  claim @scenes == (old @scenes).with_item_at(seat, none) and @is_recounted_from(old self)

  prove is_kept(@counts.grid, @scenes[seat], @by_seat[seat], @squares, seat)
  match replace(edit @by_seat[seat], View.blind) {
    :blind => {}
    :near(last) =>
      @counts.recount(corner_around(last.cell), moved_square(@squares, seat, 0), empty_square)
    :far(parts) => {
      for done, part in parts {
        invariant every cell: Cell {
          @counts.watchers(cell)
            == (old @counts).watchers(cell) - times_covered(parts[..done], cell)
        }

        @counts.recount(part.corner, part.cells, empty_square)
      }
    }
  }

  prove every cell: Cell {
    @counts.watchers(cell) == (old @counts).watchers(cell) - Int(shows(@scenes[seat], cell))
  }

  @scenes = proof_only(@scenes.with_item_at(seat, none))
}

simd fn Views.rebuild_far(
  edit self,
  seat: Size,
  viewpoint: Viewpoint,
  terrain: Terrain,
  sight: Sight,
  scene: ProofOnly<Scene>,
) {
  proved require terrain.grid == @counts.grid and terrain.grid.has(viewpoint.cell)
  proved require @is_taken(seat)
  proved require every cell: Cell { viewpoint.on(terrain.now()).shows(cell) == scene.shows(cell) }
  claim @scenes == (old @scenes).with_item_at(seat, some(scene))
  claim @is_recounted_from(old self)

  @withdraw(seat)
  var parts = List<Part>()
  parts.reserve_exact(4)
  sight.look(terrain, viewpoint, edit parts)
  spec withdrawn = @counts
  for done, part in parts {
    invariant @counts.is_zero_off_map() and @counts.has_noted_changes_since(old @counts)
    invariant every cell: Cell {
      @counts.watchers(cell) == withdrawn.watchers(cell) + times_covered(parts[..done], cell)
    }

    @counts.recount(part.corner, empty_square, part.cells)
  }

  @by_seat[seat] = :far(parts)
  proof one_scene_changes(@scenes, seat, some(scene))
  @scenes = proof_only(@scenes.with_item_at(seat, some(scene)))
}
