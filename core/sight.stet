// Builds the view of a unit with a far range, by combining the shadow masks of the blockers around
// it. A near range, which is the usual kind, goes to near_sight.stet instead. ranges.stet decides.

import masks
import ./cells {
  Cell, Grid, Square, covers, empty_square, intersection, is_clear, is_set, rows_of, square_side,
  union, without, wrapped,
}
import ./ranges { squares_for }
import ./rule_of_sight { Scene, touches, turned }
import ./shadows { Range, Shadows, is_in_range, is_in_shadow, quadrant_has }
import ./terrain { Land, Terrain }

part proofs/sight

// `eye` is measured from height 0, and not from the ground.
pub data Viewpoint { cell: Cell, eye: u8, range: Range }

pub spec fn Viewpoint.on(self, land: Land) -> Scene {
  Scene { land, cell: @cell, eye: @eye, range: @range }
}

// Some of the cells that a unit sees, as a wrapped square. No cell is in two parts of a view.
pub data Part { corner: Cell, cells: Square }

pub spec fn times_covered(view: [Part], cell: Cell) -> Int {
  view.count(part => covers(part.corner, part.cells, cell))
}

pub spec fn are_on(grid: Grid, view: [Part]) -> Bool {
  every part in view { grid.has_all(part.corner, part.cells) }
}

// The shadow masks for the ranges that are in use. They can take tens of MB, so copies share them.
pub type Sight { tables: List<Frozen<Shadows>> = [] }
  claim every table in @tables { table.is_exact() }

pub fn Sight.new() -> Sight { Sight {} }

// Computes the masks for a range, unless a similar range already has.
pub fn Sight.prepare(edit self, range: Range) {
  if @shadows_for(range) is none { @tables.push(Frozen.of(Shadows.new(range))) }
}

fn Sight.shadows_for(self, range: Range) -> read Shadows? {
  side = squares_for(range)
  @tables.first_where(shadows => shadows.side == side)?.value
}

// Adds the cells that can be seen from a viewpoint to `view`. It panics unless `prepare` has been
// called for that range, or for one that has the same masks.
pub fn Sight.look(self, terrain: Terrain, viewpoint: Viewpoint, edit view: List<Part>) {
  proved require terrain.grid.has(viewpoint.cell) and are_on(terrain.grid, view)
  claim are_on(terrain.grid, view)
  claim every cell: Cell {
    times_covered(view, cell)
      == times_covered(old view, cell) + Int(viewpoint.on(terrain.now()).shows(cell))
  }

  shadows = @shadows_for(viewpoint.range) else panic("a range is prepared before it's used")

  // Each size of quadrant has its own copy of the code, and the smallest stays in registers.
  match shadows.side {
    1 => look_around<1>(terrain, shadows, viewpoint, edit view)
    2 => look_around<2>(terrain, shadows, viewpoint, edit view)
    4 => look_around<4>(terrain, shadows, viewpoint, edit view)
    8 => look_around<8>(terrain, shadows, viewpoint, edit view)
    else => panic("every range has one of these quadrants")
  }
}

simd fn look_around<side>(
  terrain: Terrain,
  shadows: Shadows,
  viewpoint: Viewpoint,
  edit view: List<Part>,
) {
  proved require shadows.side == side and shadows.is_exact() and viewpoint.range < 32 * side
  proved require terrain.grid.has(viewpoint.cell) and are_on(terrain.grid, view)
  claim are_on(terrain.grid, view)
  claim every cell: Cell {
    times_covered(view, cell)
      == times_covered(old view, cell) + Int(viewpoint.on(terrain.now()).shows(cell))
  }

  for quarter in 0..4 {
    invariant every cell: Cell {
      is_done = Int(cell.x < viewpoint.cell.x) + 2 * Int(cell.y < viewpoint.cell.y) < quarter
      times_covered(view, cell)
        == times_covered(old view, cell) + Int(is_done and viewpoint.on(terrain.now()).shows(cell))
    }

    facing = Facing { is_left: quarter % 2 == 1, is_up: quarter >= 2 }
    look_into_quadrant<side>(terrain, shadows, viewpoint, facing, edit view)
  }
}

// Which way a quadrant lies from the unit.
data Facing { is_left: Bool, is_up: Bool }

// Returns the top left corner on the map of one of the quadrant's squares.
inline fn Facing.corner(self, unit: Cell, across: Int, down: Int) -> Cell {
  Cell {
    x: unit.x + (if @is_left { -31 - across * square_side } else { across * square_side }),
    y: unit.y + (if @is_up { -31 - down * square_side } else { down * square_side }),
  }
}

// Turns a square of the map to face as the masks do, or turns it back.
inline fn Facing.mirror(self, square: Square) -> Square {
  claim every y in 0..32 {
    every x in 0..32 {
      is_set(result, x, y)
        == is_set(square, if @is_left { 31 - x } else { x }, if @is_up { 31 - y } else { y })
    }
  }

  var rows = square
  if @is_left { rows = rows_of<square_side>(row => rows[row].reverse_bits()) }
  prove every y in 0..32 {
    every x in 0..32 {
      is_set(rows, x, y) == is_set(square, if @is_left { 31 - x } else { x }, y)
    }
  }

  if @is_up {
    rows = rows_of<square_side>(row => rows[square_side - 1 - row])
  }

  rows
}

// A bit for each cell of a quadrant, as the masks have them.
type Quadrant<side> { squares: [Square; side * side] = [empty_square; side * side] }

// A shadow only falls further from the unit, so one pass outward finishes each square in turn.
inline fn look_into_quadrant<side>(
  terrain: Terrain,
  shadows: Shadows,
  viewpoint: Viewpoint,
  facing: Facing,
  edit view: List<Part>,
) {
  spec quarter = Quarter { scene: viewpoint.on(terrain.now()), facing }

  proved require shadows.side == side and shadows.is_exact() and quarter.fits(side)
  proved require are_on(terrain.grid, view)
  claim quarter.is_added_until(old view, view, 0, side)

  Viewpoint { cell, range, .. } = viewpoint
  grid = terrain.grid
  width = min(range, if facing.is_left { cell.x } else { grid.width - 1 - cell.x })
  depth = min(range, if facing.is_up { cell.y } else { grid.height - 1 - cell.y })
  disc = shadows.disc(range)[..side * side]
  var blocked = Quadrant<side> {}, shade = Quadrant<side> {}, open = Quadrant<side> {}
  for down in 0..side {
    invariant blocked.is_marked_until(quarter, :blocker, 0, down)
    invariant open.is_marked_until(quarter, :open, 0, down)
    invariant shade.is_shaded_until(quarter, 0, down)

    for across in 0..side {
      invariant blocked.is_marked_until(quarter, :blocker, across, down)
      invariant open.is_marked_until(quarter, :open, across, down)
      invariant shade.is_shaded_until(quarter, across, down)
      invariant quarter.is_added_until(old view, view, across, down)

      if across * square_side > width or down * square_side > depth { break }

      (in_range, blockers) =
        survey(terrain, viewpoint, facing, disc[down * side + across], across, down)
      blocked.mark(blockers, across, down, proof_only((quarter, Mark.blocker)))
      lit = shade.light(shadows, blocked, in_range, blockers, across, down, proof_only(quarter))
      seen = open.add_faces(lit, blockers, across, down, proof_only(quarter))
      add_part(edit view, cell, facing, seen, across, down, proof_only(quarter))
    }
  }
}

// Returns the cells of one of a quadrant's squares that are in reach, and the blockers among them.
inline fn survey(
  terrain: Terrain,
  viewpoint: Viewpoint,
  facing: Facing,
  disc: Square,
  across: Size,
  down: Size,
) -> (Square, Square) {
  spec quarter = Quarter { scene: viewpoint.on(terrain.now()), facing }

  proved require every row in 0..32 {
    every column in 0..32 {
      is_set(disc, column, row)
        == is_in_range(32 * across + column, 32 * down + row, viewpoint.range)
    }
  }

  claim quarter.marks(:in_reach, result.0, across, down)
  claim quarter.marks(:blocker, result.1, across, down)

  corner = facing.corner(viewpoint.cell, across, down)
  in_range = terrain.grid.clip(corner, facing.mirror(disc))
  higher = facing.mirror(intersection(in_range, terrain.blockers(corner, viewpoint.eye)))
  prove every y in 0..32 {
    every x in 0..32 { is_set(own_cell, x, y) == (x == 0 and y == 0) }
  }

  reached = facing.mirror(in_range)
  prove every row in 0..32 {
    every column in 0..32 {
      is_set(higher, column, row)
        == (is_set(reached, column, row)
          and terrain.now().is_above(
            viewpoint.cell.x + quarter.dx(32 * across + column),
            viewpoint.cell.y + quarter.dy(32 * down + row),
            viewpoint.eye,
          ))
    }
  }

  (reached, if across == 0 and down == 0 { without(higher, own_cell) } else { higher })
}

// Records the next square of the pass.
inline fn Quadrant.mark<side>(
  edit self,
  square: Square,
  across: Int,
  down: Int,
  meaning: ProofOnly<(Quarter, Mark)>,
) {
  proved require 0 <= across < side and 0 <= down < side
  proved require @is_marked_until(meaning.0, meaning.1, across, down)
    and meaning.0.marks(meaning.1, square, across, down)
  claim @is_marked_until(meaning.0, meaning.1, across + 1, down)

  @set(down * side + across, square)
}

inline fn Quadrant.set<side>(edit self, at: Int, square: Square) {
  claim every y in 0..32 * side {
    every x in 0..32 * side {
      @has(x, y)
        == if x / 32 == at % side and y / 32 == at / side {
          is_set(square, x % 32, y % 32)
        } else {
          (old self).has(x, y)
        }
    }
  }

  @squares[at] = square
}

// Adds the shadows of the next square's blockers to the shade, and returns its cells that are lit.
inline fn Quadrant.light<side>(
  edit self,
  shadows: Shadows,
  blocked: Quadrant<side>,
  in_range: Square,
  blockers: Square,
  across: Int,
  down: Int,
  quarter: ProofOnly<Quarter>,
) -> Square {
  proved require shadows.side == side and shadows.is_exact() and quarter.fits(side)
  proved require 0 <= across < side and 0 <= down < side and @is_shaded_until(quarter, across, down)
  proved require blocked.is_marked_until(quarter, :blocker, across + 1, down)
  proved require quarter.marks(:in_reach, in_range, across, down)
  proved require quarter.marks(:blocker, blockers, across, down)
  claim @is_shaded_until(quarter, across + 1, down) and quarter.marks(:lit, result, across, down)

  // A line that touches a blocker has first touched one of its inner neighbors. If those are all
  // blockers, it hides nothing more, so a solid mass only costs as much as its near edges.
  buried = intersection(blocked.inner_column(across, down, 1), blocked.inner_row(across, down))
  casters = without(blockers, buried)
  prove every row in 0..32 {
    every column in 0..32 {
      is_set(casters, column, row) == quarter.has(:caster, 32 * across + column, 32 * down + row)
    }
  } by {
    marks_of_a_cell(quarter, 32 * across + column, 32 * down + row)
  }

  @cast(shadows, casters, across, down)
  proof shade_of_one_more_square(old self, self, quarter, casters, across, down)
  clear = without(in_range, @squares[down * side + across])
  if across == 0 and down == 0 { with_diagonal(clear, in_range, buried, quarter) } else { clear }
}

// Returns the lit cells of the unit's own square, given those that it has a clear line to. It takes
// both of its inner neighbors to hide the cell that's diagonally next to the unit.
inline fn with_diagonal(
  clear: Square,
  in_range: Square,
  buried: Square,
  quarter: ProofOnly<Quarter>,
) -> Square {
  proved require quarter.marks(:clear, clear, 0, 0) and quarter.marks(:in_reach, in_range, 0, 0)
  proved require is_set(buried, 1, 1)
    == (quarter.has(:blocker, 0, 1) and quarter.has(:blocker, 1, 0))
  proved require quarter.scene.land.grid.has(quarter.scene.cell)
  claim quarter.marks(:lit, result, 0, 0)

  prove every y in 0..32 {
    every x in 0..32 { is_set(diagonal, x, y) == (x == 1 and y == 1) }
  }

  lit = union(clear, without(intersection(in_range, diagonal), buried))
  prove every y in 0..32 {
    every x in 0..32 { is_set(lit, x, y) == quarter.has(:lit, x, y) }
  } by {
    marks_of_a_cell(quarter, x, y)
  }

  lit
}

// Records the next square's open cells, and returns all that's seen there. Each cell of a long wall
// shades the middle of the next. So a blocker is also seen by a face that's toward the unit, if the
// cell in front of that is lit and open.
inline fn Quadrant.add_faces<side>(
  edit self,
  lit: Square,
  blockers: Square,
  across: Int,
  down: Int,
  quarter: ProofOnly<Quarter>,
) -> Square {
  proved require quarter.fits(side) and 0 <= across < side and 0 <= down < side
  proved require @is_marked_until(quarter, :open, across, down)
  proved require quarter.marks(:lit, lit, across, down)
  proved require quarter.marks(:blocker, blockers, across, down)
  claim @is_marked_until(quarter, :open, across + 1, down)
  claim quarter.marks(:seen, result, across, down)

  @mark(without(lit, blockers), across, down, proof_only((quarter, Mark.open)))
  fronts = union(@inner_column(across, down, 0), @inner_row(across, down))
  seen = union(lit, intersection(blockers, fronts))
  prove every row in 0..32 {
    every column in 0..32 {
      is_set(seen, column, row) == quarter.has(:seen, 32 * across + column, 32 * down + row)
    }
  } by {
    marks_of_a_cell(quarter, 32 * across + column, 32 * down + row)
  }

  seen
}

// Adds what's seen in the next square to a view. The unit's column belongs to the quadrants on its
// right, and its row to those below.
inline fn add_part(
  edit view: List<Part>,
  unit: Cell,
  facing: Facing,
  seen: Square,
  across: Size,
  down: Size,
  quarter: ProofOnly<Quarter>,
) {
  proved require quarter.facing == facing and quarter.scene.cell == unit
  proved require quarter.fits(8) and across < 8 and down < 8
  proved require quarter.marks(:seen, seen, across, down) and are_on(quarter.scene.land.grid, view)
  proved require facing.corner(unit, across, down).x < quarter.scene.land.grid.width
  proved require facing.corner(unit, across, down).y < quarter.scene.land.grid.height
  claim are_on(quarter.scene.land.grid, view)
  claim every cell: Cell {
    times_covered(view, cell) - times_covered(old view, cell)
      == Int(quarter.shows_before(cell, across + 1, down))
        - Int(quarter.shows_before(cell, across, down))
  }

  var own = seen
  if facing.is_left and across == 0 { own = without(own, own_column) }
  if facing.is_up and down == 0 { own = without(own, own_row) }
  prove every cell: Cell {
    Int(
      is_set(
        own,
        quarter.dx(cell.x - unit.x) - 32 * across,
        quarter.dy(cell.y - unit.y) - 32 * down,
      )
    )
      == Int(quarter.shows_before(cell, across + 1, down))
        - Int(quarter.shows_before(cell, across, down))
  }

  if is_clear(own) { return }
  part = facing.part(unit, own, across, down)
  prove quarter.scene.land.grid.has_all(part.corner, part.cells)
  view.push(part)
}

// Turns one of the quadrant's squares back to lie on the map.
inline fn Facing.part(self, unit: Cell, square: Square, across: Int, down: Int) -> Part {
  claim result.corner == @corner(unit, across, down)
  claim every cell: Cell {
    covers(result.corner, result.cells, cell) == is_set(
      square,
      turned(cell.x - unit.x, @is_left) - 32 * across,
      turned(cell.y - unit.y, @is_up) - 32 * down,
    )
  }

  corner = @corner(unit, across, down)
  Part { corner, cells: wrapped(@mirror(square), corner.x) }
}

const own_cell: Square = rows_of<square_side>(row => u32(row == 0))
const diagonal: Square = rows_of<square_side>(row => if row == 1 { 0b10 } else { 0 })
const own_column: Square = [1; square_side]
const own_row: Square = rows_of<square_side>(row => if row == 0 { u32.max_value() } else { 0 })

// Gives each cell of a square the bit of its neighbor that's a row nearer the unit, if it has one.
inline fn Quadrant.inner_row<side>(self, across: Int, down: Int) -> Square {
  proved require 0 <= across < side and 0 <= down < side
  claim every row in 0..32 {
    every column in 0..32 {
      is_set(result, column, row) == @has(32 * across + column, 32 * down + row - 1)
    }
  }

  square = @squares[down * side + across]
  edge = if down == 0 { 0 } else { @squares[(down - 1) * side + across][square_side - 1] }
  rows_of<square_side>(row => if row == 0 { edge } else { square[row - 1] })
}

// Gives each cell of a square the bit of its neighbor that's a column nearer the unit. Those in the
// unit's own column have none, and get `own_bit`.
inline fn Quadrant.inner_column<side>(self, across: Int, down: Int, own_bit: u32) -> Square {
  proved require 0 <= across < side and 0 <= down < side and own_bit <= 1
  claim every row in 0..32 {
    every column in 0..32 {
      is_set(result, column, row)
        == if across == 0 and column == 0 {
          own_bit == 1
        } else {
          @has(32 * across + column - 1, 32 * down + row)
        }
    }
  }

  square = @squares[down * side + across]
  if across == 0 {
    return rows_of<square_side>(row => (square[row] <<% 1) | own_bit)
  }

  inner = @squares[down * side + across - 1]
  rows_of<square_side>(row => (square[row] <<% 1) | (inner[row] >> 31))
}

// Adds the shadows of the blockers in one square.
inline fn Quadrant.cast<side>(
  edit self,
  shadows: Shadows,
  blockers: Square,
  across: Int,
  down: Int,
) {
  proved require shadows.side == side and shadows.is_exact()
  proved require 0 <= across < side and 0 <= down < side
  claim @has_cast(old self, blockers, across, down, 1024)

  var rows = u64(masks.bitmask_x32(row => blockers[row] != 0))
  spec var next_row = 0
  while rows != 0 {
    decreases rows
    invariant 0 <= next_row <= 32 and @has_cast(old self, blockers, across, down, 32 * next_row)
    invariant every k in 0..64 {
      has_bit(rows, k) == (next_row <= k < 32 and blockers[k] != 0)
    }

    row = masks.first_set_bit(rows)
    rows = masks.clear_first_set_bit(rows)
    var columns = u64(blockers[row])
    spec var next_column = 0
    spec next_row = row + 1
    while columns != 0 {
      decreases columns
      invariant 0 <= next_column <= 32
        and @has_cast(old self, blockers, across, down, 32 * row + next_column)
      invariant every k in 0..64 {
        has_bit(columns, k) == (next_column <= k and is_set(blockers, k, row))
      }

      column = masks.first_set_bit(columns)
      columns = masks.clear_first_set_bit(columns)
      spec next_column = column + 1
      @cast_one(shadows, across * square_side + column, down * square_side + row)
    }
  }
}

inline fn Quadrant.cast_one<side>(edit self, shadows: Shadows, dx: Int, dy: Int) {
  proved require shadows.side == side and shadows.is_exact()
  proved require 0 <= dx < 32 * side and 0 <= dy < 32 * side
  claim every y in 0..32 * side {
    every x in 0..32 * side {
      @has(x, y) == ((old self).has(x, y) or is_in_shadow(side, dx, dy, x, y))
    }
  }

  blocker = dy * side * square_side + dx
  prove shadows.has_shadow(blocker)

  if side == 1 { return @add_piece(shadows, blocker, 0) }
  for piece in Int(shadows.starts[blocker])..Int(shadows.starts[blocker + 1]) {
    invariant every y in 0..32 * side {
      every x in 0..32 * side {
        @has(x, y)
          == ((old self).has(x, y) or shadows.pieces_have(shadows.starts[blocker], piece, x, y))
      }
    }

    @add_piece(shadows, piece, shadows.places[piece])
  }
}

inline fn Quadrant.add_piece<side>(edit self, shadows: Shadows, piece: Int, place: u8) {
  proved require shadows.side == side and shadows.places.get(piece) == place
  claim every y in 0..32 * side {
    every x in 0..32 * side {
      @has(x, y) == ((old self).has(x, y) or shadows.piece_has(piece, x, y))
    }
  }

  @set(place, union(@squares[place], shadows.pieces[piece]))
}
