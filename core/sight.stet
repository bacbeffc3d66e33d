// Builds one unit's view, by combining the shadow masks of the blockers around it.

import masks
import ./cells {
  Cell, Square, empty_square, intersection, is_clear, rows_of, square_side, union, without, wrapped,
}
import ./shadows { Range, Shadows, squares_for }
import ./terrain { Terrain }

// `eye` is measured from height 0, and not from the ground.
pub data Viewpoint { cell: Cell, eye: u8, range: Range }

// Some of the cells that a unit sees, as a wrapped square. No cell is in two parts of a view.
pub data Part { corner: Cell, cells: Square }

// The shadow masks for the ranges that are in use.
pub type Sight { tables: List<Shadows> = [] }

pub fn Sight.new() -> Sight { Sight {} }

// Computes the masks for a range, unless a similar range already has.
pub fn Sight.prepare(edit self, range: Range) {
  if @shadows_for(range) is none { @tables.push(Shadows.new(range)) }
}

fn Sight.shadows_for(self, range: Range) -> read Shadows? {
  side = squares_for(range)
  @tables.first_where(shadows => shadows.side == side)
}

// Adds the cells that can be seen from a viewpoint to `view`.
pub fn Sight.look(self, terrain: Terrain, viewpoint: Viewpoint, edit view: List<Part>) {
  shadows = @shadows_for(viewpoint.range) else panic("a range is prepared before it's used")

  // Each size of quadrant has its own copy of the code, and the smallest stays in registers.
  match shadows.side {
    1 => look_around<1>(terrain, shadows, viewpoint, edit view)
    2 => look_around<2>(terrain, shadows, viewpoint, edit view)
    4 => look_around<4>(terrain, shadows, viewpoint, edit view)
    8 => look_around<8>(terrain, shadows, viewpoint, edit view)
    else => panic("every range has one of these quadrants")
  }
}

simd fn look_around<side>(
  terrain: Terrain,
  shadows: Shadows,
  viewpoint: Viewpoint,
  edit view: List<Part>,
) {
  for quarter in 0..4 {
    facing = Facing { is_left: quarter % 2 == 1, is_up: quarter >= 2 }
    look_into_quadrant<side>(terrain, shadows, viewpoint, facing, edit view)
  }
}

// Which way a quadrant lies from the unit.
data Facing { is_left: Bool, is_up: Bool }

// Returns the top left corner on the map of one of the quadrant's squares.
inline fn Facing.corner(self, unit: Cell, across: Int, down: Int) -> Cell {
  Cell {
    x: unit.x + (if @is_left { -31 - across * square_side } else { across * square_side }),
    y: unit.y + (if @is_up { -31 - down * square_side } else { down * square_side }),
  }
}

// Turns a square of the map to face as the masks do, or turns it back.
inline fn Facing.mirror(self, square: Square) -> Square {
  var rows = square
  if @is_left { rows = rows_of<square_side>(row => rows[row].reverse_bits()) }
  if @is_up {
    rows = rows_of<square_side>(row => rows[square_side - 1 - row])
  }

  rows
}

// A bit for each cell of a quadrant, as the masks have them.
type Quadrant<side> { squares: [Square; side * side] = [empty_square; side * side] }

// A shadow only falls further from the unit, so one pass outward finishes each square in turn.
inline fn look_into_quadrant<side>(
  terrain: Terrain,
  shadows: Shadows,
  viewpoint: Viewpoint,
  facing: Facing,
  edit view: List<Part>,
) {
  Viewpoint { cell, eye, range } = viewpoint
  grid = terrain.grid
  width = min(range, if facing.is_left { cell.x } else { grid.width - 1 - cell.x })
  depth = min(range, if facing.is_up { cell.y } else { grid.height - 1 - cell.y })
  disc = shadows.disc(range)[..side * side]
  var blocked = Quadrant<side> {}, shade = Quadrant<side> {}, open = Quadrant<side> {}
  for down in 0..side {
    for across in 0..side {
      if across * square_side > width or down * square_side > depth { break }
      (at, corner) = (down * side + across, facing.corner(cell, across, down))
      in_range = grid.clip(corner, facing.mirror(disc[at]))
      higher = facing.mirror(intersection(in_range, terrain.blockers(corner, eye)))
      blockers = if at == 0 { without(higher, own_cell) } else { higher }
      blocked.squares[at] = blockers

      // A line that touches a blocker has first touched one of its inner neighbors. If those are
      // all blockers, it hides nothing more, so a solid mass only costs as much as its near edges.
      buried = intersection(blocked.inner_column(across, down, 1), blocked.inner_row(across, down))
      shade.cast(shadows, without(blockers, buried), across, down)
      lit = without(facing.mirror(in_range), shade.squares[at])
      open.squares[at] = without(lit, blockers)

      // Each cell of a long wall shades the middle of the next. So a blocker is also seen by a face
      // that's toward the unit, if the cell in front of that is lit and open.
      fronts = union(open.inner_column(across, down, 0), open.inner_row(across, down))
      var seen = union(lit, intersection(blockers, fronts))

      // The unit's column belongs to the quadrants on its right, and its row to those below.
      if facing.is_left and across == 0 { seen = without(seen, own_column) }
      if facing.is_up and down == 0 { seen = without(seen, own_row) }
      if is_clear(seen) { continue }
      view.push(Part { corner, cells: wrapped(facing.mirror(seen), corner.x) })
    }
  }
}

const own_cell: Square = rows_of<square_side>(row => u32(row == 0))
const own_column: Square = [1; square_side]
const own_row: Square = rows_of<square_side>(row => if row == 0 { u32.max_value() } else { 0 })

// Gives each cell of a square the bit of its neighbor that's a row nearer the unit, if it has one.
inline fn Quadrant.inner_row<side>(self, across: Int, down: Int) -> Square {
  square = @squares[down * side + across]
  edge = if down == 0 { 0 } else { @squares[(down - 1) * side + across][square_side - 1] }
  rows_of<square_side>(row => if row == 0 { edge } else { square[row - 1] })
}

// Gives each cell of a square the bit of its neighbor that's a column nearer the unit. Those in the
// unit's own column have none, and get `own_bit`.
inline fn Quadrant.inner_column<side>(self, across: Int, down: Int, own_bit: u32) -> Square {
  square = @squares[down * side + across]
  if across == 0 {
    return rows_of<square_side>(row => (square[row] <<% 1) | own_bit)
  }

  inner = @squares[down * side + across - 1]
  rows_of<square_side>(row => (square[row] <<% 1) | (inner[row] >> 31))
}

// Adds the shadows of the blockers in one square.
inline fn Quadrant.cast<side>(
  edit self,
  shadows: Shadows,
  blockers: Square,
  across: Int,
  down: Int,
) {
  var rows = u64(masks.bitmask_x32(row => blockers[row] != 0))
  while rows != 0 {
    decreases rows

    row = masks.first_set_bit(rows)
    rows = masks.clear_first_set_bit(rows)
    var columns = u64(blockers[row])
    while columns != 0 {
      decreases columns

      blocker =
        ((down * square_side + row) * side + across) * square_side + masks.first_set_bit(columns)
      columns = masks.clear_first_set_bit(columns)
      if side == 1 {
        @squares[0] = union(@squares[0], shadows.pieces[blocker])
        continue
      }

      for piece in Int(shadows.starts[blocker])..Int(shadows.starts[blocker + 1]) {
        edit square = @squares[shadows.places[piece]]
        square = union(square, shadows.pieces[piece])
      }
    }
  }
}
