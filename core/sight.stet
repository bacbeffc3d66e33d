// Builds one unit's view, by combining the shadow masks of the blockers around it.

import masks
import ./cells { Cell, CellSet, Grid, Patch, bits_between, block_height, block_width, empty_block }
import ./shadows { Range, Shadows, piece_height, rows_for }
import ./terrain { Terrain }

// `eye` is measured from height 0, and not from the ground.
pub data Viewpoint { cell: Cell, eye: u8, range: Range }

// The shadow masks for the ranges that are in use.
pub type Sight { tables: List<Shadows> = [] }

pub fn Sight.new() -> Sight { Sight {} }

// Computes the masks for a range, unless a similar range already has.
pub fn Sight.prepare(edit self, range: Range) {
  if @shadows_for(range) is none { @tables.push(Shadows.new(range)) }
}

fn Sight.shadows_for(self, range: Range) -> read Shadows? {
  rows = rows_for(range)
  @tables.first_where(shadows => shadows.rows == rows)
}

// Replaces `view` with the cells that can be seen from a viewpoint. Its patches are sorted by their
// corners' x, and then y.
pub fn Sight.look(self, terrain: Terrain, viewpoint: Viewpoint, edit view: CellSet) {
  shadows = @shadows_for(viewpoint.range) else panic("a range is prepared before it's used")
  view.patches.clear()

  // Each size of window has its own copy of the code, whose loops over strips are unrolled.
  match shadows.rows {
    16 => look_in_window<1, 16>(terrain, shadows, viewpoint, edit view)
    32 => look_in_window<1, 32>(terrain, shadows, viewpoint, edit view)
    64 => look_in_window<2, 64>(terrain, shadows, viewpoint, edit view)
    128 => look_in_window<4, 128>(terrain, shadows, viewpoint, edit view)
    256 => look_in_window<8, 256>(terrain, shadows, viewpoint, edit view)
    else => panic("every range has one of these windows")
  }
}

// The cells that are seen around a unit, which is in column 32 * strips and row rows +
// block_height. The spare rows at each end let a block be copied out whole.
type Window<strips, rows> { seen: [[u64; 2 * (rows + block_height)]; strips] }

simd fn look_in_window<strips, rows>(
  terrain: Terrain,
  shadows: Shadows,
  viewpoint: Viewpoint,
  edit view: CellSet,
) {
  var window = Window<strips, rows> { seen: [[0; 2 * (rows + block_height)]; strips] }
  for direction in [-1, 1] { window.sweep(terrain, shadows, viewpoint, direction) }
  window.copy_to(edit view, terrain.grid, viewpoint)
}

// Fills in the half above the unit or the half below it, from the unit's row outward. A shadow only
// falls on its blocker's row and those beyond, so each row is finished as it's passed.
inline fn Window.sweep<strips, rows>(
  edit self,
  terrain: Terrain,
  shadows: Shadows,
  viewpoint: Viewpoint,
  direction: Int,
) {
  Viewpoint { cell, eye, range } = viewpoint
  left = cell.x - 32 * strips
  rows_to_edge = if direction < 0 { cell.y } else { terrain.grid.height - 1 - cell.y }
  disc = shadows.disc(range)
  var shade = [u64(0); strips * rows], nearer_open = [u64(0); strips]
  for dy in 0..=min(range, rows_to_edge) {
    var in_range = [u64(0); strips], blockers = [u64(0); strips]
    for strip in 0..strips {
      x = left + 64 * strip
      in_range[strip] = disc[strip * rows + dy] & bits_between(-x, terrain.grid.width - 1 - x)
      blockers[strip] = terrain.blockers(x, cell.y + direction * dy, eye) & in_range[strip]
      if dy == 0 { blockers[strip] &= ~own_column<strips>(strip) }
    }

    for strip in 0..strips {
      var casters = blockers[strip]
      while casters != 0 {
        decreases casters

        for piece in shadows.cast_by(64 * strip + masks.first_set_bit(casters), dy) {
          edit words = shade[piece.at..piece.at + piece_height]
          for k in 0..piece_height { words[k] |= piece.words[k] }
        }

        casters = masks.clear_first_set_bit(casters)
      }
    }

    var lit = [u64(0); strips], open = [u64(0); strips]
    for strip in 0..strips {
      lit[strip] = in_range[strip] & ~shade[strip * rows + dy]
      open[strip] = lit[strip] & ~blockers[strip]
    }

    // Each cell of a long wall shades the middle of the next, so a blocker is also seen by its
    // face, if that looks toward the unit across a lit, open cell.
    for strip in 0..strips {
      faces = blockers[strip] & (outward(open, strip) | nearer_open[strip])
      @seen[strip][rows + block_height + direction * dy] = lit[strip] | faces
    }

    nearer_open = open
  }
}

// Returns one strip of a row, after each of the row's cells has moved a column away from the unit.
// A cell in the unit's column moves both ways.
inline fn outward<strips>(row: [u64; strips], strip: Int) -> u64 {
  middle = 32 * strips - 64 * strip
  from_left = (row[strip] <<% 1) | (if strip > 0 { row[strip - 1] >> 63 } else { 0 })
  from_right = (row[strip] >> 1) | (if strip + 1 < strips { row[strip + 1] <<% 63 } else { 0 })
  (from_left & bits_between(middle + 1, 63)) | (from_right & bits_between(0, middle - 1))
}

// Returns the bit for the unit's column, if it's in this strip.
inline fn own_column<strips>(strip: Int) -> u64 {
  bits_between(32 * strips - 64 * strip, 32 * strips - 64 * strip)
}

// Shifts the window's strips into line with the map's, and cuts them into patches.
inline fn Window.copy_to<strips, rows>(self, edit view: CellSet, grid: Grid, viewpoint: Viewpoint) {
  Viewpoint { cell, range, .. } = viewpoint
  left = cell.x - 32 * strips
  shift = left.floor_mod(block_width)
  first_y = max(cell.y - range, 0).round_down(block_height)
  end_y = min(cell.y + range + 1, grid.height)
  for strip in 0..=strips {
    x = left - shift + block_width * strip
    if x > cell.x + range or x + block_width <= cell.x - range { continue }
    for y in first_y..end_y by block_height {
      top = rows + block_height + y - cell.y
      var bits = empty_block
      if strip < strips {
        words = @seen[strip][top..top + block_height]
        for row in 0..block_height { bits[row] = words[row] <<% shift }
      }

      if strip > 0 {
        // This takes two shifts, since one can't be by 64.
        words = @seen[strip - 1][top..top + block_height]
        for row in 0..block_height { bits[row] |= (words[row] >> 1) >> (63 - shift) }
      }

      view.add(Patch { corner: Cell { x, y }, bits })
    }
  }
}
