// Builds one unit's view, by combining the shadow masks of the blockers around it.

import masks
import ./cells { Cell, CellSet, Grid, Patch, bits_between, block_height, block_width, empty_block }
import ./shadows { Range, Shadows, piece_height, rows_for }
import ./terrain { Terrain }

// `eye` is measured from height 0, and not from the ground.
pub data Viewpoint { cell: Cell, eye: u8, range: Range }

// The shadow masks for the ranges that are in use.
pub type Sight { tables: List<Shadows> = [] }

pub fn Sight.new() -> Sight { Sight {} }

// Computes the masks for a range, unless a similar range already has.
pub fn Sight.prepare(edit self, range: Range) {
  if @shadows_for(range) is none { @tables.push(Shadows.new(range)) }
}

fn Sight.shadows_for(self, range: Range) -> read Shadows? {
  rows = rows_for(range)
  @tables.first_where(shadows => shadows.rows == rows)
}

// Replaces `view` with the cells that can be seen from a viewpoint. Its patches are sorted by their
// corners' x, and then y.
pub fn Sight.look(self, terrain: Terrain, viewpoint: Viewpoint, edit view: CellSet) {
  shadows = @shadows_for(viewpoint.range) else panic("a range is prepared before it's used")
  view.patches.clear()

  // Each size of window has its own copy of the code, whose loops over strips are unrolled.
  match shadows.rows {
    16 => look_in_window<1, 16>(terrain, shadows, viewpoint, edit view)
    32 => look_in_window<1, 32>(terrain, shadows, viewpoint, edit view)
    64 => look_in_window<2, 64>(terrain, shadows, viewpoint, edit view)
    128 => look_in_window<4, 128>(terrain, shadows, viewpoint, edit view)
    256 => look_in_window<8, 256>(terrain, shadows, viewpoint, edit view)
    else => panic("every range has one of these windows")
  }
}

// The cells that are seen around a unit, which is in column 32 * strips and row rows +
// block_height. The spare rows at each end let a block be copied out whole.
type Window<strips, rows> { seen: [[u64; 2 * (rows + block_height)]; strips] }

simd fn look_in_window<strips, rows>(
  terrain: Terrain,
  shadows: Shadows,
  viewpoint: Viewpoint,
  edit view: CellSet,
) {
  var window = Window<strips, rows> { seen: [[0; 2 * (rows + block_height)]; strips] }
  for direction in [-1, 1] { window.sweep(terrain, shadows, viewpoint, direction) }
  window.copy_to(edit view, terrain.grid, viewpoint)
}

// A bit for each cell of a half window, as words[strip][dy + 1]. The word before each strip lets
// every row look at the one that's nearer the unit.
type Half<strips, rows> { words: [[u64; rows + 1]; strips] = [[0; rows + 1]; strips] }

// Fills in the half above the unit or the half below it. It makes several simple passes, most of
// them on vectors, since one pass that did it all would mispredict a branch in every row.
inline fn Window.sweep<strips, rows>(
  edit self,
  terrain: Terrain,
  shadows: Shadows,
  viewpoint: Viewpoint,
  direction: Int,
) {
  Viewpoint { cell, eye, range } = viewpoint
  rows_to_edge = if direction < 0 { cell.y } else { terrain.grid.height - 1 - cell.y }
  depth = min(range, rows_to_edge) + 1
  disc = shadows.disc(range)[..strips * rows]

  var in_range = Half<strips, rows> {}, blockers = Half<strips, rows> {}
  for strip in 0..strips {
    left = cell.x + 64 * strip - 32 * strips
    on_map = bits_between(-left, terrain.grid.width - 1 - left)
    for dy in 0..depth {
      wanted = disc[strip * rows + dy] & on_map
      in_range.words[strip][dy + 1] = wanted
      blockers.words[strip][dy + 1] = wanted & terrain.blockers(left, cell.y + direction * dy, eye)
    }

    blockers.words[strip][1] &= ~own_column<strips>(strip)
  }

  shade = blockers.shade(shadows, depth)
  var open = Half<strips, rows> {}
  for strip in 0..strips {
    for dy in 0..rows {
      covered = shade[strip * rows + dy] | blockers.row(strip, dy)
      open.words[strip][dy + 1] = in_range.row(strip, dy) & ~covered
    }
  }

  for strip in 0..strips {
    var seen = [u64(0); rows]
    for dy in 0..rows {
      // Each cell of a long wall shades the middle of the next. So a blocker is also seen by a face
      // that's toward the unit, if the cell in front of that is lit and open.
      faces = blockers.row(strip, dy) & (open.inner_column(strip, dy) | open.inner_row(strip, dy))
      seen[dy] = (in_range.row(strip, dy) & ~shade[strip * rows + dy]) | faces
    }

    if direction < 0 {
      for k in 0..rows { @seen[strip][block_height + 1 + k] = seen[rows - 1 - k] }
    } else {
      for dy in 0..rows { @seen[strip][rows + block_height + dy] = seen[dy] }
    }
  }
}

inline fn Half.row<strips, rows>(self, strip: Int, dy: Int) -> u64 { @words[strip][dy + 1] }

// Gives each cell the bit of its neighbor that's a row nearer the unit, if it has one.
inline fn Half.inner_row<strips, rows>(self, strip: Int, dy: Int) -> u64 { @words[strip][dy] }

// Gives each cell the bit of its neighbor that's a column nearer the unit, if it has one.
inline fn Half.inner_column<strips, rows>(self, strip: Int, dy: Int) -> u64 {
  middle = 32 * strips - 64 * strip
  var from_left = @row(strip, dy) <<% 1, from_right = @row(strip, dy) >> 1
  if strip > 0 { from_left |= @row(strip - 1, dy) >> 63 }
  if strip + 1 < strips { from_right |= @row(strip + 1, dy) <<% 63 }
  (from_left & bits_between(middle + 1, 63)) | (from_right & bits_between(0, middle - 1))
}

// Returns the bit for the unit's column, if it's in this strip.
inline fn own_column<strips>(strip: Int) -> u64 {
  bits_between(32 * strips - 64 * strip, 32 * strips - 64 * strip)
}

// Returns the union of the shadows of these blockers, which are all in the first `depth` rows.
inline fn Half.shade<strips, rows>(self, shadows: Shadows, depth: Int) -> [u64; strips * rows] {
  var shade = [u64(0); strips * rows], casters = Casters {}
  for strip in 0..strips {
    // A line that touches a blocker has first touched one of its inner neighbors. If those are all
    // blockers, it hides nothing more, so a solid mass only costs as much as its near edges.
    var exposed = [u64(0); rows]
    for dy in 0..rows {
      buried = (@inner_column(strip, dy) | own_column<strips>(strip)) & @inner_row(strip, dy)
      exposed[dy] = @row(strip, dy) & ~buried
    }

    for dy in 0..depth {
      casters.add(u32(64 * (dy * strips + strip)), exposed[dy])
      if casters.count >= 64 { casters.cast(shadows, edit shade) }
    }
  }

  casters.cast(shadows, edit shade)
  shade
}

// A batch of blockers, by their numbers in the Shadows. It's cast once it has 64, so it needs room
// for 63 and one more word's.
type Casters { numbers: [u32; 128] = [0; 128], count: Size = 0 }

// Adds a blocker for each bit of a word, whose bit 0 has the number `first`. It writes four at a
// time, and doesn't count those that weren't there, so that most words take no branch.
inline fn Casters.add(edit self, first: u32, word: u64) {
  var rest = word
  for at in @count..@count + 64 by 4 {
    edit four = @numbers[at..at + 4]
    for k in 0..4 {
      four[k] = first + u32(masks.first_set_bit(rest))
      rest = masks.clear_first_set_bit(rest)
    }

    if rest == 0 { break }
  }

  @count += word.count_ones()
}

// Adds the batch's shadows to `shade`, and empties it.
inline fn Casters.cast<size>(edit self, shadows: Shadows, edit shade: [u64; size]) {
  for blocker in @numbers[..@count] {
    for piece in shadows.cast_by(blocker) {
      // The smallest window is a single piece, and a constant position keeps it in registers.
      at = if size == piece_height { 0 } else { piece.at }
      for k in 0..piece_height { shade[at + k] |= piece.words[k] }
    }
  }

  @count = 0
}

// Shifts the window's strips into line with the map's, and cuts them into patches.
inline fn Window.copy_to<strips, rows>(self, edit view: CellSet, grid: Grid, viewpoint: Viewpoint) {
  Viewpoint { cell, range, .. } = viewpoint
  left = cell.x - 32 * strips
  shift = left.floor_mod(block_width)
  first_y = max(cell.y - range, 0).round_down(block_height)
  end_y = min(cell.y + range + 1, grid.height)
  for strip in 0..=strips {
    x = left - shift + block_width * strip
    if x > cell.x + range or x + block_width <= cell.x - range { continue }
    for y in first_y..end_y by block_height {
      top = rows + block_height + y - cell.y
      var bits = empty_block
      if strip < strips {
        words = @seen[strip][top..top + block_height]
        for row in 0..block_height { bits[row] = words[row] <<% shift }
      }

      if strip > 0 {
        // This takes two shifts, since one can't be by 64.
        words = @seen[strip - 1][top..top + block_height]
        for row in 0..block_height { bits[row] |= (words[row] >> 1) >> (63 - shift) }
      }

      view.add(Patch { corner: Cell { x, y }, bits })
    }
  }
}
