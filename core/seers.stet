// Which teams see each cell. It repeats what their planes say, as a byte for each cell and each
// eight teams, so that one load finds all of those who see a unit.

import masks
import ./cells { Block, Cell, Grid, block_height, row_pair, strip_width }

pub type Seers {
  grid: Grid,

  // There's a list for each eight teams, with a byte for each bit of a Plane.
  bytes: List<List<[u8; 64]>>,

  // The byte for the cell of each slot's unit. A vacant slot has 0, which is in the margin, where
  // nobody sees. Slots are in batches of 64, like the bits of a BitList.
  positions: List<[Size; 64]> = [],
}

const lines_per_block = block_height * strip_width / 64

pub fn Seers.new(grid: Grid, team_count: Int) -> Seers {
  bytes = List.filled_by(
    team_count.ceil_div(8),
    _ => List.filled(grid.block_count() * lines_per_block, [u8(0); 64]),
  )
  Seers { grid, bytes }
}

pub fn Seers.make_room(edit self, slots: Size) { @positions.grow_to(slots.ceil_div(64), [0; 64]) }

pub inline fn Seers.place(edit self, slot: Size, cell: Cell?) {
  @positions[slot / 64][slot % 64] = cell.map(at => @grid.spot(at).index()) else 0
}

// Records that a team has started or stopped seeing these cells of a block.
pub inline fn Seers.flip(edit self, team: Size, block: Size, cells: Block) {
  edit lines = @bytes[team / 8].chunk(block, lines_per_block)
  bit = u8(1) << (team % 8)
  for index in 0..lines_per_block {
    changed = row_pair(cells, index)
    var line = lines[index]
    for k in 0..64 {
      line[k] ^= if (changed >> k) & 1 != 0 { bit } else { 0 }
    }

    lines[index] = line
  }
}

// Calls `visit(team, batch, seen)` for each team and each batch of slots. `seen` has a bit for each
// slot of the batch whose unit is on a cell that the team sees.
pub inline fn Seers.each_batch(self, team_count: Size, visit: fn(Size, Size, u64)) {
  for eighth, lines in @bytes {
    for batch, positions in @positions {
      var teams = [u8(0); 64]
      for k in 0..64 { teams[k] = lines[positions[k] / 64][positions[k] % 64] }
      for team in 8 * eighth..min(8 * eighth + 8, team_count) {
        bit = u8(1) << (team % 8)
        visit(team, batch, masks.bitmask_x64(k => teams[k] & bit != 0))
      }
    }
  }
}
