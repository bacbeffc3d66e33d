part of cells

proof fn word_in_strip(grid: Grid, strip: Int, y: Int) {
  require 0 <= strip <= (grid.width - 1) / 32, 0 <= y < grid.strip_size

  claim 0 <= strip * grid.strip_size and strip * grid.strip_size + y < max_words
  claim (strip * grid.strip_size + y) / grid.strip_size == strip
  claim (strip * grid.strip_size + y) % grid.strip_size == y
}

pub proof fn index_of_its_cell(grid: Grid, index: Size) {
  require grid.is_on_map(index)

  claim grid.index_of(grid.cell_of(index)) == index
}

// A square that's all on the map has its own cells' bits, and no others.
pub proof fn frame_has_own_cells(
  grid: Grid,
  frame: Frame,
  corner: Cell,
  square: Square,
  index: Size,
) {
  require grid.is_frame_for(frame, corner), grid.has_all(corner, square)

  claim frame.has(square, index)
    == (grid.is_on_map(index) and covers(corner, square, grid.cell_of(index)))

  if grid.is_on_map(index) { index_of_its_cell(grid, index) }
  if frame.has(square, index) {
    cell = Cell { x: corner.x + ((index - corner.x) & 31), y: corner.y + frame.row_of(index) }
    prove covers(corner, square, cell)
    prove grid.index_of(cell) % 32 == index % 32
    prove grid.index_of(cell) == index
  }
}

// Whether some patches have the cells in a block's first rows, once each.
spec fn are_patches_of(patches: [Patch], corner: Cell, block: Block, rows: Int) -> Bool {
  (every patch in patches { patch.bits != 0 }) and every cell: Cell {
    (x, y) = (cell.x - corner.x, cell.y - corner.y)
    patches.count(patch => patch.has(cell)) == Int(y < rows and is_set(block, x, y))
  }
}

// Where some cells of a block are on the map, they lie as their bits do from the block's corner.
pub proof fn block_has_own_cells(grid: Grid, block: Size, corner: Cell, bits: Block) {
  require cells_per_block * block < Size.largest(),
    if block >= 2 { corner == grid.cell_of(cells_per_block * block) }
  require every index: Size {
    if index / cells_per_block == block and has_index(bits, index) { grid.is_on_map(index) }
  }

  claim every cell: Cell {
    is_set(bits, cell.x - corner.x, cell.y - corner.y)
      == (grid.has(cell)
        and grid.index_of(cell) / cells_per_block == block
        and has_index(bits, grid.index_of(cell)))
  } by {
    if is_set(bits, cell.x - corner.x, cell.y - corner.y) {
      index = cells_per_block * block + 32 * (cell.y - corner.y) + cell.x - corner.x
      prove has_index(bits, index)
    }
  }
}
