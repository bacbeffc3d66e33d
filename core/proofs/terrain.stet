part of terrain

spec fn has_digit(tops: [Plane], index: Size, digit: Int) -> Bool {
  0 <= digit < tops.size and tops[digit].has_index(index)
}

spec fn spells(tops: [Plane], index: Size, top: u8) -> Bool {
  every digit in 0..8 { has_digit(tops, index, digit) == has_bit(top, digit) }
}

// Whether the planes have the binary digits of every cell's top.
spec fn spells_tops(tops: [Plane], land: Land) -> Bool {
  tops.size <= 8 and every cell: Cell {
    if land.grid.has(cell) {
      spells(tops, land.grid.index_of(cell), land.tile(cell).top())
    }
  }
}

// Whether each cell whose heights differ is marked as reshaped, with both its tops inside the
// limits.
spec fn notes_changes(before: Land, after: Land, reshaped: Plane, lowest: u8, highest: u8) -> Bool {
  every cell: Cell {
    (was, now) = (before.tile(cell), after.tile(cell))
    if after.grid.has(cell) and (was.ground != now.ground or was.wall != now.wall) {
      reshaped.has_index(after.grid.index_of(cell))
        and lowest <= was.top() <= highest
        and lowest <= now.top() <= highest
    }
  }
}

// Whether `other` is `across` strips from a block, and at most one block up or down.
spec fn is_beside(grid: Grid, block: Int, across: Int, other: Int) -> Bool {
  -1 <= other - block - across * (grid.strip_size / block_height) <= 1
}

spec fn is_around(grid: Grid, block: Int, other: Int) -> Bool {
  is_beside(grid, block, -1, other)
    or is_beside(grid, block, 0, other)
    or is_beside(grid, block, 1, other)
}

spec fn marks_around(marks: [Bool], grid: Grid, block: Int) -> Bool {
  every at in 0..marks.size {
    if is_around(grid, block, at) { marks[at] }
  }
}

proof fn blocks_are_close(grid: Grid, a: Cell, b: Cell) {
  require grid.has(a), grid.has(b), is_within(a, block_height, b)

  claim is_around(grid, grid.index_of(a) / cells_per_block, grid.index_of(b) / cells_per_block)
}

proof fn one_tile_changes(before: Land, after: Land, cell: Cell, tile: PackedTile) {
  require before.grid == after.grid, before.grid.has(cell)
  require 0 <= cell.y * before.grid.width + cell.x < before.tiles.size
  require after.tiles == before.tiles.with_item_at(cell.y * before.grid.width + cell.x, tile)

  claim every other: Cell {
    after.tile(other) == if other == cell { tile.unpacked() } else { before.tile(other) }
  }
}

proof fn block_has_a_bit(plane: Plane, block: Size) {
  require 16 * block + 16 <= plane.words.size
  require any row in 0..16 { plane.words[16 * block + row] != 0 }

  claim any index: Size { index / cells_per_block == block and plane.has_index(index) }
}

// Whether a top is higher than the eye, going by their lowest digits alone.
spec fn is_higher_so_far(top: u8, eye: u8, digits: Int) -> Bool {
  opaque

  0 <= digits <= 8 and (u32(top) <<% (31 - digits)) <<% 1 > (u32(eye) <<% (31 - digits)) <<% 1
}

proof fn one_more_digit(eye: u8, done: Int) {
  require 0 <= done < 8

  claim has_bit(u32(eye) >> done, 0) == has_bit(eye, done)
  claim every top: u8 {
    is_higher_so_far(top, eye, done + 1)
      == if has_bit(top, done) == has_bit(eye, done) {
        is_higher_so_far(top, eye, done)
      } else {
        has_bit(top, done)
      }
  }
}

proof fn no_more_digits(top: u8, eye: u8, done: Int) {
  require 0 <= done <= 8, every digit in 0..8 { digit < done or not has_bit(top, digit) }

  claim (top > eye) == (u32(eye) >> done == 0 and is_higher_so_far(top, eye, done))
}
