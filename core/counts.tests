import ./cells { Cell, block_width }

const one_block = Grid { width: block_width, height: block_height }

fn has_cell(block: Block, cell: Cell) -> Bool { (block[cell.y] >> cell.x) & 1 == 1 }

type Unit = Int where 0 <= it < 6
type Looks = List<(Unit, Block)> where it.size <= 24

test "each count is the number of views that have its cell" (looks: Looks) {
  var counts = Counts.new(one_block), views = [empty_block; 6]
  for (unit, view) in looks {
    counts.replace(0, views[unit], view)
    views[unit] = view
  }

  watched = counts.watched(0)
  for y in 0..block_height {
    for x in 0..block_width {
      cell = Cell { x, y }
      expected = views.count(view => has_cell(view, cell))
      expect counts.at(one_block.spot(cell)) == expected
      expect has_cell(watched, cell) == (expected > 0)
    }
  }
}

test "a count climbs through eleven planes and back, and leaves its neighbors alone" {
  grid = Grid { width: 64, height: 16 }
  crowded = grid.spot(Cell { x: 1, y: 8 })
  view: Block = [0b10, 0, 0, 0, 0, 0, 0, 0]
  var counts = Counts.new(grid)
  counts.replace(1, empty_block, [0b100, 0, 0, 0, 0, 0, 0, 0])
  for count in 1..=1025 {
    counts.replace(1, empty_block, view)
    expect counts.at(crowded) == count
  }

  for count in reverse 0..1025 {
    counts.replace(1, view, empty_block)
    expect counts.at(crowded) == count
  }

  expect counts.at(grid.spot(Cell { x: 2, y: 8 })) == 1
  expect is_clear(counts.watched(0))
}
