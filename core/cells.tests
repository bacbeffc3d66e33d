import random

test "every cell has a bit of its own, whether or not the map ends where a block does" {
  grid = Grid.new(each(1, 32, 33, 64, 65, 130), each(1, 8, 9, 16, 17))
  var plane = Plane.new(grid)
  for y in 0..grid.height {
    for x in 0..grid.width {
      spot = grid.spot(Cell { x, y })
      expect not plane.has(spot)
      plane.add(spot)
      expect plane.has(spot)
    }
  }
}

test "a set unpacks the cells of its patches" {
  var cells = CellSet {}
  cells.add(Cell { x: 0, y: 0 }, empty_block)
  expect cells.is_empty()

  var bits = empty_block
  (bits[0], bits[15]) = (0b101, 1 << 31)
  cells.add(Cell { x: 64, y: 16 }, bits)
  expect cells.count() == 3
  expect cells.list() == [Cell { x: 64, y: 16 }, Cell { x: 66, y: 16 }, Cell { x: 95, y: 31 }]
}

type Small = Int where 1 <= it <= 100

test "a square has the cells under it, wherever it hangs over the edge" (
  width: Small,
  height: Small,
  seed: u32,
) {
  var rng = random.new(seed)
  grid = Grid.new(width, height)
  plane = Plane {
    words: List.filled_by(grid.block_count() * block_height, _ => u32.wrap(rng.next())),
  }

  corner = Cell { x: rng.between(-31, width - 1), y: rng.between(-31, height - 1) }
  square = grid.clip(corner, unwrapped(plane.square(grid.frame(corner)), corner.x))
  for y in 0..square_side {
    for x in 0..square_side {
      cell = Cell { x: corner.x + x, y: corner.y + y }
      expect ((square[y] >> x) & 1 == 1) == (grid.has(cell) and plane.has(grid.spot(cell)))
    }
  }
}

test "a set lists exactly the cells that were added" (blocks: List<Block>, sparseness: u32) {
  var cells = CellSet {}, expected = List<Cell>()
  for number, block in blocks {
    rows = rows_of<block_height>(y => if (sparseness >> y) & 1 == 1 { 0 } else { block[y] })
    cells.add(Cell { x: 32 * number, y: 16 }, rows)
    for y in 0..block_height {
      for x in 0..strip_width {
        if (rows[y] >> x) & 1 == 1 { expected.push(Cell { x: 32 * number + x, y: 16 + y }) }
      }
    }
  }

  expect cells.list() == expected and cells.count() == expected.size
  expect cells.is_empty() == expected.is_empty()

  var visited = List<Cell>()
  cells.each(cell => visited.push(cell))
  expect visited == expected
}
