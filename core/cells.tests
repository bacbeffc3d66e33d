test "every cell has a bit of its own, whether or not the map ends where a block does" {
  grid = Grid { width: each(1, 64, 65, 130), height: each(1, 8, 9) }
  var plane = Plane.new(grid)
  for y in 0..grid.height {
    for x in 0..grid.width {
      spot = grid.spot(Cell { x, y })
      expect not plane.has(spot)
      plane.add(spot)
      expect plane.has(spot)
    }
  }
}

test "a set unpacks the cells of its patches" {
  var cells = CellSet {}
  cells.add(Patch { corner: Cell { x: 0, y: 0 }, bits: empty_block })
  expect cells.is_empty()

  cells.add(Patch { corner: Cell { x: 64, y: 8 }, bits: [0b101, 0, 0, 0, 0, 0, 0, u64(1) << 63] })
  expect cells.count() == 3
  expect cells.list() == [Cell { x: 64, y: 8 }, Cell { x: 66, y: 8 }, Cell { x: 127, y: 15 }]
}
