import ./cells { block_height, empty_square, wrapped }

const grid = Grid.new(64, 48)

fn has_cell(square: Square, corner: Cell, cell: Cell) -> Bool {
  (x, y) = (cell.x - corner.x, cell.y - corner.y)
  0 <= x < square_side and 0 <= y < square_side and (square[y] >> x) & 1 == 1
}

type Unit = Int where 0 <= it < 6
type Looks = List<(Unit, Square)> where it.size <= 24

// Each unit has its own corner, and some hang over the edges.
const corners = [(0, 0), (1, 1), (17, 9), (-20, -5), (40, 30), (17, 9)]

fn corner_for(unit: Unit) -> Cell { Cell { x: corners[unit].0, y: corners[unit].1 } }

test "each count is the number of views that have its cell" (looks: Looks) {
  var counts = Counts.new(grid), views = [empty_square; 6]
  for (unit, square) in looks {
    corner = corner_for(unit)
    view = grid.clip(corner, square)
    counts.replace(grid.frame(corner), wrapped(views[unit], corner.x), wrapped(view, corner.x))
    views[unit] = view
  }

  for y in 0..grid.height {
    for x in 0..grid.width {
      spot = grid.spot(Cell { x, y })
      expected =
        [0, 1, 2, 3, 4, 5].count(unit => has_cell(views[unit], corner_for(unit), Cell { x, y }))
      expect counts.at(spot) == expected
      expect spot.is_in(counts.watched(spot.block)) == (expected > 0)
    }
  }
}

test "a count climbs through eleven planes and back, and leaves its neighbors alone" {
  frame = grid.frame(Cell { x: 0, y: 16 })
  crowded = grid.spot(Cell { x: 1, y: 16 })
  view = rows_of<square_side>(row => if row == 0 { 0b10 } else { 0 })
  var counts = Counts.new(grid)
  counts.replace(frame, empty_square, wrapped(view, 1))
  for count in 1..=1025 {
    counts.replace(frame, empty_square, view)
    expect counts.at(crowded) == count
  }

  for count in reverse 0..1025 {
    counts.replace(frame, view, empty_square)
    expect counts.at(crowded) == count
  }

  expect counts.at(grid.spot(Cell { x: 2, y: 16 })) == 1
  expect is_clear(counts.watched(crowded.block - 1))
}
