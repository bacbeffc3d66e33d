// Returns the quadrant that a blocker's pieces add up to.
fn Shadows.shade(self, dx: Int, dy: Int) -> List<Square> {
  var squares = List.filled(@side * @side, empty_square)
  blocker = dy * @side * square_side + dx
  for piece in Int(@starts[blocker])..Int(@starts[blocker + 1]) {
    for k, word in @pieces[piece] { squares[@places[piece]][k] |= word }
  }

  squares
}

fn Shadows.has(self, squares: [Square], x: Int, y: Int) -> Bool {
  (squares[y / square_side * @side + x / square_side][y % square_side] >> (x % square_side)) & 1
    == 1
}

fn Shadows.picture(self, squares: [Square], reach: Int) -> List<Text> {
  List.filled_by(reach + 1, y => {
    var line = ""
    for x in 0..=reach {
      line.add(if @has(squares, x, y) { "x" } else { "." })
    }

    line
  })
}

test "a shadow widens behind its blocker" {
  shadows = Shadows.new(5)
  expect shadows.picture(shadows.shade(0, 2), 5) == [
    "......",
    "......",
    "......",
    "xx....",
    "xx....",
    "xx....",
  ]

  expect shadows.picture(shadows.shade(2, 1), 5) == [
    "......",
    "...xxx",
    "..xxxx",
    "...xxx",
    "....xx",
    ".....x",
  ]
}

test "a disc is round" {
  shadows = Shadows.new(3)
  expect shadows.picture(shadows.disc(0), 1) == ["x.", ".."]
  expect shadows.picture(shadows.disc(3), 4) == [
    "xxxx.",
    "xxxx.",
    "xxx..",
    "xx...",
    ".....",
  ]
}

// Whether the line to (x, y) touches the square of (dx, dy): the square is between the line's ends,
// and its corners aren't all on one side.
fn touches(dx: Int, dy: Int, x: Int, y: Int) -> Bool {
  if (dx, dy) == (x, y) or not (dx <= x and dy <= y) { return false }
  sides = [(-1, -1), (-1, 1), (1, -1), (1, 1)].map(((i, j)) => (2 * dx + i) * y - (2 * dy + j) * x)
  sides.any(side => side <= 0) and sides.any(side => side >= 0)
}

// Tries the blockers at every `step`th offset, and all of those beside the unit.
fn expect_exact_masks(range: Range, step: Int) {
  shadows = Shadows.new(range)
  disc = shadows.disc(range)
  for dy in 0..=range {
    for dx in 0..=range {
      is_tried = (dy * (range + 1) + dx) % step == 0 or max(dx, dy) == 1
      if not is_tried or (dx, dy) == (0, 0) { continue }
      shade = shadows.shade(dx, dy)
      for y in 0..=range {
        for x in 0..=range {
          expect shadows.has(shade, x, y) == (shadows.has(disc, x, y) and touches(dx, dy, x, y))
        }
      }
    }
  }
}

test "a mask has exactly the cells whose line of sight touches its blocker" {
  (range, step) = each((31, 1), (63, 47))
  expect_exact_masks(range, step)
}
