// Returns the half window that a blocker's pieces add up to.
fn Shadows.shade(self, dx: Int, dy: Int) -> List<u64> {
  var words = List.filled(@strips * @rows, u64(0))
  for piece in @cast_by(u32(64 * @strips * dy + 32 * @strips + dx)) {
    for k, word in piece.words { words[piece.at + k] |= word }
  }

  words
}

fn Shadows.has(self, words: [u64], x: Int, y: Int) -> Bool {
  column = x + 32 * @strips
  (words[column / 64 * @rows + y] >> (column % 64)) & 1 == 1
}

fn Shadows.picture(self, words: [u64], reach: Int) -> List<Text> {
  List.filled_by(reach + 1, y => {
    var line = ""
    for x in -reach..=reach {
      line.add(if @has(words, x, y) { "x" } else { "." })
    }

    line
  })
}

test "a shadow widens behind its blocker" {
  shadows = Shadows.new(5)
  expect shadows.picture(shadows.shade(0, 2), 5) == [
    "...........",
    "...........",
    "...........",
    "....xxx....",
    "....xxx....",
    "....xxx....",
  ]

  expect shadows.picture(shadows.shade(-2, 1), 5) == [
    "...........",
    "xxx........",
    "xxxx.......",
    "xxx........",
    "xx.........",
    "x..........",
  ]
}

test "a disc is round" {
  shadows = Shadows.new(3)
  expect shadows.picture(shadows.disc(0), 1) == [".x.", "..."]
  expect shadows.picture(shadows.disc(3), 4) == [
    ".xxxxxxx.",
    ".xxxxxxx.",
    "..xxxxx..",
    "...xxx...",
    ".........",
  ]
}

test rows_for {
  0   => 16
  15  => 16
  16  => 32
  31  => 32
  32  => 64
  255 => 256
}

// Whether the line to (x, y) touches the square of (dx, dy): the square is between the line's ends,
// and its corners aren't all on one side.
fn touches(dx: Int, dy: Int, x: Int, y: Int) -> Bool {
  if (dx, dy) == (x, y) or not (min(0, x) <= dx <= max(0, x) and dy <= y) { return false }
  sides = [(-1, -1), (-1, 1), (1, -1), (1, 1)].map(((i, j)) => (2 * dx + i) * y - (2 * dy + j) * x)
  sides.any(side => side <= 0) and sides.any(side => side >= 0)
}

// Tries the blockers at every `step`th offset, and all of those beside the unit.
fn expect_exact_masks(range: Range, step: Int) {
  shadows = Shadows.new(range)
  disc = shadows.disc(range)
  for dy in 0..=range {
    for dx in -range..=range {
      is_tried = (dy * (2 * range + 1) + dx) % step == 0 or max(dx.abs(), dy) == 1
      if not is_tried or (dx, dy) == (0, 0) { continue }
      shade = shadows.shade(dx, dy)
      for y in 0..=range {
        for x in -range..=range {
          expect shadows.has(shade, x, y) == (shadows.has(disc, x, y) and touches(dx, dy, x, y))
        }
      }
    }
  }
}

test "a mask has exactly the cells whose line of sight touches its blocker" {
  (range, step) = each((15, 1), (31, 7), (63, 101))
  expect_exact_masks(range, step)
}
