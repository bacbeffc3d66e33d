part of shadows

pub proof fn nearer_is_in_range(dx: Int, dy: Int, range: Range) {
  require is_in_range(dx, dy, range)

  claim every y in 0..=dy {
    every x in 0..=dx { is_in_range(x, y, range) }
  }
}

spec fn are_half_widths(half_widths: [Int], side: Int) -> Bool {
  half_widths.size == 32 * side and every y in 0..32 * side {
    0 <= half_widths[y] < 32 * side
      and every x in 0..32 * side { (x <= half_widths[y]) == is_in_range(x, y, 32 * side - 1) }
  }
}

// Whether the pieces from `start` on have a blocker's shadow in the rows above one, and in that
// row's first squares.
spec fn Shadows.has_shadow_so_far(
  self,
  start: Int,
  dx: Int,
  dy: Int,
  row: Int,
  across: Int,
) -> Bool {
  every y in 0..32 * @side {
    every x in 0..32 * @side {
      @pieces_have(start, @pieces.size, x, y)
        == (is_in_shadow(@side, dx, dy, x, y) and (y < row or (y == row and x / 32 < across)))
    }
  }
}

// Whether the first `count` pieces are as they were.
spec fn Shadows.extends(self, earlier: Shadows, count: Int) -> Bool {
  @side == earlier.side
    and count <= earlier.pieces.size <= @pieces.size
    and every piece in 0..count {
      @pieces[piece] == earlier.pieces[piece] and @places[piece] == earlier.places[piece]
    }
}

// Whether the quadrant is one square, and the last shadow has its one piece.
spec fn Shadows.has_only_piece(self, start: Int) -> Bool {
  @side == 1 and start >= 0 and @pieces.size == start + 1 and @places[start] == 0
}

proof fn shadow_never_returns(
  dx: Range,
  dy: Range,
  row: Range,
  range: Range,
  limit: Range,
  x: Int,
  y: Int,
) {
  require dy < row <= y, is_in_the_way(dx, dy, x, y), is_in_range(x, y, range)
  require every column in 0..=range { (column <= limit) == is_in_range(column, row, range) }

  claim shadow_span(dx, dy, row, limit).first <= limit

  prove x <= limit
}

// Whether the first `count` blockers have their shadows, and there are no other pieces.
spec fn Shadows.has_first_shadows(self, count: Int) -> Bool {
  count >= 0
    and @starts.size == count + 1
    and @starts[count] == @pieces.size
    and (@side != 1 or @pieces.size == count)
    and every blocker in 0..count {
      @starts[blocker + 1] <= @pieces.size and @has_shadow(blocker)
    }
}

proof fn shadow_is_kept(before: Shadows, after: Shadows, blocker: Int) {
  require before.has_shadow(blocker), before.starts[blocker + 1] <= before.pieces.size
  require after.extends(before, before.pieces.size), before.starts.is_prefix_of(after.starts)

  claim after.has_shadow(blocker)

  (first, end) = (before.starts[blocker], before.starts[blocker + 1])
  prove every y in 0..32 * before.side {
    every x in 0..32 * before.side {
      after.pieces_have(first, end, x, y) == before.pieces_have(first, end, x, y)
    }
  }
}
