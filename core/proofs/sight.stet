part of sight

// One quadrant of a scene, turned to face as the masks do.
spec data Quarter { scene: Scene, facing: Facing }

spec fn Quarter.dx(self, x: Int) -> Int { turned(x, @facing.is_left) }
spec fn Quarter.dy(self, y: Int) -> Int { turned(y, @facing.is_up) }

// Each of these is true of some of a quarter's cells that are in reach.
type Mark = in_reach | blocker | caster | clear | lit | open | seen

spec fn Quarter.has(self, mark: Mark, x: Int, y: Int) -> Bool {
  (dx, dy) = (@dx(x), @dy(y))
  x >= 0 and y >= 0 and @scene.reaches(dx, dy) and match mark {
    :in_reach => true
    :blocker => @scene.blocks(dx, dy)
    :caster => @scene.blocks(dx, dy) and not @scene.is_buried(dx, dy)
    :clear => not @scene.is_shaded(dx, dy)
    :lit => @scene.is_lit(dx, dy)
    :open => @scene.is_open(dx, dy)
    :seen => @scene.is_seen(dx, dy)
  }
}

spec fn Quarter.fits(self, side: Int) -> Bool {
  @scene.land.grid.has(@scene.cell) and @scene.range < 32 * side
}

// Whether one of the quarter's squares has just the cells with a mark.
spec fn Quarter.marks(self, mark: Mark, square: Square, across: Int, down: Int) -> Bool {
  every row in 0..32 {
    every column in 0..32 {
      is_set(square, column, row) == @has(mark, 32 * across + column, 32 * down + row)
    }
  }
}

proof fn marks_of_a_cell(quarter: Quarter, x: Int, y: Int) {
  require quarter.scene.land.grid.has(quarter.scene.cell)

  claim quarter.has(:caster, x, y)
    == (quarter.has(:blocker, x, y)
      and not ((x == 0 or quarter.has(:blocker, x - 1, y)) and quarter.has(:blocker, x, y - 1)))
  claim quarter.has(:lit, x, y)
    == (quarter.has(:clear, x, y)
      or (x == 1
        and y == 1
        and quarter.has(:in_reach, 1, 1)
        and not (quarter.has(:blocker, 0, 1) and quarter.has(:blocker, 1, 0))))
  claim quarter.has(:open, x, y) == (quarter.has(:lit, x, y) and not quarter.has(:blocker, x, y))
  claim quarter.has(:seen, x, y)
    == (quarter.has(:lit, x, y)
      or (quarter.has(:blocker, x, y)
        and (quarter.has(:open, x - 1, y) or quarter.has(:open, x, y - 1))))
}

spec fn Quarter.is_hidden_from(self, side: Int, dx: Int, dy: Int, x: Int, y: Int) -> Bool {
  @has(:caster, dx, dy) and is_in_shadow(side, dx, dy, x, y)
}

proof fn clear_unless_in_a_shadow(quarter: Quarter, side: Int, x: Int, y: Int) {
  require quarter.fits(side), quarter.has(:in_reach, x, y)

  claim quarter.has(:clear, x, y) == every dy in 0..=y {
    every dx in 0..=x { not quarter.is_hidden_from(side, dx, dy, x, y) }
  }

  (scene, to_x, to_y) = (quarter.scene, quarter.dx(x), quarter.dy(y))
  rule_of_sight.reaches_all_the_way(scene, to_x, to_y)
  rule_of_sight.shade_has_a_caster(scene, to_x, to_y)
  prove every dy in -scene.range..=scene.range {
    every dx in -scene.range..=scene.range {
      if scene.blocks(dx, dy) and not scene.is_buried(dx, dy) and touches(dx, dy, to_x, to_y) {
        quarter.is_hidden_from(side, dx.abs(), dy.abs(), x, y)
      }
    }
  }
}

spec fn Quadrant.has<side>(self, x: Int, y: Int) -> Bool {
  0 <= x < 32 * side
    and 0 <= y < 32 * side
    and is_set(@squares[y / 32 * side + x / 32], x % 32, y % 32)
}

// Whether the pass outward finishes a cell before it comes to a square.
spec fn is_before(x: Int, y: Int, across: Int, down: Int) -> Bool {
  y < 32 * down or (y < 32 * down + 32 and x < 32 * across)
}

spec fn Quadrant.is_marked_until<side>(
  self,
  quarter: Quarter,
  mark: Mark,
  across: Int,
  down: Int,
) -> Bool {
  every y in 0..32 * side {
    every x in 0..32 * side {
      @has(x, y) == (is_before(x, y, across, down) and quarter.has(mark, x, y))
    }
  }
}

// Whether the shade has no cell with a clear line, and has the shadow of each caster before a
// square.
spec fn Quadrant.is_shaded_until<side>(self, quarter: Quarter, across: Int, down: Int) -> Bool {
  every y in 0..32 * side {
    every x in 0..32 * side {
      if @has(x, y) {
        not quarter.has(:clear, x, y)
      } else {
        every dy in 0..=y {
          every dx in 0..=x {
            not (is_before(dx, dy, across, down) and quarter.is_hidden_from(side, dx, dy, x, y))
          }
        }
      }
    }
  }
}

// Whether any of a square's first `count` cells is a blocker that hides the cell (x, y).
spec fn is_cast_on(
  side: Int,
  blockers: Square,
  across: Int,
  down: Int,
  count: Int,
  x: Int,
  y: Int,
) -> Bool {
  any row in 0..32 {
    any column in 0..32 {
      32 * row + column < count
        and is_set(blockers, column, row)
        and is_in_shadow(side, 32 * across + column, 32 * down + row, x, y)
    }
  }
}

spec fn Quadrant.has_cast<side>(
  self,
  before: Quadrant<side>,
  blockers: Square,
  across: Int,
  down: Int,
  count: Int,
) -> Bool {
  every y in 0..32 * side {
    every x in 0..32 * side {
      @has(x, y) == (before.has(x, y) or is_cast_on(side, blockers, across, down, count, x, y))
    }
  }
}

proof fn shade_of_one_more_square<side>(
  before: Quadrant<side>,
  after: Quadrant<side>,
  quarter: Quarter,
  casters: Square,
  across: Int,
  down: Int,
) {
  require quarter.fits(side), 0 <= across < side, 0 <= down < side
  require before.is_shaded_until(quarter, across, down),
    quarter.marks(:caster, casters, across, down)
  require after.has_cast(before, casters, across, down, 1024)

  claim after.is_shaded_until(quarter, across + 1, down)

  prove every y in 0..32 * side {
    every x in 0..32 * side {
      if quarter.has(:clear, x, y) { not is_cast_on(side, casters, across, down, 1024, x, y) }
    }
  } by {
    clear_unless_in_a_shadow(quarter, side, x, y)
  }
}

// Whether the unit sees a cell of the map that belongs to this quarter, and comes before a square.
spec fn Quarter.shows_before(self, cell: Cell, across: Int, down: Int) -> Bool {
  (dx, dy) = (cell.x - @scene.cell.x, cell.y - @scene.cell.y)
  (dx < 0) == @facing.is_left
    and (dy < 0) == @facing.is_up
    and is_before(dx.abs(), dy.abs(), across, down)
    and @scene.shows(cell)
}

// Whether a view has gained just those cells.
spec fn Quarter.is_added_until(self, before: [Part], view: [Part], across: Int, down: Int) -> Bool {
  are_on(@scene.land.grid, view) and every cell: Cell {
    times_covered(view, cell)
      == times_covered(before, cell) + Int(@shows_before(cell, across, down))
  }
}
