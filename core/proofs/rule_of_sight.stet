part of rule_of_sight

// An offset in one quarter of a view, as it lies on the map.
pub spec fn turned(offset: Int, is_backward: Bool) -> Int {
  if is_backward { -offset } else { offset }
}

// Whether all of a cell's inner neighbors are blockers.
pub spec fn Scene.is_buried(self, x: Int, y: Int) -> Bool {
  (x == 0 or @blocks(inward(x), y)) and y != 0 and @blocks(x, inward(y))
}

pub spec fn Scene.has_caster(self, dx: Int, dy: Int) -> Bool {
  any y in -@range..=@range {
    any x in -@range..=@range {
      @blocks(x, y) and not @is_buried(x, y) and touches(x, y, dx, dy)
    }
  }
}

// Leaving out the buried blockers loses no shade.
pub proof fn shade_has_a_caster(scene: Scene, dx: Int, dy: Int) {
  claim scene.is_shaded(dx, dy) == scene.has_caster(dx, dy)

  prove every y in -scene.range..=scene.range {
    every x in -scene.range..=scene.range {
      if scene.blocks(x, y) and touches(x, y, dx, dy) { scene.has_caster(dx, dy) }
    }
  } by {
    dig_out(scene, x, y, dx, dy)
  }
}

proof fn dig_out(scene: Scene, x: Int, y: Int, dx: Int, dy: Int) {
  require x.abs() <= scene.range, y.abs() <= scene.range, scene.blocks(x, y), touches(x, y, dx, dy)
  decreases x.abs() + y.abs()

  claim scene.has_caster(dx, dy)

  if scene.is_buried(x, y) {
    // A line comes into a cell by one of its inner neighbors.
    prove touches(x, inward(y), dx, dy) or (x != 0 and touches(inward(x), y, dx, dy))
    if touches(x, inward(y), dx, dy) {
      dig_out(scene, x, inward(y), dx, dy)
    } else {
      dig_out(scene, inward(x), y, dx, dy)
    }
  }
}

// Whatever lies between a unit and a cell in its reach is in its reach too.
pub proof fn reaches_all_the_way(scene: Scene, dx: Int, dy: Int) {
  require scene.land.grid.has(scene.cell), scene.reaches(dx, dy)

  claim dx.abs() <= scene.range and dy.abs() <= scene.range
  claim every y in -255..256 {
    every x in -255..256 {
      if is_toward(x, dx) and is_toward(y, dy) { scene.reaches(x, y) }
    }
  }
}

// A view only depends on the blockers in the square that its range spans.
pub proof fn same_blockers_same_view(a: Scene, b: Scene) {
  require a.land.grid == b.land.grid, a.cell == b.cell, a.eye == b.eye, a.range == b.range
  require every y in a.cell.y - a.range..=a.cell.y + a.range {
    every x in a.cell.x - a.range..=a.cell.x + a.range {
      a.land.is_above(x, y, a.eye) == b.land.is_above(x, y, a.eye)
    }
  }

  claim every cell: Cell { a.shows(cell) == b.shows(cell) } by {
    same_blockers_same_cell(a, b, cell.x - a.cell.x, cell.y - a.cell.y)
  }
}

spec fn have_same_blockers(a: Scene, b: Scene) -> Bool {
  a.land.grid == b.land.grid
    and a.cell == b.cell
    and a.range == b.range
    and every y in -a.range..=a.range {
      every x in -a.range..=a.range { a.blocks(x, y) == b.blocks(x, y) }
    }
}

proof fn same_blockers_same_cell(a: Scene, b: Scene, dx: Int, dy: Int) {
  require have_same_blockers(a, b)

  claim a.is_seen(dx, dy) == b.is_seen(dx, dy)
}

// A range can be cut down without changing the view, so long as it still spans the map.
pub proof fn spanning_range_sees_all(scene: Scene, range: Range) {
  require scene.land.grid.has(scene.cell), range <= scene.range
  require range == scene.range
    or is_in_range(scene.land.grid.width - 1, scene.land.grid.height - 1, range)

  claim every cell: Cell { Scene { ..scene, range }.shows(cell) == scene.shows(cell) } by {
    (short, dx, dy) = (Scene { ..scene, range }, cell.x - scene.cell.x, cell.y - scene.cell.y)
    spanning_range_has_cell(scene, short, dx, dy)
    spanning_range_has_cell(scene, short, inward(dx), dy)
    spanning_range_has_cell(scene, short, dx, inward(dy))
  }
}

proof fn spanning_range_has_cell(scene: Scene, short: Scene, dx: Int, dy: Int) {
  require scene.land.grid.has(scene.cell), short == Scene { ..scene, range: short.range }
  require short.range <= scene.range
  require short.range == scene.range
    or is_in_range(scene.land.grid.width - 1, scene.land.grid.height - 1, short.range)

  claim short.reaches(dx, dy) == scene.reaches(dx, dy)
  claim if scene.reaches(dx, dy) { short.is_shaded(dx, dy) == scene.is_shaded(dx, dy) }
}

// The row in which the line to (dx, dy) crosses the column x.
spec fn crossing(x: Int, dx: Int, dy: Int) -> Int {
  require 0 < x < dx, dy >= 0
  claim 0 <= result <= dy and is_in_the_way(x, result, dx, dy) and is_in_the_way(result, x, dy, dx)

  (2 * x * dy + dx) / (2 * dx)
}

proof fn column_shades(scene: Scene, x: Int, dx: Int, dy: Int) {
  require 0 < x < dx or dx < x < 0, every y in min(dy, 0)..=max(dy, 0) { scene.blocks(x, y) }

  claim if scene.reaches(dx, dy) { scene.is_shaded(dx, dy) }

  row = turned(crossing(x.abs(), dx.abs(), dy.abs()), dy < 0)
  prove scene.blocks(x, row) and touches(x, row, dx, dy)
}

proof fn row_shades(scene: Scene, y: Int, dx: Int, dy: Int) {
  require 0 < y < dy or dy < y < 0, every x in min(dx, 0)..=max(dx, 0) { scene.blocks(x, y) }

  claim if scene.reaches(dx, dy) { scene.is_shaded(dx, dy) }

  column = turned(crossing(y.abs(), dy.abs(), dx.abs()), dx < 0)
  prove scene.blocks(column, y) and touches(column, y, dx, dy)
}

spec fn Scene.cell_at(self, dx: Int, dy: Int) -> Cell { Cell { x: @cell.x + dx, y: @cell.y + dy } }

spec fn Scene.is_in_yard_or_ring(self, yard: Set<Cell>, dx: Int, dy: Int) -> Bool {
  yard.has(@cell_at(dx, dy))
    or (@blocks(dx, dy) and any inside in yard { share_a_side(inside, @cell_at(dx, dy)) })
}

proof fn light_stays_in(scene: Scene, yard: Set<Cell>, dx: Int, dy: Int) {
  require scene.land.grid.has(scene.cell), scene.is_walled_in(yard)
  require scene.reaches(dx, dy), scene.is_lit(dx, dy)

  claim scene.is_in_yard_or_ring(yard, dx, dy)

  if scene.is_shaded(dx, dy) {
    // It's diagonally next to the unit, and an open cell shares a side with them both.
    between = if scene.blocks(dx, 0) { scene.cell_at(0, dy) } else { scene.cell_at(dx, 0) }

    // That one is in the yard, so this one is too, unless it's part of the ring.
    prove yard.has(between) and share_a_side(between, scene.cell_at(dx, dy))
  } else {
    line_stays_in(scene, yard, dx, dy, dx, dy)
  }
}

// Each cell (x, y) of a clear line is in the yard, but for a blocker at its end.
proof fn line_stays_in(scene: Scene, yard: Set<Cell>, x: Int, y: Int, dx: Int, dy: Int) {
  require scene.land.grid.has(scene.cell), scene.is_walled_in(yard)
  require scene.reaches(dx, dy), not scene.is_shaded(dx, dy)
  require (x == dx and y == dy) or touches(x, y, dx, dy)
  decreases x.abs() + y.abs()

  claim scene.is_in_yard_or_ring(yard, x, y)

  if x != 0 or y != 0 {
    // A line comes into a cell by one of its inner neighbors.
    prove (y != 0 and touches(x, inward(y), dx, dy)) or (x != 0 and touches(inward(x), y, dx, dy))
    (from_x, from_y) = if y != 0 and touches(x, inward(y), dx, dy) {
      (x, inward(y))
    } else {
      (inward(x), y)
    }

    line_stays_in(scene, yard, from_x, from_y, dx, dy)
  }
}
