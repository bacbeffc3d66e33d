// What a unit sees, as README.md words it. The claims of all the other modules rest on this one,
// which has no code that runs.

import ./cells { Cell }
import ./shadows { Range, is_in_range, is_in_the_way }
import ./terrain { Land }

part proofs/rule_of_sight

// A unit's surroundings. Its methods name a cell by its offset from the unit's, unless they take a
// Cell.
pub spec data Scene { land: Land, cell: Cell, eye: Int, range: Range }

pub spec fn Scene.shows(self, cell: Cell) -> Bool {
  opaque

  claim if result {
    @land.grid.has(cell) and max((cell.x - @cell.x).abs(), (cell.y - @cell.y).abs()) <= @range
  }

  @is_seen(cell.x - @cell.x, cell.y - @cell.y)
}

// A cell is seen if it's lit, or if it's a blocker with an open cell in front of it.
pub spec fn Scene.is_seen(self, dx: Int, dy: Int) -> Bool {
  has_open_front = (dx != 0 and @is_open(inward(dx), dy)) or (dy != 0 and @is_open(dx, inward(dy)))
  @reaches(dx, dy) and (@is_lit(dx, dy) or (@blocks(dx, dy) and has_open_front))
}

pub spec fn Scene.is_open(self, dx: Int, dy: Int) -> Bool {
  @reaches(dx, dy) and @is_lit(dx, dy) and not @blocks(dx, dy)
}

// Whether the line to a cell is clear, or the cell is diagonally next to the unit and the two
// between them aren't both blockers.
pub spec fn Scene.is_lit(self, dx: Int, dy: Int) -> Bool {
  is_diagonal = dx.abs() == 1 and dy.abs() == 1
  not @is_shaded(dx, dy) or (is_diagonal and not (@blocks(dx, 0) and @blocks(0, dy)))
}

// Whether a cell is on the map, and in range.
pub spec fn Scene.reaches(self, dx: Int, dy: Int) -> Bool {
  0 <= @cell.x + dx < @land.grid.width
    and 0 <= @cell.y + dy < @land.grid.height
    and is_in_range(dx.abs(), dy.abs(), @range)
}

pub spec fn Scene.blocks(self, dx: Int, dy: Int) -> Bool {
  (dx != 0 or dy != 0) and @land.is_above(@cell.x + dx, @cell.y + dy, @eye)
}

pub spec fn Scene.is_shaded(self, dx: Int, dy: Int) -> Bool {
  opaque

  any y in -@range..=@range {
    any x in -@range..=@range { @blocks(x, y) and touches(x, y, dx, dy) }
  }
}

// Whether the line to the cell (dx, dy) touches the cell (x, y) on its way, in any quarter.
pub spec fn touches(x: Int, y: Int, dx: Int, dy: Int) -> Bool {
  is_toward(x, dx) and is_toward(y, dy) and is_in_the_way(x.abs(), y.abs(), dx.abs(), dy.abs())
}

pub spec fn is_toward(offset: Int, end: Int) -> Bool { 0 <= offset <= end or end <= offset <= 0 }

pub spec fn inward(offset: Int) -> Int {
  if offset > 0 { offset - 1 } else { offset + 1 }
}

// The rest is what a player would expect of any rule of sight, in words that don't use this one.

pub proof fn nobody_sees_beyond_range(scene: Scene, dx: Int, dy: Int) {
  require scene.is_seen(dx, dy)

  claim dx * dx + dy * dy <= scene.range * scene.range + scene.range
}

// A column that's higher than the eye hides all that's behind it, whether it's wall or ground.
pub proof fn nobody_sees_past_a_column(scene: Scene, x: Int, dx: Int, dy: Int) {
  require 0 < x < dx or dx < x < 0
  require every y in min(dy, 0)..=max(dy, 0) {
    scene.land.is_above(scene.cell.x + x, scene.cell.y + y, scene.eye)
  }

  claim not scene.is_seen(dx, dy)

  column_shades(scene, x, dx, dy)
  if dy != 0 { column_shades(scene, x, dx, inward(dy)) }
  if inward(dx) != x { column_shades(scene, x, inward(dx), dy) }
}

pub proof fn nobody_sees_past_a_row(scene: Scene, y: Int, dx: Int, dy: Int) {
  require 0 < y < dy or dy < y < 0
  require every x in min(dx, 0)..=max(dx, 0) {
    scene.land.is_above(scene.cell.x + x, scene.cell.y + y, scene.eye)
  }

  claim not scene.is_seen(dx, dy)

  row_shades(scene, y, dx, dy)
  if dx != 0 { row_shades(scene, y, inward(dx), dy) }
  if inward(dy) != y { row_shades(scene, y, dx, inward(dy)) }
}

// Two blockers that meet at a corner hide the cell that's behind that corner, however near it is.
pub proof fn nobody_sees_between_two_blockers(scene: Scene, dx: Int, dy: Int) {
  require dx != 0, dy != 0
  require scene.land.is_above(scene.cell.x + dx - dx.sign(), scene.cell.y + dy, scene.eye)
  require scene.land.is_above(scene.cell.x + dx, scene.cell.y + dy - dy.sign(), scene.eye)

  claim not scene.is_seen(dx, dy)

  // A line comes into a cell by one of its inner neighbors.
  prove touches(inward(dx), dy, dx, dy) or touches(dx, inward(dy), dx, dy)
}

// Whether the unit is in a yard whose every side is the map's edge or a cell that's higher than its
// eye. So the ring around it may have any shape, and its walls need only meet at corners.
spec fn Scene.is_walled_in(self, yard: Set<Cell>) -> Bool {
  yard.has(@cell) and every inside in yard {
    every next: Cell {
      if share_a_side(inside, next) and @land.grid.has(next) {
        yard.has(next) or @land.is_above(next.x, next.y, @eye)
      }
    }
  }
}

spec fn share_a_side(a: Cell, b: Cell) -> Bool { (a.x - b.x).abs() + (a.y - b.y).abs() == 1 }

// A unit that's walled in sees nothing but its yard and the ring itself.
pub proof fn nobody_sees_out_of_a_ring(scene: Scene, yard: Set<Cell>, cell: Cell) {
  require scene.land.grid.has(scene.cell), scene.is_walled_in(yard), scene.shows(cell)

  claim yard.has(cell)
    or (scene.land.is_above(cell.x, cell.y, scene.eye)
      and any inside in yard { share_a_side(inside, cell) })

  (dx, dy) = (cell.x - scene.cell.x, cell.y - scene.cell.y)
  if scene.is_lit(dx, dy) {
    light_stays_in(scene, yard, dx, dy)
  } else if dx != 0 and scene.is_open(inward(dx), dy) {
    light_stays_in(scene, yard, inward(dx), dy)
  } else {
    light_stays_in(scene, yard, dx, inward(dy))
  }
}

// A cell in range is seen if nothing else is higher than the eye, in the rectangle from there to
// the unit. So a unit always sees its own cell.
pub proof fn open_ground_is_seen(scene: Scene, dx: Int, dy: Int) {
  require 0 <= scene.cell.x + dx < scene.land.grid.width,
    0 <= scene.cell.y + dy < scene.land.grid.height
  require dx * dx + dy * dy <= scene.range * scene.range + scene.range
  require every y in min(dy, 0)..=max(dy, 0) {
    every x in min(dx, 0)..=max(dx, 0) { (x == dx and y == dy) or not scene.blocks(x, y) }
  }

  claim scene.is_seen(dx, dy)
}

// A unit that has any range sees each cell that touches its own, unless two blockers part them.
pub proof fn a_neighbor_is_seen(scene: Scene, cell: Cell) {
  require scene.range >= 1, scene.land.grid.has(scene.cell), scene.land.grid.has(cell)
  require (cell.x - scene.cell.x).abs() <= 1, (cell.y - scene.cell.y).abs() <= 1

  claim scene.shows(cell)
    or (cell.x != scene.cell.x
      and cell.y != scene.cell.y
      and scene.land.is_above(cell.x, scene.cell.y, scene.eye)
      and scene.land.is_above(scene.cell.x, cell.y, scene.eye))
}
