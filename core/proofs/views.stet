part of views

// Whether what's kept for a seat has just the cells that a scene shows, once each.
spec fn is_kept(grid: Grid, scene: Scene?, view: View, squares: [u32], seat: Int) -> Bool {
  match view {
    :blind => scene is none
    :near(last) => grid.has(last.cell)
      and scene is some(near)
      and near.land.grid == grid
      and near.cell == last.cell
      and every cell: Cell {
        distance = max((cell.x - last.cell.x).abs(), (cell.y - last.cell.y).abs())
        square_has(squares, seat, last.cell, cell) == near.shows(cell)
          and (distance <= last.range or not near.shows(cell))
      }
    :far(parts) => are_on(grid, parts)
      and every cell: Cell { times_covered(parts, cell) == Int(shows(scene, cell)) }
  }
}

spec fn square_has(squares: [u32], seat: Int, middle: Cell, cell: Cell) -> Bool {
  (column, row) = (cell.x - middle.x + 16, cell.y - middle.y + 16)
  0 <= column < 32 and 0 <= row < 32 and is_set(squares, cell.x & 31, 32 * seat + 32 + row)
}

pub proof fn one_scene_changes(scenes: [Scene?], seat: Int, scene: Scene?) {
  require 0 <= seat < scenes.size

  claim every cell: Cell {
    times_shown(scenes.with_item_at(seat, scene), cell)
      == times_shown(scenes, cell) - Int(shows(scenes[seat], cell)) + Int(shows(scene, cell))
  }
}
