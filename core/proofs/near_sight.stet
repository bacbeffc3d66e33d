part of near_sight

// Whether the blocker at one bit of a half hides the cell at another.
spec fn hides(column: Int, row: Int, x: Int, y: Int) -> Bool {
  opaque

  touches(column - middle, row, x - middle, y)
}

// Whether any of a half's blockers hides a cell.
spec fn is_hidden_by(blockers: Block, x: Int, y: Int) -> Bool {
  any row in 0..16 {
    any column in 0..32 { is_set(blockers, column, row) and hides(column, row, x, y) }
  }
}

// The same, of the blockers in a run of four cells.
spec fn is_hidden_by_run(run: Int, pattern: Int, x: Int, y: Int) -> Bool {
  (column, row) = (run % 8 * 4, run / 8)
  (pattern % 2 == 1 and hides(column, row, x, y))
    or (pattern / 2 % 2 == 1 and hides(column + 1, row, x, y))
    or (pattern / 4 % 2 == 1 and hides(column + 2, row, x, y))
    or (pattern / 8 % 2 == 1 and hides(column + 3, row, x, y))
}

// A half's first column is out of every range, so its bits don't matter.
spec fn is_shadow_of_run(shadow: Block, run: Int, pattern: Int) -> Bool {
  every y in 0..16 {
    every x in 1..32 { is_set(shadow, x, y) == is_hidden_by_run(run, pattern, x, y) }
  }
}

proof fn one_more_blocker(run: Int, pattern: Int, k: Int) {
  require 0 <= k < 4, 0 <= pattern < 1 << k

  claim every y in 0..16 {
    every x in 1..32 {
      is_hidden_by_run(run, (1 << k) + pattern, x, y)
        == (is_hidden_by_run(run, pattern, x, y) or hides(run % 8 * 4 + k, run / 8, x, y))
    }
  }
}

spec fn is_disc(square: Square, range: Int) -> Bool {
  every y in 0..32 {
    every x in 0..32 {
      is_set(square, x, y) == is_in_range((x - middle).abs(), (y - middle).abs(), range)
    }
  }
}

proof fn disc_is_exact(range: NearRange) { claim is_disc(discs[range], range) }

// Whether a half has each cell that could hide one that's in range.
spec fn is_interior(half: Block, range: Int) -> Bool {
  every y in 0..16 {
    every x in 0..32 {
      if is_in_range((x - middle).abs() + 1, y, range)
          or is_in_range((x - middle).abs(), y + 1, range) {
        is_set(half, x, y)
      }
    }
  }
}

proof fn interior_is_whole(range: NearRange) { claim is_interior(interiors[range], range) }

// Whether the shade is only what the blockers hide, and has all that the finished bytes hide.
spec fn Shading.is_casting(self, blockers: Block) -> Bool {
  (every row in 0..16 {
    every column in 0..32 {
      has_bit(@bytes[4 * row + column / 8], column % 8) == is_set(blockers, column, row)
    }
  })
    and every y in 0..16 {
      every x in 1..32 {
        if is_set(@shade, x, y) {
          is_hidden_by(blockers, x, y)
        } else {
          @awaits_all_that_hide(blockers, x, y)
        }
      }
    }
}

spec fn Shading.awaits_all_that_hide(self, blockers: Block, x: Int, y: Int) -> Bool {
  every row in 0..16 {
    every column in 0..32 {
      if is_set(blockers, column, row) and hides(column, row, x, y) {
        has_bit(@pending, 4 * row + column / 8)
      }
    }
  }
}

proof fn byte_hides(byte: u8, at: Int, x: Int, y: Int) {
  require 0 <= at < 64

  claim (is_hidden_by_run(2 * at, byte & 15, x, y) or is_hidden_by_run(2 * at + 1, byte >> 4, x, y))
    == any column in at % 4 * 8..at % 4 * 8 + 8 {
      has_bit(byte, column % 8) and hides(column, at / 4, x, y)
    }
}

// Whether a half has a scene's cells that are in reach, and another has the blockers among them.
spec fn is_half_of(scene: Scene, is_up: Bool, in_range: Block, blockers: Block) -> Bool {
  scene.range <= max_near_range and scene.land.grid.has(scene.cell) and every y in 0..16 {
    every x in 0..32 {
      (dx, dy) = (x - middle, turned(y, is_up))
      is_set(in_range, x, y) == scene.reaches(dx, dy)
        and is_set(blockers, x, y) == (scene.reaches(dx, dy) and scene.blocks(dx, dy))
    }
  }
}

spec fn are_casters(casters: Block, blockers: Block, range: NearRange) -> Bool {
  every y in 0..16 {
    every x in 0..32 {
      is_buried = (x == middle or is_set(blockers, middle + inward(x - middle), y))
        and is_set(blockers, x, y - 1)
      is_set(casters, x, y)
        == (is_set(blockers, x, y) and is_set(interiors[range], x, y) and not is_buried)
    }
  }
}

// The casters hide just what all the blockers would.
proof fn casters_are_enough(
  scene: Scene,
  is_up: Bool,
  in_range: Block,
  blockers: Block,
  casting: Block,
  x: Int,
  y: Int,
) {
  require is_half_of(scene, is_up, in_range, blockers), are_casters(casting, blockers, scene.range)
  require is_set(in_range, x, y)

  claim x >= 1 and is_hidden_by(casting, x, y) == scene.is_shaded(x - middle, turned(y, is_up))

  (dx, dy) = (x - middle, turned(y, is_up))
  rule_of_sight.reaches_all_the_way(scene, dx, dy)
  if scene.is_shaded(dx, dy) {
    rule_of_sight.shade_has_a_caster(scene, dx, dy)
    prove every down in -scene.range..=scene.range {
      every across in -scene.range..=scene.range {
        if scene.blocks(across, down)
            and not scene.is_buried(across, down)
            and touches(across, down, dx, dy) {
          is_hidden_by(casting, x, y)
        }
      }
    } by {
      prove scene.reaches(across, down)
      prove is_set(blockers, across + middle, down.abs())
      prove if down != 0 {
        is_set(blockers, across + middle, down.abs() - 1) == scene.blocks(across, inward(down))
      }

      prove if across != 0 {
        is_set(blockers, middle + inward(across), down.abs()) == scene.blocks(inward(across), down)
      }

      shadows.nearer_is_in_range(dx.abs(), y, scene.range)
      interior_is_whole(scene.range)
      prove is_set(interiors[scene.range], across + middle, down.abs())
      prove is_set(casting, across + middle, down.abs())
      prove hides(across + middle, down.abs(), x, y)
    }
  } else {
    prove every row in 0..16 {
      every column in 0..32 {
        if is_set(casting, column, row) { not hides(column, row, x, y) }
      }
    } by {
      prove scene.blocks(column - middle, turned(row, is_up))
    }
  }
}

spec fn is_shade_of(scene: Scene, is_up: Bool, in_range: Block, shade: Block) -> Bool {
  every y in 0..16 {
    every x in 0..32 {
      if is_set(in_range, x, y) {
        is_set(shade, x, y) == scene.is_shaded(x - middle, turned(y, is_up))
      }
    }
  }
}

proof fn shade_is_exact(
  scene: Scene,
  is_up: Bool,
  in_range: Block,
  blockers: Block,
  casting: Block,
  shade: Block,
) {
  require is_half_of(scene, is_up, in_range, blockers),
    are_casters(casting, blockers, scene.range),
    is_shadow_of(shade, casting)

  claim is_shade_of(scene, is_up, in_range, shade)

  prove every y in 0..16 {
    every x in 0..32 {
      if is_set(in_range, x, y) {
        is_set(shade, x, y) == scene.is_shaded(x - middle, turned(y, is_up))
      }
    }
  } by {
    casters_are_enough(scene, is_up, in_range, blockers, casting, x, y)
  }
}

spec fn is_shadow_of(shade: Block, blockers: Block) -> Bool {
  every y in 0..16 {
    every x in 1..32 { is_set(shade, x, y) == is_hidden_by(blockers, x, y) }
  }
}

spec fn is_lit_in(in_range: Block, blockers: Block, shade: Block, x: Int, y: Int) -> Bool {
  is_diagonal = (x - middle).abs() == 1 and y == 1
  is_set(in_range, x, y)
    and (not is_set(shade, x, y)
      or (is_diagonal and not (is_set(blockers, x, 0) and is_set(blockers, middle, 1))))
}

spec fn is_open_in(in_range: Block, blockers: Block, shade: Block, x: Int, y: Int) -> Bool {
  is_lit_in(in_range, blockers, shade, x, y) and not is_set(blockers, x, y)
}

spec fn is_lit_or_faced(half: Block, in_range: Block, blockers: Block, shade: Block) -> Bool {
  every y in 0..16 {
    every x in 0..32 {
      has_open_front = (x != middle
          and is_open_in(in_range, blockers, shade, middle + inward(x - middle), y))
        or is_open_in(in_range, blockers, shade, x, y - 1)
      is_set(half, x, y)
        == (is_lit_in(in_range, blockers, shade, x, y)
          or (is_set(blockers, x, y) and has_open_front))
    }
  }
}

spec fn is_view_of(scene: Scene, is_up: Bool, half: Block) -> Bool {
  every y in 0..16 {
    every x in 0..32 {
      is_set(half, x, y) == scene.is_seen(x - middle, turned(y, is_up))
    }
  }
}

proof fn half_is_exact(
  scene: Scene,
  is_up: Bool,
  in_range: Block,
  blockers: Block,
  casting: Block,
  shade: Block,
  half: Block,
) {
  require is_half_of(scene, is_up, in_range, blockers),
    are_casters(casting, blockers, scene.range),
    is_shadow_of(shade, casting)
  require is_lit_or_faced(half, in_range, blockers, shade)

  claim is_view_of(scene, is_up, half)

  shade_is_exact(scene, is_up, in_range, blockers, casting, shade)
  prove every y in 0..16 {
    every x in 0..32 {
      (dx, dy) = (x - middle, turned(y, is_up))
      is_lit_in(in_range, blockers, shade, x, y) == (scene.reaches(dx, dy) and scene.is_lit(dx, dy))
    }
  }
}
