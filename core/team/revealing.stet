// The steps of a tick that reveal and hide cells: by a map that was given, and by the counts.

part of team

// Explores the rest of the map. A cell that the team remembers keeps the tile that it has there.
fn Team.read_given_map(edit self) {
  proved require @awaits_map
  claim @has_read_given_map(old self)

  for block in 0..@grid.block_count() {
    invariant @memory.has_explored_until(old @memory, block)

    @memory.explore(block, @grid.cells_in(block))
  }

  @awaits_map = false
}

// Brings what's visible into line with the counts, once all of a tick's views are in them. So a
// cell that one unit hands over to another is never reported.
simd fn Team.update_visible_cells(edit self) {
  proved require @has_touched_all_changes() and @remembers_only_hidden()
  claim @has_updated_until(old self, past_the_end)
  claim have_same_counts(@views, old @views)

  @report.newly_seen.clear()
  @report.newly_hidden.clear()
  for line in 0..@views.counts.line_count() {
    invariant @has_updated_until(old self, blocks_per_line * line)
      and @has_touches_from(old self, blocks_per_line * line)

    if not @views.counts.is_line_touched(line) { continue }
    for batch in batches_per_line * line..batches_per_line * (line + 1) {
      invariant @has_updated_until(old self, 64 * batch) and @has_touches_from(old self, 64 * batch)

      each_bit(@views.take_touched(batch), bit => {
        invariant @has_updated_until(old self, 64 * batch + bit)

        spec before = self
        @update_block(64 * batch + bit)
        proof one_more_block(old self, before, self, 64 * batch + bit)
      })
    }
  }
}

inline fn Team.update_block(edit self, block: Size) {
  claim @has_updated_block(old self, block)

  now = @views.counts.watched(block)
  before = @memory.see(block, now)
  (seen, hidden) = (without(now, before), without(before, now))

  prove every cell: Cell {
    index = @grid.index_of(cell)
    is_here = @grid.has(cell) and index / cells_per_block == block
    (is_here and has_index(seen, index)) == (@is_visible(cell) and not (old self).is_visible(cell))
      and (is_here and has_index(hidden, index))
        == ((old self).is_visible(cell) and not @is_visible(cell))
  }

  if is_clear(union(seen, hidden)) { return }
  corner = @grid.corner_of(block)
  proof cells.block_has_own_cells(@grid, block, corner, seen)
  proof cells.block_has_own_cells(@grid, block, corner, hidden)
  @report.newly_seen.add(corner, seen)
  @report.newly_hidden.add(corner, hidden)
}
