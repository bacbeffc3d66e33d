// How long each list in a save has to be. That's checked before the Fog is made, so that a few
// bytes can't ask for a huge one.

import ../cells { Grid, block_height }
import ./snapshot { SavedTeam, Snapshot, World }

pub fn has_right_sizes(saved: Snapshot) -> Bool {
  (cells, slots) = (saved.contents.size, saved.now.slots.size)
  saved.width.checked_mul(saved.height) == cells
    and world_has_sizes(saved.at_last_tick, cells, slots)
    and world_has_sizes(saved.now, cells, slots)
    and saved.padding.size == padding_size(saved.at_last_tick, saved.width, saved.height)
    and not saved.teams.is_empty()
    and saved.awaits_map.size == saved.teams.size
    and saved.teams.all(team => team_has_sizes(team, Grid.new(saved.width, saved.height), slots))
}

// A byte for every 64 cells of the square that each unit's range spans.
pub fn padding_size(world: World, width: Int, height: Int) -> Int {
  world.slots.sum(slot => {
    side = 2 * (slot.unit?.range else 0) + 1
    min(side, width) * min(side, height) / 64
  })
}

fn world_has_sizes(world: World, cells: Size, slots: Size) -> Bool {
  world.grounds.size == cells and world.walls.size == cells and world.slots.size == slots
}

fn team_has_sizes(team: SavedTeam, grid: Grid, slots: Size) -> Bool {
  words = grid.block_count() * block_height
  team.explored.words.size == words
    and team.newly_seen.words.size == words
    and team.newly_hidden.words.size == words
    and team.places_in_view.size == slots
}
