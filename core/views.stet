// The view that each unit has added to its team's counts. It's those same cells that are taken out
// again, so the counts are restored even if the terrain or the unit has changed since.

import ./cells { CellSet }
import ./shadows { Range }
import ./sight { Sight, Viewpoint }
import ./team { Team }
import ./terrain { Terrain }
import ./units { Unit }

type View { team: Int = 0, cells: CellSet = CellSet {} }

// There's a view for each slot of the Units, and a spare whose memory the next one is built in.
pub type Views { sight: Sight = Sight.new(), by_slot: List<View> = [], spare: View = View {} }

pub fn Views.new() -> Views { Views {} }

pub fn Views.prepare(edit self, range: Range) { @sight.prepare(range) }

// Gives a slot the view of the unit that's now in it, or an empty one, and updates the counts.
pub fn Views.rebuild(edit self, slot: Int, occupant: Unit?, terrain: Terrain, edit teams: [Team]) {
  if occupant is some(unit) {
    eye = terrain.ground(unit.cell) + unit.eye_height
    @sight.look(terrain, Viewpoint { cell: unit.cell, eye, range: unit.range }, edit @spare.cells)
    @spare.team = unit.team
  } else {
    @spare.cells.patches.clear()
  }

  @by_slot.grow_to(slot + 1, View {})
  edit view = @by_slot[slot]
  if view.team == @spare.team {
    teams[view.team].replace_view(view.cells, @spare.cells)
  } else {
    teams[view.team].replace_view(view.cells, CellSet {})
    teams[@spare.team].replace_view(CellSet {}, @spare.cells)
  }

  swap(edit view, edit @spare)
}
