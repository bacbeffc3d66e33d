// The view that each unit has added to its team's counts. It's those same cells that are taken out
// again, so the counts are restored even if the terrain or the unit has changed since.

import ./cells { empty_square }
import ./shadows { Range }
import ./sight { Part, Sight, Viewpoint }
import ./team { Team }
import ./terrain { Terrain }
import ./units { Unit }

type View { team: Int = 0, parts: List<Part> = [] }

// There's a view for each slot of the Units.
pub type Views { sight: Sight = Sight.new(), by_slot: List<View> = [] }

pub fn Views.new() -> Views { Views {} }

pub fn Views.prepare(edit self, range: Range) { @sight.prepare(range) }

// Gives a slot the view of the unit that's now in it, or an empty one, and updates the counts.
pub simd fn Views.rebuild(
  edit self,
  slot: Int,
  occupant: Unit?,
  terrain: Terrain,
  edit teams: [Team],
) {
  @by_slot.grow_to(slot + 1, View {})
  edit view = @by_slot[slot]
  for part in view.parts {
    teams[view.team].recount(part.corner, part.cells, empty_square)
  }

  view.parts.clear()

  unit = occupant else return
  eye = terrain.tile(unit.cell).ground + unit.eye_height
  @sight.look(terrain, Viewpoint { cell: unit.cell, eye, range: unit.range }, edit view.parts)
  view.team = unit.team
  for part in view.parts {
    teams[view.team].recount(part.corner, empty_square, part.cells)
  }
}
