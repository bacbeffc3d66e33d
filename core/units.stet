// The units, and which of them need their views rebuilt.

import ./cells { Cell }
import ./shadows { Range }
import ./terrain { Height }

// `team` counts from 0. `eye_height` is how far the unit's eye is above the ground, as for a tower
// or an aircraft. `tag` is the game's own number for the unit, or for its kind.
pub data Unit { team: Int, cell: Cell, range: Range, eye_height: Height = 0, tag: u64 = 0 }

// No id is given out twice, so a removed unit's id never finds the one that took its slot.
pub type UnitId { internal slot: Int, generation: Int }

pub UnitId is Equal

// A unit as its enemies see it.
pub data Sighting { id: UnitId, team: Int, cell: Cell, tag: u64 }

// The generation counts the units that have been removed from the slot.
type Slot { unit: Unit? = none, generation: Int = 0, is_stale: Bool = false }

pub type Units { slots: List<Slot> = [], vacant: List<Int> = [], stale: List<Int> = [] }

pub fn Units.new() -> Units { Units {} }

pub fn Units.slot_count(self) -> Size { @slots.size }

pub fn Units.add(edit self, unit: Unit) -> UnitId {
  slot = @vacant.pop() else @slots.size
  @slots.grow_to(slot + 1, Slot {})
  @slots[slot].unit = unit
  @mark_stale(slot)
  UnitId { slot, generation: @slots[slot].generation }
}

pub fn Units.get(self, id: UnitId) -> Unit? {
  slot = try @slots.get(id.slot)
  if slot.generation == id.generation { slot.unit } else { none }
}

pub fn Units.set(edit self, id: UnitId, unit: Unit) {
  require @get(id) is not none

  if replace(edit @slots[id.slot].unit, unit) != unit { @mark_stale(id.slot) }
}

pub fn Units.remove(edit self, id: UnitId) {
  require @get(id) is not none

  @slots[id.slot].unit = none
  @slots[id.slot].generation += 1
  @vacant.push(id.slot)
  @mark_stale(id.slot)
}

// Visits the units in the order of their slots.
pub inline fn Units.each(self, visit: fn(Sighting)) {
  for slot, Slot { unit, generation, .. } in @slots {
    Unit { team, cell, tag, .. } = unit else continue
    visit(Sighting { id: UnitId { slot, generation }, team, cell, tag })
  }
}

pub fn Units.mark_stale_where(edit self, is_affected: fn(Unit) -> Bool) {
  for slot in 0..@slots.size {
    if @slots[slot].is_stale { continue }
    if @slots[slot].unit is some(unit) and is_affected(unit) { @mark_stale(slot) }
  }
}

fn Units.mark_stale(edit self, slot: Int) {
  if not replace(edit @slots[slot].is_stale, true) { @stale.push(slot) }
}

// Visits each slot whose view is out of date, with the unit that's in it now, if there's one.
pub inline fn Units.refresh(edit self, rebuild: fn(Int, Unit?)) {
  for slot in @stale {
    @slots[slot].is_stale = false
    rebuild(slot, @slots[slot].unit)
  }

  @stale.clear()
}
