// The units, and which of them need their views rebuilt.

import bytes { Bytes }
import json { Json }
import ./bit_list { BitList }
import ./cells { Cell, Grid }
import ./ranges { useful_range }
import ./rule_of_sight { Scene }
import ./save/snapshot { Impossible, SavedSlot, check, unit_in }
import ./shadows { Range }
import ./terrain { Height, Land }

part proofs/units

// `team` counts from 0. `eye_height` is how far the unit's eye is above the ground, as for a tower
// or an aircraft. `tag` is the game's own number for the unit, or for its kind.
pub data Unit { team: Int, cell: Cell, range: Range, eye_height: Height = 0, tag: u64 = 0 }

pub spec fn scene_of(unit: Unit, land: Land) -> Scene {
  Scene {
    land,
    cell: unit.cell,
    eye: land.tile(unit.cell).ground + unit.eye_height,
    range: unit.range,
  }
}

// No id is given out twice, so a removed unit's id never finds the one that took its slot.
pub type UnitId { internal slot: Size, internal generation: Int }

pub UnitId is Equal

// A game can write an id into its own save.
pub UnitId is Bytes, Json { is_saved = true }

pub fn id_of(slot: Size, generation: Int) -> UnitId { UnitId { slot, generation } }

pub inline fn slot_of(id: UnitId) -> Size { id.slot }

// Whether no unit may have this id, since there'd be none to follow it.
pub fn is_spent(id: UnitId) -> Bool { id.generation == last_generation }

// A unit as its enemies see it.
pub data Sighting { id: UnitId, team: Int, cell: Cell, tag: u64 }

// A unit's number among those of its own team, which keeps its view.
pub type Seat = u32

// A Unit, without the padding. The generation counts the units that have been removed from the
// slot.
type Slot {
  generation: Int = 0,
  team: Int = 0,
  cell: Cell = Cell { x: 0, y: 0 },
  tag: u64 = 0,
  seat: Seat = 0,
  range: u8 = 0,
  eye_height: Height = 0,
  is_occupied: Bool = false,
}

// A slot that has got this far is left empty for good. Only a made-up save can bring one near it.
const last_generation = Int.max_value()

pub type Units {
  pub readonly grid: Grid,
  slots: List<Slot> = [],
  pub readonly vacant: List<Size> = [],

  // The slots as they were at the last tick, for a save.
  settled: List<Slot> = [],

  // The index of each unit's spot, in batches of 64 slots like the bits of a BitList. A vacant slot
  // has 0, which is in the margin, where nobody sees.
  pub readonly spots: List<[Size; 64]> = [],

  // The slots that have changed since the last tick.
  pub readonly stale: BitList = BitList {},

  // The sum of the areas of all the slots' views. A vacant slot has that of its last unit.
  area: Int = 0,
}
  claim @spots.size == (@slots.size + 63) / 64
  claim every slot in 0..64 * @spots.size {
    index = @spots[slot / 64][slot % 64]
    if slot < @slots.size and @slots[slot].is_occupied {
      @grid.has(@slots[slot].cell) and index == @grid.index_of(@slots[slot].cell)
    } else {
      index == 0
    }
  }
  claim every slot in @vacant { slot < @slots.size and not @slots[slot].is_occupied }
  claim every j in 0..@vacant.size {
    every i in 0..j { @vacant[i] != @vacant[j] }
  }

// All that's known of the unit in a slot.
pub spec data Entry { id: UnitId, unit: Unit, seat: Seat }

pub spec fn Entry.sighting(self) -> Sighting {
  Sighting { id: @id, team: @unit.team, cell: @unit.cell, tag: @unit.tag }
}

pub spec fn Units.entry(self, slot: Int) -> Entry? {
  opaque

  claim if result is some(entry) {
    0 <= slot < @slot_count() and entry.id.slot == slot and @grid.has(entry.unit.cell)
  }

  if not 0 <= slot < @slots.size or not @slots[slot].is_occupied { return none }
  Slot { generation, team, cell, tag, seat, range, eye_height, .. } = @slots[slot]
  Entry { id: UnitId { slot, generation }, unit: Unit { team, cell, range, eye_height, tag }, seat }
}

// How many of a team's units see a cell, by the rule of sight.
pub spec fn Units.watcher_count(self, team: Int, land: Land, cell: Cell) -> Int {
  range_list(0, @slot_count()).count(slot => @is_watcher(slot, team, land, cell))
}

pub spec fn Units.is_watcher(self, slot: Int, team: Int, land: Land, cell: Cell) -> Bool {
  @entry(slot) is some(entry) and entry.unit.team == team and scene_of(entry.unit, land).shows(cell)
}

// Whether an id is a unit's, or once was.
pub spec fn Units.has_given(self, id: UnitId) -> Bool {
  @has(id) or (id.slot < @slots.size and id.generation < @slots[id.slot].generation)
}

pub spec fn Units.has_same_entries(self, other: Units) -> Bool {
  every slot: Size { @entry(slot) == other.entry(slot) }
}

// Whether no other slot has changed, and this one is stale if it has.
pub spec fn Units.differs_at(self, earlier: Units, slot: Size) -> Bool {
  @grid == earlier.grid
    and (every other: Size { other == slot or @entry(other) == earlier.entry(other) })
    and (every other: Size { @stale.has(other) or not earlier.stale.has(other) })
    and (@stale.has(slot) or @entry(slot) == earlier.entry(slot))
    and @slot_count() >= earlier.slot_count()
    and every id: UnitId { @has_given(id) or not earlier.has_given(id) }
}

pub fn Units.new(grid: Grid) -> Units {
  claim result.grid == grid and every slot: Size { result.entry(slot) is none }

  Units { grid }
}

pub fn Units.slot_count(self) -> Size { @slots.size }

// Returns the slot that `add` will use.
pub fn Units.next_slot(self) -> Size { @vacant.last() else @slots.size }

pub spec fn Units.next_id(self) -> UnitId {
  UnitId { slot: @next_slot(), generation: @slots.get(@next_slot())?.generation else 0 }
}

pub fn Units.add(edit self, unit: Unit, seat: Seat) -> UnitId {
  claim result == (old self).next_id()
  claim @entry(result.slot) == Entry { id: result, unit, seat }
  claim (old self).entry(result.slot) is none and @differs_at(old self, result.slot)
  claim not (old self).has_given(result)

  slot = @vacant.pop() else @slots.size
  @make_room(slot)
  @put(slot, unit, seat)
  UnitId { slot, generation: @slots[slot].generation }
}

inline fn Units.make_room(edit self, slot: Size) {
  @slots.grow_to(slot + 1, Slot {})
  @settled.grow_to(slot + 1, Slot {})
  @stale.make_room(slot + 1)
  @spots.grow_to(slot / 64 + 1, [0; 64])
}

fn Units.put(edit self, slot: Size, unit: Unit, seat: Seat) {
  proved require not @vacant.has(slot)
  claim slot < @slots.size and @slots.size == old @slots.size and @differs_at(old self, slot)
  claim @entry(slot)
    == Entry { id: UnitId { slot, generation: (old @slots)[slot].generation }, unit, seat }

  Unit { team, cell, tag, range, eye_height } = unit
  generation = @slots[slot].generation
  @area += area_of(@grid, range) - area_of(@grid, @slots[slot].range)
  @slots[slot] = Slot {
    generation,
    team,
    cell,
    tag,
    seat,
    range: u8(range),
    eye_height,
    is_occupied: true,
  }

  @spots[slot / 64][slot % 64] = @grid.spot(cell).index()
  @stale.add(slot)
}

// Roughly the cells that a view covers. Even the smallest takes some work, but a new slot has none.
fn area_of(grid: Grid, range: Range) -> Int {
  reach = useful_range(grid, range)
  4 * reach * (reach + 16)
}

// Estimates how many cells the views of the stale units and of some others cover, as a measure of
// the next tick's work.
pub fn Units.stale_area(self, others: Size) -> Int {
  min(@stale.count() + others, @slots.size) * (@area / max(@slots.size, 1))
}

pub inline fn Units.has(self, id: UnitId) -> Bool {
  claim result == (@entry(id.slot) is some(entry) and entry.id == id)

  @slots.get(id.slot) is some(slot) and slot.generation == id.generation and slot.is_occupied
}

pub fn Units.get(self, id: UnitId) -> Unit? {
  claim result
    == if @entry(id.slot) is some(entry) and entry.id == id { some(entry.unit) } else { none }

  if @has(id) { @occupant(id.slot) } else { none }
}

pub fn Units.seat(self, id: UnitId) -> Seat {
  require @has(id)

  @seat_at(id.slot)
}

// These three take a slot that has a unit.
pub inline fn Units.occupant(self, slot: Size) -> Unit {
  claim if @entry(slot) is some(entry) { result == entry.unit }

  Slot { team, cell, tag, range, eye_height, .. } = @slots[slot]
  Unit { team, cell, range, eye_height, tag }
}

pub inline fn Units.seat_at(self, slot: Size) -> Seat {
  claim if @entry(slot) is some(entry) { result == entry.seat }

  @slots[slot].seat
}

pub inline fn Units.sighting(self, slot: Size) -> Sighting {
  claim if @entry(slot) is some(entry) { result == entry.sighting() }

  Slot { generation, team, cell, tag, .. } = @slots[slot]
  Sighting { id: UnitId { slot, generation }, team, cell, tag }
}

pub fn Units.set(edit self, id: UnitId, unit: Unit, seat: Seat) {
  require @has(id)
  claim @differs_at(old self, id.slot)
  claim if (old self).get(id) == unit {
    identical(self, old self)
  } else {
    @entry(id.slot) == Entry { id, unit, seat }
  }

  if @occupant(id.slot) != unit { @put(id.slot, unit, seat) }
}

pub inline fn Units.move(edit self, id: UnitId, cell: Cell) {
  require @has(id)
  claim @differs_at(old self, id.slot)
  claim (old self).entry(id.slot) is some(entry)
    and @entry(id.slot) == Entry { ..entry, unit: Unit { ..entry.unit, cell } }

  before = replace(edit @slots[id.slot].cell, cell)
  @spots[id.slot / 64][id.slot % 64] = @grid.spot(cell).index()
  @stale.add_if(id.slot, (before.x != cell.x) | (before.y != cell.y))
}

pub fn Units.remove(edit self, id: UnitId) {
  require @has(id)
  claim @entry(id.slot) is none and @differs_at(old self, id.slot)

  @slots[id.slot].is_occupied = false
  @slots[id.slot].generation += 1
  @spots[id.slot / 64][id.slot % 64] = 0
  if @slots[id.slot].generation < last_generation { @vacant.push(id.slot) }
  @stale.add(id.slot)
}

// Forgets which slots are stale, once the tick has allowed for them.
pub fn Units.settle(edit self) {
  claim every slot: Size {
    @entry(slot) == (old self).entry(slot) and not @stale.has(slot)
  }

  @stale.each(slot => { @settled[slot] = @slots[slot] })
  @stale.clear()
}

pub fn Units.saved_slots(self) -> List<SavedSlot> {
  claim every id: UnitId { unit_in(result, id) == @get(id) }

  @slots.map(slot => slot.saved())
}

pub fn Units.settled_slots(self) -> List<SavedSlot> { @settled.map(slot => slot.saved()) }

fn Slot.saved(self) -> SavedSlot {
  Slot { generation, team, cell, tag, range, eye_height, .. } = self
  unit = Unit { team, cell, range, eye_height, tag }
  SavedSlot { generation, unit: if @is_occupied { unit } else { none } }
}

// The rest is for loading a save. Returns the id of the unit in a slot, if there is one.
pub fn Units.id_at(self, slot: Size) -> UnitId? {
  claim result == @entry(slot)?.id

  found = try @slots.get(slot)
  if found.is_occupied { UnitId { slot, generation: found.generation } } else { none }
}

// Whether an id is a unit's, or once could have been.
pub fn Units.is_given(self, id: UnitId) -> Bool {
  found = @slots.get(id.slot) else return false
  @has(id) or 0 <= id.generation < found.generation
}

// Has `add` give out this id next, and no other empty slot until `reorder_vacant`. Fails if
// the id's slot has a unit, or has already got past it.
pub fn Units.reopen(edit self, id: UnitId) fails Impossible {
  claim if fails { identical(self, old self) }
  claim @has_same_entries(old self) and @differs_at(old self, id.slot)
  claim if succeeds { @next_id() == id }

  before = @slots.get(id.slot) else Slot {}
  check(not before.is_occupied and id.generation >= before.generation)
  @make_room(id.slot)
  @slots[id.slot].generation = id.generation
  @vacant = [id.slot]
  @stale.add(id.slot)
}

// Fails unless `order` has each empty slot that can be used again, once, and nothing else.
pub fn Units.reorder_vacant(edit self, order: [Size]) fails Impossible {
  claim if fails { identical(self, old self) }
  claim @has_same_entries(old self) and @differs_at(old self, 0)

  var empty = List<Size>()
  for number, slot in @slots {
    invariant every other: Size { empty.count_of(other) <= Int(other < number) }

    if not slot.is_occupied and slot.generation < last_generation { empty.push(number) }
  }

  check(order.sorted() == empty)
  @vacant = copy order
}
