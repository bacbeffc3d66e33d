// How many of a team's units are watching each cell.
//
// The counts are bit-sliced: plane k holds binary digit k of every count. So one pass up the planes
// changes all 512 counts of a block, as a ripple-carry adder would change one.

import ./cells { Block, Grid, Plane, Spot, block_height, empty_block, is_clear, union }

// A plane is added when some count first needs it, so a count can't overflow.
pub type Counts { grid: Grid, planes: List<Plane> = [] }

pub fn Counts.new(grid: Grid) -> Counts { Counts { grid } }

pub fn Counts.at(self, spot: Spot) -> Int {
  var count = 0
  for plane in reverse @planes { count = 2 * count + Int(plane.has(spot)) }
  count
}

// Returns the cells of a block whose counts aren't 0.
pub inline fn Counts.watched(self, block: Int) -> Block {
  var watched = empty_block
  for plane in @planes { watched = union(watched, plane.blocks[block]) }
  watched
}

// Records that a unit which was watching the cells `before` is now watching the cells `after`. The
// counts that go up and those that go down share one pass.
pub inline fn Counts.replace(edit self, block: Int, before: Block, after: Block) {
  var carries = empty_block
  for row in 0..block_height { carries[row] = before[row] ^ after[row] }

  // Stopping at the last carry would cost more in mispredicted branches than it saves.
  for edit plane in @planes {
    var digits = plane.blocks[block]
    for row in 0..block_height {
      (digits[row], carries[row]) = add_digits(digits[row], carries[row], before[row])
    }

    plane.blocks[block] = digits
  }

  // allow(slow-guard): it's eight words, and a team only adds a plane a few times in a game.
  if not is_clear(carries) { @add_plane(block, carries, before) }
}

// Adds each carry to its digit, or subtracts it where `is_falling` has a bit. Returns the new
// digits, and the carries for the next plane.
inline fn add_digits(digits: u64, carries: u64, is_falling: u64) -> (u64, u64) {
  claim every k in 0..64 {
    sign = if digit(is_falling, k) == 1 { -1 } else { 1 }
    digit(result.0, k) + 2 * sign * digit(result.1, k)
      == digit(digits, k) + sign * digit(carries, k)
  }

  (digits ^ carries, carries & (digits ^ is_falling))
}

spec fn digit(word: u64, k: Int) -> Int {
  if has_bit(word, k) { 1 } else { 0 }
}

fn Counts.add_plane(edit self, block: Int, carries: Block, is_falling: Block) {
  // A count that falls below 0 would also carry out of the top plane.
  require every row in 0..block_height { carries[row] & is_falling[row] == 0 }

  var plane = Plane.new(@grid)
  plane.blocks[block] = carries
  @planes.push(plane)
}
