// Which masks a range needs. A near range uses those that are built into near_sight.stet, and a far
// one those that sight.stet computes for a size of quadrant.

import ./cells { Grid, square_side }
import ./shadows { Range, is_in_range }

// The longest range whose view fits in one square, with the unit in the middle.
pub const max_near_range = 15

pub type NearRange = Int where 0 <= it <= max_near_range

// How a unit's view is built, and with what range.
pub type Reach = near(NearRange) | far(Range)

// `Fog.admit` prepares the masks for a far reach, and `Views.rebuild` later looks with them. Both
// have to ask this, since `Sight.look` panics if a range's masks weren't prepared.
pub inline fn reach_of(grid: Grid, range: Range) -> Reach {
  useful = useful_range(grid, range)
  if useful <= max_near_range { :near(useful) } else { :far(useful) }
}

// A quadrant has a power of two of squares along each side, so that similar ranges share their
// masks.
pub fn squares_for(range: Range) -> Int {
  claim result is 1 | 2 | 4 | 8 and range < result * square_side

  1 << (range / square_side).bit_width()
}

// Cuts a range down, if one with smaller masks already spans the map and so sees the same cells.
// It's cut no further than the longest range that those masks serve, since a view takes just as
// long to build with any shorter one, and the estimate of a tick's work goes by the range.
pub inline fn useful_range(grid: Grid, range: Range) -> Range {
  claim result <= range
  claim result == range or is_in_range(grid.width - 1, grid.height - 1, result)

  for longest in longest_ranges {
    if range <= longest { break }
    if spans(grid, longest) { return longest }
  }

  range
}

// The longest range that each size of masks serves, but for the largest.
const longest_ranges: [Range; 4] = find_longest_ranges()

fn find_longest_ranges() -> [Range; 4] {
  var longest = [Range(max_near_range); 4]
  for size in 1..longest.size {
    longest[size] = squares_for(longest[size - 1] + 1) * square_side - 1
  }

  longest
}

// Whether a range reaches from one corner of the map to the opposite one.
fn spans(grid: Grid, range: Range) -> Bool {
  claim result == is_in_range(grid.width - 1, grid.height - 1, range)

  (across, down) = (grid.width - 1, grid.height - 1)
  max(across, down) <= range and across * across + down * down <= range * range + range
}
