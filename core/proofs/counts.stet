part of counts

// Whether each strip's carries are only in that strip's columns.
spec fn is_split(frame: Frame, left: Square, right: Square) -> Bool {
  every y in 0..32 {
    every x in 0..32 {
      if has_bit(frame.left_columns, x) { not is_set(right, x, y) } else { not is_set(left, x, y) }
    }
  }
}

spec fn carry_at(frame: Frame, left: Square, right: Square, index: Size) -> Bool {
  frame.has(left, index) or frame.has(right, index)
}

// What a carry into a plane adds to a count.
spec fn carry_worth(is_carried: Bool, is_falling: Bool, place: Int) -> Int {
  if not is_carried { 0 } else if is_falling { -weight(place) } else { weight(place) }
}

proof fn one_plane_changes(before: [Plane], after: [Plane], place: Int, size: Int) {
  require 0 <= place, 0 <= size <= before.size, size <= after.size
  require every other in 0..size { other == place or after[other] == before[other] }
  decreases size

  claim every index: Size {
    low_digits(after, size, index)
      == low_digits(before, size, index)
        + if place < size {
          carry_worth(
            before[place].has_index(index) != after[place].has_index(index),
            before[place].has_index(index),
            place,
          )
        } else {
          0
        }
  }

  if size > 0 { one_plane_changes(before, after, place, size - 1) }
}
