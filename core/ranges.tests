import ./shadows { max_range }

test squares_for {
  0   => 1
  31  => 1
  32  => 2
  63  => 2
  64  => 4
  255 => 8
}

test "a range is cut down just where smaller masks span the map" {
  (width, height, longest) = each(
    (1, 1, 15),
    (16, 4, 15),
    (16, 5, 31),
    (1, 32, 31),
    (1, 33, 63),
    (45, 46, 63),
    (46, 46, 127),
    (91, 91, 127),
    (92, 91, 255),
    (1 << 40, 1, 255),
  )

  grid = Grid.new(width, height)
  for range in 0..=max_range { expect useful_range(grid, range) == min(range, longest) }
}
