import random
import ../tests/plain_sight
import ./cells { Grid, unwrapped }
import ./near_sight { corner_around, look_near }
import ./ranges { max_near_range }
import ./terrain { Height, Tile }

// A short range can be looked at in either way, and they have to agree.
fn Sight.cells_seen(self, terrain: Terrain, viewpoint: Viewpoint) -> List<Cell> {
  var view = List<Part>()
  @look(terrain, viewpoint, edit view)
  seen = cells_in(view)
  Viewpoint { cell, eye, range } = viewpoint
  if range <= max_near_range {
    near = Part { corner: corner_around(cell), cells: look_near(terrain, cell, eye, range) }
    expect Set.of(cells_in([near])) == Set.of(seen)
  }

  seen
}

fn cells_in(view: [Part]) -> List<Cell> {
  var seen = List<Cell>()
  for Part { corner, cells } in view {
    for y, word in unwrapped(cells, corner.x) {
      for x in 0..square_side {
        if (word >> x) & 1 == 1 { seen.push(Cell { x: corner.x + x, y: corner.y + y }) }
      }
    }
  }

  seen
}

fn view_from(terrain: Terrain, viewpoint: Viewpoint) -> List<Cell> {
  var sight = Sight {}
  sight.prepare(viewpoint.range)
  sight.cells_seen(terrain, viewpoint)
}

// In a drawing, @ is the unit, # is a wall and a digit is the height of the ground. Returns the
// drawing with a ? for each cell that the unit can't see.
fn as_seen(drawing: Str, eye: u8 = 0, range: Range = 15) -> Text {
  lines = drawing.lines()
  is_rectangle = lines.size > 0 and lines.all(line => line.size > 0 and line.size == lines[0].size)
  if not is_rectangle { return "not a rectangle" }
  var terrain = Terrain.new(Grid.new(lines[0].size, lines.size))
  var cell = Cell { x: 0, y: 0 }
  for y, line in lines {
    for x, symbol in line.bytes {
      if symbol == '@' { cell = Cell { x, y } }
      if symbol == '#' { terrain.set(Cell { x, y }, Tile { wall: 5 }) }
      if symbol.is_digit() { terrain.set(Cell { x, y }, Tile { ground: symbol - '0' }) }
    }
  }

  view = view_from(terrain, Viewpoint { cell, eye, range })
  List
    .filled_by(lines.size, y => {
      var line = ""
      for x, symbol in lines[y].bytes {
        line.push_char(if view.has(Cell { x, y }) { Char(symbol) } else { '?' })
      }

      line
    })
    .join("\n")
}

test "a blocker is seen, and what's behind it isn't" { expect as_seen("..#.@.2..") == "??#.@.2??" }

test "a unit sees over whatever is no higher than its eye" {
  expect as_seen("@.1.2.#..", eye: 1) == "@.1.2????"
  expect as_seen("@.1.2.#..", eye: 2) == "@.1.2.#??"
  expect as_seen("@.1.2.#..", eye: 5) == "@.1.2.#.."
}

test "sight stops at the range" {
  expect as_seen("....@....", range: 2) == "??..@..??"
  expect as_seen("....@....", range: 0) == "????@????"
}

test "sight doesn't slip between walls that meet at a corner" {
  expect as_seen("@.#.\n.#..\n#...") == "@.#?\n.#??\n#???"
}

test "a wall beside the unit doesn't hide the cells at its ends, but does what's beyond them" {
  range = each(Range(15), 16, 32)
  expect as_seen("...\n@#.\n...", range: range) == "..?\n@#?\n..?"
  expect as_seen("@#..\n..#.\n...#", range: range) == "@#??\n..#?\n..??"
}

test "the walls of a corridor are seen all along it" {
  expect as_seen(".........\n#########\n..@......\n#########")
    == "?????????\n#########\n..@......\n#########"
}

test "a room is seen whole but for its corners, and its door lets out a beam" {
  room = """
    .............
    .######......
    .#....#......
    .#.@.........
    .#....#......
    .######......
    .............
    """
  expect as_seen(room) == """
    ?????????????
    ??####???????
    ?#....#????..
    ?#.@.........
    ?#....#????..
    ??####???????
    ?????????????
    """
}

// The ranges whose quadrants are a single square, which are the near ones and as many again.
type SquareRange = Int where 0 <= it <= 31

// This is the harm that the rule of sight is there to prevent, and it doesn't use that rule.
test "nothing outside a ring of walls is seen from within" (seed: u32, radius: SquareRange) {
  var rng = random.new(seed)
  var terrain = random_terrain(edit rng, Grid.new(90, 80))
  ring = each(Ring.all)
  for y in 0..80 {
    for x in 0..90 {
      if ring.steps_from_middle(Cell { x, y }) == radius + 1 {
        terrain.set(Cell { x, y }, Tile { wall: 9 })
      }
    }
  }

  cell = Cell { x: 50 + rng.between(-radius, radius) / 2, y: 40 + rng.between(-radius, radius) / 2 }
  view = view_from(terrain, Viewpoint { cell, eye: 2, range: 31 })
  expect view.has(cell) and view.all(seen => ring.steps_from_middle(seen) <= radius + 1)
}

// A diamond's walls only meet at their corners.
type Ring = square | diamond

fn Ring.steps_from_middle(self, cell: Cell) -> Int {
  (across, down) = ((cell.x - 50).abs(), (cell.y - 40).abs())
  if self is :square { max(across, down) } else { across + down }
}

// Returns a map with blocks of raised ground and walls, from single cells to solid masses.
fn random_terrain(edit rng: random.Rng, grid: Grid) -> Terrain {
  var terrain = Terrain.new(grid)
  largest = rng.between(1, 6)
  for _ in 0..rng.below(2 + grid.width * grid.height / (1 << rng.between(3, 9))) {
    tile = Tile { ground: Height(rng.below(3)), wall: Height(rng.below(2) * 127) }
    (left, top) = (rng.below(grid.width), rng.below(grid.height))
    for y in top..min(top + rng.between(1, largest), grid.height) {
      for x in left..min(left + rng.between(1, largest), grid.width) {
        terrain.set(Cell { x, y }, tile)
      }
    }
  }

  terrain
}

fn expect_plain_view(sight: Sight, terrain: Terrain, viewpoint: Viewpoint) {
  Grid { width, height, .. } = terrain.grid
  tops =
    List.filled_by(height, y => List.filled_by(width, x => Int(terrain.tile(Cell { x, y }).top())))
  var expected = Set<Cell>()
  for y in 0..height {
    for x in 0..width {
      if plain_sight.can_see(tops, viewpoint.cell, viewpoint.eye, viewpoint.range, Cell { x, y }) {
        expected.add(Cell { x, y })
      }
    }
  }

  view = sight.cells_seen(terrain, viewpoint)
  expect view.size == expected.size and Set.of(view) == expected
}

fn expect_plain_views(seed: u32, grid: Grid, ranges: [Range]) {
  var rng = random.new(seed), sight = Sight {}
  terrain = random_terrain(edit rng, grid)
  for range in ranges {
    cell = Cell { x: rng.below(grid.width), y: rng.below(grid.height) }
    eye = terrain.tile(cell).ground + u8(rng.below(2))
    sight.prepare(range)
    expect_plain_view(sight, terrain, Viewpoint { cell, eye, range })
  }
}

type Width = Int where 1 <= it <= 140
type Depth = Int where 1 <= it <= 70

test "a view is what walking each line gives" (
  seed: u32,
  width: Width,
  height: Depth,
  range: SquareRange,
) {
  expect_plain_views(seed, Grid.new(width, height), [range, range, range / 2, 15, 16, 31])
}

test "a view that's several words wide is what walking each line gives" {
  set_time_limit(120s)
  (grid, ranges) = each(
    (Grid.new(150, 130), [Range(32), 47, 63, 63]),
    (Grid.new(260, 140), [Range(64), 100, 127, 127]),
    (Grid.new(520, 270), [Range(128), 200, 255, 255]),
  )

  expect_plain_views(each(u32(1), 2, 3), grid, ranges)
}

test "rows that are full of blockers are cast whole" {
  // The 64 columns to the unit's left have 63 blockers in one row, and then 64 in another. There's
  // open ground in front of each row, so none of them is buried.
  var terrain = Terrain.new(Grid.new(130, 12)), sight = Sight {}
  for x in 0..130 {
    if x != 63 { terrain.set(Cell { x, y: 4 }, Tile { wall: 1 }) }
    terrain.set(Cell { x, y: 6 }, Tile { wall: 1 })
  }

  sight.prepare(100)
  expect_plain_view(sight, terrain, Viewpoint { cell: Cell { x: 64, y: 0 }, eye: 0, range: 100 })
}
