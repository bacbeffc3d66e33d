// A scout rides past a fort and up a hill, and each stop is drawn as its team knows it. While it's
// away, the fort's farm is replaced by a barracks, which the team only learns from the hilltop.

import fog { Cell, Fog, Tile, Unit }

const blue = 0
const red = 1

// The game gives `content` and `tag` whatever meaning it likes. Here they're letters to draw.
const wall = Tile { wall: 2, content: '#' }
const hill = Tile { ground: 2, content: '^' }

const land = """
  ........................................
  ..............###########...............
  ..............#.........#.......^^^.....
  ..............#....F....#.....^^^^^^^...
  ..............#.........#....^^^^^^^^...
  ....#.........####...####.....^^^^^^....
  ................................^^......
  ........................................
  .......##...............................
  ........................................
  """

fn load_land() -> Fog {
  lines = land.lines()
  var fog = Fog.new(lines[0].size, lines.size, 2)
  for y, line in lines {
    for x, letter in line.bytes {
      fog.set_tile(Cell { x, y }, match letter {
        '#' => wall
        '^' => hill
        else => Tile { content: letter }
      })
    }
  }

  fog
}

// Open ground is a dot while it's in sight, and a dash once it's only remembered.
fn letter_for(fog: Fog, team: Int, cell: Cell) -> Char {
  match fog.appearance(team, cell) {
    :unexplored => ' '
    :visible(tile) => Char(u8(tile.content))
    :remembered(tile) => if tile.content == '.' {
      '-'
    } else {
      Char(u8(tile.content)).lower_ascii()
    }
  }
}

fn draw(fog: Fog, team: Int, scout: Cell) {
  var letters = Map<Cell, Char>()
  for enemy in fog.remembered_enemies(team) {
    letters[enemy.cell] = Char(u8(enemy.tag)).lower_ascii()
  }

  for enemy in fog.enemies_in_view(team) { letters[enemy.cell] = Char(u8(enemy.tag)) }
  letters[scout] = '@'
  for y in 0..fog.height() {
    var line = ""
    for x in 0..fog.width() {
      cell = Cell { x, y }
      line.push_char(letters.get(cell) else letter_for(fog, team, cell))
    }

    Console.print("|{line}|")
  }
}

fn tick_and_show(edit fog: Fog, caption: Str, scout: Cell) {
  fog.tick()
  report = fog.report(blue)
  Console.print("\n{caption}")
  draw(fog, blue, scout)
  Console.print(
    "Newly seen: {report.newly_seen.count()}. Newly hidden: {report.newly_hidden.count()}."
  )
  for enemy in report.spotted {
    Console.print("Enemy spotted at ({enemy.cell.x}, {enemy.cell.y})!")
  }
}

fn main() {
  var fog = load_land()
  gate = Cell { x: 19, y: 7 }
  scout = fog.add_unit(Unit { team: blue, cell: gate, range: 12 })
  guard = fog.add_unit(Unit { team: red, cell: Cell { x: 20, y: 2 }, range: 4, tag: 'G' })
  Console.print("@ scout  G guard  F farm  B barracks  # wall  ^ hill")
  Console.print("Dashes and small letters are remembered, and blanks are unexplored.")
  tick_and_show(edit fog, "The scout looks in at the gate.", gate)

  road = Cell { x: 30, y: 8 }
  fog.move_unit(scout, road)
  fog.set_tile(Cell { x: 19, y: 3 }, Tile { content: 'B' })
  fog.move_unit(guard, Cell { x: 22, y: 4 })
  tick_and_show(edit fog, "It rides on, and misses what changes in the fort.", road)

  hilltop = Cell { x: 30, y: 4 }
  fog.move_unit(scout, hilltop)
  tick_and_show(edit fog, "From the hill, it sees over the wall.", hilltop)
}
