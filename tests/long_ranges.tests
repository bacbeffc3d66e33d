// Ranges that reach across the whole map, or past it. It only uses what the package's users can.

import fog { Cell, Fog, Range, Unit, UnitId }

fn watched_from_corner(width: Int, height: Int, range: Range) -> (Fog, UnitId) {
  var fog = Fog.new(width, height, 1)
  id = fog.add_unit(Unit { team: 0, cell: Cell { x: 0, y: 0 }, range })
  fog.tick()
  (fog, id)
}

test "a unit sees all of a small map, and keeps the range that it was given" {
  set_time_limit(120s)
  (fog, id) = watched_from_corner(64, 64, 255)
  expect fog.report(0).newly_seen.count() == 4096
  expect fog.unit(id)?.range == 255 and Fog.load(fog.save()).unit(id)?.range == 255
}

test "it takes a range of 89 to see the far corner of that map" {
  set_time_limit(120s)
  range = each(Range(88), 89)
  expect watched_from_corner(64, 64, range).0.is_visible(0, Cell { x: 63, y: 63 }) == (range == 89)
}

test "on a map that's narrow but long, sight goes as far as the range" {
  set_time_limit(120s)
  fog = watched_from_corner(300, 1, 255).0
  expect fog.is_visible(0, Cell { x: 255, y: 0 }) and not fog.is_visible(0, Cell { x: 256, y: 0 })
}
