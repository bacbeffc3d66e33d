// Units and teams whose views are kept side by side. It only uses what the package's users can.

import fog { Cell, Fog, Range, Sighting, Unit }
import ./helpers { at }

test "each of many teams follows each of many enemies" {
  var fog = Fog.new(200, 1, 19)
  ids = List.filled_by(200, x => fog.add_unit(Unit {
    team: x % 19,
    cell: at(x),
    range: 2,
    tag: u64(x),
  }))

  var places = List.filled_by(200, x => x)
  for step in 1..6 {
    fog.tick()
    for team in 0..19 {
      expected = List
        .filled_by(200, n => Sighting {
          id: ids[n],
          team: n % 19,
          cell: at(places[n]),
          tag: u64(n),
        })
        .filter(unit => unit.team != team and fog.is_visible(team, unit.cell))
      expect fog.enemies_in_view(team).sorted_by(unit => unit.tag) == expected
    }

    for n in step..200 by 3 {
      places[n] = (places[n] + step) % 200
      fog.move_unit(ids[n], at(places[n]))
    }
  }
}

test "a move of any length leaves just the counts that a unit added there would have" {
  (range, next_range) =
    each((Range(0), Range(0)), (9, 9), (14, 14), (15, 15), (14, 3), (3, 15), (15, 16), (16, 15))
  (dx, dy) =
    each((1, 0), (-1, 1), (0, -1), (2, 2), (6, -6), (-7, 7), (0, 15), (-15, -15), (16, 0), (0, -16))
  start = Unit { team: 0, cell: Cell { x: 33, y: 17 }, range }
  end = Unit { team: 0, cell: Cell { x: 33 + dx, y: 17 + dy }, range: next_range }

  // The units on either side of it in the list have views that fill their squares.
  var moved = Fog.new(66, 36, 2), added = Fog.new(66, 36, 2)
  ids = [1, 0, 1].map(team => moved.add_unit(Unit {
    ..start,
    team,
    range: if team == 0 { range } else { 15 },
  }))

  moved.tick()
  moved.update_unit(ids[1], end)
  moved.tick()
  _ = added.add_unit(end)
  added.tick()
  for y in 0..36 {
    for x in 0..66 {
      expect moved.watchers(0, Cell { x, y }) == added.watchers(0, Cell { x, y })
    }
  }
}
