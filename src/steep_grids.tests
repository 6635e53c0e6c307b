import ./grid { Axis }
import ./samples { set_of }

// Small numbers, so that there are many ties, and many pairs at exactly a quarter.
type Level = Int where -2 <= it <= 2
type Spacing = Int where 1 <= it <= 4

test "the count and the worst pair are those of a sorted list of all the pairs" (
  levels: [[(Level, Level); 4]; 3],
  width: Spacing,
  height: Spacing,
) {
  x = Axis { start: -7, step: 4 * width, count: 4 }
  y = Axis { start: 5, step: 4 * height, count: 3 }
  rows = levels.map(row => row.map(level => Shift { x: i32(level.0), y: i32(level.1) }))
  grid = Grid { name: "base", x, y, rows }

  var steep = List<Pair>()
  for (dx, dy) in [(0, y.step), (x.step, 0)] {
    for i in reverse 0..12 {
      from = Point { x: x.position(i / 3), y: y.position(i % 3) }
      to = Point { x: from.x + dx, y: from.y + dy }
      if not grid.extent().contains(to) { continue }
      east = Int(grid.shift_at(to).x) - grid.shift_at(from).x
      north = Int(grid.shift_at(to).y) - grid.shift_at(from).y
      if east.abs() > (dx + dy) / 4 or north.abs() > (dx + dy) / 4 {
        steep.push(Pair {
          from,
          to,
          distance: dx + dy,
          difference: Difference { x: east, y: north },
        })
      }
    }
  }

  // Every distance divides 48.
  steep.sort_by(
    pair => (
      -max(pair.difference.x.abs(), pair.difference.y.abs()) * 48 / pair.distance,
      pair.from.y,
      pair.from.x,
      pair.to.y,
    )
  )
  expect find_steep_grids(set_of([grid]))
    == steep.first_items(1).map(worst => SteepGrid { name: "base", pair_count: steep.size, worst })
}

test "the largest differences are compared exactly" {
  (low, high) = (i32.min_value(), i32.max_value())
  x = Axis { start: 0, step: 17_000_000_001, count: 2 }
  y = Axis { start: 0, step: 17_000_000_000, count: 2 }
  (a, b) = (Shift { x: high, y: low }, Shift { x: low, y: high })
  [steep] = find_steep_grids(set_of([Grid { name: "base", x, y, rows: [[a, b], [b, a]] }]))
    else panic("it's steep")
  expect steep.pair_count == 4
  expect steep.worst.to == Point { x: 0, y: y.step }
  expect steep.worst.difference == Difference { x: 1 - (1 << 32), y: (1 << 32) - 1 }
}
