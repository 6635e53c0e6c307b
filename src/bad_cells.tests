import ./grid { Shift }
import ./samples { flat }

// It takes all of its one cell to the east edge.
fn squeezed(name: Str) -> Grid {
  var grid = flat(name, 0, 0, 10_000_000, 1)
  for edit row in grid.rows { row[0] = Shift { x: 10_000_000, y: 0 } }
  grid
}

test "a grid's searches share one limit, whatever other grids are searched between them" {
  (first, second) = (squeezed("first"), squeezed("second"))
  on_edge = Point { x: 10_000_000, y: 5 }
  beside = Point { x: 0, y: 5 }

  var budget = Budget.new()
  expect search(first, first.extent(), beside, edit budget) == []
  expect search(first, first.extent(), on_edge, edit budget) is none
  expect search(second, second.extent(), beside, edit budget) == []
  expect search(first, first.extent(), beside, edit budget) is none
}
