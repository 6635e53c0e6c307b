import ./samples { flat, set_of }
import ./ties { find_ties }

// Fades a grid that has a base with no shift all around it.
fn corrected_in_base(grid: Grid, width: Distance) -> Grid {
  corrected(grid, find_ties(set_of([flat("base", -100, -100, 200, 1), grid]), grid), width)
}

// The new east shift in the middle of a grid that has 3 by 3 nodes, 10 apart. The nodes to its
// south, west, east and north get these corrections.
fn middle(corrections: [i32; 4], width: Distance) -> i32 {
  var grid = flat("local", 0, 0, 10, 2)
  for i, (column, row) in [(1, 0), (0, 1), (2, 1), (1, 2)] {
    grid.rows[row][column].x = -corrections[i]
  }

  corrected_in_base(grid, width).rows[1][1].x
}

test middle {
  [80, 80, 80, 80], 0                         => 0
  [80, 80, 80, 80], 10                        => 0
  [80, 80, 80, 80], 11                        => 7
  [80, 80, 80, 80], 40                        => 60
  [80, 80, 80, 80], 9_223_372_036_854_775_807 => 80
  [80, 0, 0, 0], 40                           => 15
  [80, -80, 8, 0], 20                         => 1
  [3, 3, 3, 3], 20                            => 2
  [-3, -3, -3, -3], 20                        => -1
  [3, 0, 0, 0], 20                            => 0
}

fn tie_at(grid: Grid, column: Size, row: Size, east: i32) -> Tie {
  shift = Shift { x: east, y: 0 }
  Tie {
    column,
    row,
    shift,
    correction: Change(grid.place_of(column, row), grid.rows[row][column], shift),
  }
}

test "distance is east plus north" {
  grid = flat("local", 0, 0, 10, 2)
  blended = corrected(grid, [tie_at(grid, 0, 0, 40), tie_at(grid, 2, 1, 80)], 40)
  expect blended.rows.map(row => row.map(node => node.x))
    == [[40, 30, 60], [30, 60, 80], [20, 40, 60]]
}

test "a corner counts once in a mean" {
  grid = flat("local", 0, 0, 10, 3)
  blended = corrected(grid, [tie_at(grid, 0, 0, 120), tie_at(grid, 3, 1, 0)], 40)
  expect blended.rows[1][1].x == 30
}

test "a shift that would be too large to store is refused" {
  var grid = flat("local", 0, 0, 10, 2, shift: -2)
  grid.rows[1][1].x = i32.max_value() - 1
  expect corrected_in_base(grid, 20).rows[1][1].x == i32.max_value()
  expect corrected_in_base(grid, 40) fails ShiftTooLarge { at: Point { x: 10, y: 10 } }
}
