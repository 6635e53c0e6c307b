// Which nodes are tied, and to what, in terms of all of a set's grids. Nothing here is compiled.
part of ties

// Of the grids beyond the node, `to` is the lowest-ranked, and the node's own grid outranks it.
pub spec fn is_tied_to(set: GridSet, grid: Grid, node: Point, to: Int) -> Bool {
  opaque

  claim if result {
    0 <= to < set.grids.size
      and set.grids[to].extent().contains(node)
      and outranks(grid, set.grids[to])
  }

  is_beyond(set, grid, node, to) and outranks(grid, set.grids[to]) and every i, other in set.grids {
    if is_beyond(set, grid, node, i) { not outranks(set.grids[to], other) }
  }
}

pub spec fn is_tied(set: GridSet, grid: Grid, column: Int, row: Int) -> Bool {
  require 0 <= column < grid.x.count, 0 <= row < grid.y.count

  any to in 0..set.grids.size { is_tied_to(set, grid, grid.place_of(column, row), to) }
}

// The grid at `at` owns a square that has the node as a corner, and is outside the node's grid.
spec fn is_beyond(set: GridSet, grid: Grid, node: Point, at: Int) -> Bool {
  0 <= at < set.grids.size
    and (owns_outside(set, at, grid, node.x - 1, node.y - 1)
      or owns_outside(set, at, grid, node.x, node.y - 1)
      or owns_outside(set, at, grid, node.x - 1, node.y)
      or owns_outside(set, at, grid, node.x, node.y))
}

spec fn owns_outside(set: GridSet, at: Int, grid: Grid, west: Int, south: Int) -> Bool {
  require 0 <= at < set.grids.size

  not has_square(grid, west, south)
    and has_square(set.grids[at], west, south)
    and every other in set.grids {
      if has_square(other, west, south) { not outranks(other, set.grids[at]) }
    }
}

spec fn has_square(grid: Grid, west: Int, south: Int) -> Bool {
  grid.extent().x.low <= west
    and west + 1 <= grid.extent().x.high
    and grid.extent().y.low <= south
    and south + 1 <= grid.extent().y.high
}

// The tie is at a tied node, and has the shift that the grid beyond gives there.
pub spec fn is_real(tie: Tie, set: GridSet, grid: Grid) -> Bool {
  tie.belongs_to(grid)
    and is_tied(set, grid, tie.column, tie.row)
    and every to in 0..set.grids.size {
      if is_tied_to(set, grid, tie.correction.at, to) {
        tie.shift == set.grids[to].shift_at(tie.correction.at)
      }
    }
}

// It's at one of the grid's nodes, and its correction is its shift less that node's.
pub spec fn Tie.belongs_to(self, grid: Grid) -> Bool {
  @column < grid.x.count
    and @row < grid.y.count
    and @correction.at == grid.place_of(@column, @row)
    and @correction.difference.x == @shift.x - grid.rows[@row][@column].x
    and @correction.difference.y == @shift.y - grid.rows[@row][@column].y
}

pub spec fn has_tie_at(ties: [Tie], column: Int, row: Int) -> Bool {
  any tie in ties { tie.column == column and tie.row == row }
}

// It has each grid that could own a square beside this one, with the highest-ranked first.
spec fn is_around(around: [Size], set: GridSet, grid: Grid) -> Bool {
  is_ranked(around, set)
    and every i, other in set.grids { around.has(i) == extends_past(other, grid) }
}

spec fn touches(grid: Grid, west: Int, south: Int) -> Bool {
  grid.extent().x.low - 1 <= west <= grid.extent().x.high
    and grid.extent().y.low - 1 <= south <= grid.extent().y.high
}

pub proof fn ties_ignore_shifts(a: GridSet, b: GridSet, in_a: Grid, in_b: Grid) {
  require have_same_layout(a, b), in_a.has_layout_of(in_b)

  claim every node: Point {
    every to in 0..a.grids.size {
      is_tied_to(a, in_a, node, to) == is_tied_to(b, in_b, node, to)
    }
  } by {
    prove every at in 0..a.grids.size {
      is_beyond(a, in_a, node, at) == is_beyond(b, in_b, node, at)
    }
  }
}
