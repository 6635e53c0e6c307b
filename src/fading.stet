// Spreads the corrections of a grid's tied nodes over the nodes near them.
import ./changes { Change }
import ./geometry { Distance, Point }
import ./grid { Grid, Shift, is_rounded, rounded_quotient }
import ./measures { magnitude, shifts_apart }
import ./ties { Tie, has_tie_at }

pub data ShiftTooLarge { at: Point }

// `ties` has to be in the order that `find_ties` gives.
pub fn corrected(grid: Grid, ties: [Tie], width: Distance) -> Grid {
  proved require every tie in ties { tie.belongs_to(grid) }

  claim if succeeds { result.has_layout_of(grid) }

  // A tied node gets its tie's shift, and another only changes if it's under the width from a tie.
  claim if succeeds {
    every row in 0..grid.y.count {
      every column in 0..grid.x.count {
        if has_tie_at(ties, column, row) {
          any tie in ties {
            tie.column == column and tie.row == row and result.rows[row][column] == tie.shift
          }
        }
      }
    }
  }

  claim if succeeds {
    every row in 0..grid.y.count {
      every column in 0..grid.x.count {
        if result.rows[row][column] != grid.rows[row][column] {
          any tie in ties {
            is_under_width(grid, column, row, tie.column, tie.row, width)
          }
        }
      }
    }
  }

  // No node changes by more than the largest correction.
  claim every bound: Distance {
    if succeeds and every tie in ties { is_at_most(tie.correction, bound) } {
      changes_by_at_most(result, grid, bound)
    }
  }

  claim if every tie in ties { is_at_most(tie.correction, 0) } { succeeds }

  border = Border(grid, ties)
  var blended = copy grid
  for row in 0..grid.y.count {
    for column in 0..grid.x.count {
      node = grid.place_of(column, row)
      nearest = border.nearest_to(node) else continue
      if nearest.distance >= width { continue }

      blended.rows[row][column] = nearest.added_to(grid.rows[row][column], width)
        else fail ShiftTooLarge { at: node }
    }
  }

  for tie in ties { blended.rows[tie.row][tie.column] = tie.shift }
  blended
}

// The two nodes are the same, or are under the width apart.
pub spec fn is_under_width(grid: Grid, column: Int, row: Int, i: Int, j: Int, width: Int) -> Bool {
  (column == i and row == j)
    or magnitude(grid.x.line(column) - grid.x.line(i))
        + magnitude(grid.y.line(row) - grid.y.line(j))
      < width
}

pub spec fn is_at_most(change: Change, bound: Int) -> Bool {
  magnitude(change.difference.x) <= bound and magnitude(change.difference.y) <= bound
}

pub spec fn changes_by_at_most(after: Grid, before: Grid, bound: Int) -> Bool {
  require after.has_layout_of(before)

  every row in 0..before.y.count {
    every column in 0..before.x.count {
      shifts_apart(after.rows[row][column], before.rows[row][column]) <= bound
    }
  }
}

// The corrections along each side of a grid, from the west or the south. A corner is only in its
// row, so that it doesn't count twice in a mean.
data Border { south: List<Change>, north: List<Change>, west: List<Change>, east: List<Change> }

spec fn Border.has(self, tied: Change) -> Bool {
  @south.has(tied) or @north.has(tied) or @west.has(tied) or @east.has(tied)
}

// It's as far as one of the border's nodes, and its mean is within any bound that they all are.
spec fn Nearest.is_from(self, border: Border, node: Point) -> Bool {
  (any tied: Change {
    border.has(tied) and @distance == magnitude(node.x - tied.at.x) + magnitude(node.y - tied.at.y)
  })
    and every bound: Distance {
      if every tied: Change {
        if border.has(tied) { is_at_most(tied, bound) }
      } {
        magnitude(@x) <= @count * bound and magnitude(@y) <= @count * bound
      }
    }
}

fn Border.new(grid: Grid, ties: [Tie]) -> Border {
  claim every tied: Change {
    if result.has(tied) {
      any tie in ties { tie.correction == tied }
    }
  }

  var border = Border { south: [], north: [], west: [], east: [] }
  for tie in ties {
    if tie.row == 0 {
      border.south.push(tie.correction)
    } else if tie.row == grid.y.count - 1 {
      border.north.push(tie.correction)
    } else if tie.column == 0 {
      border.west.push(tie.correction)
    } else {
      border.east.push(tie.correction)
    }
  }

  border
}

// All of a side is equally far across from a node, so only the two corrections that are on either
// hand of it can be the nearest. That's why the time doesn't depend on the width.
fn Border.nearest_to(self, node: Point) -> Nearest? {
  claim if result is some(found) { found.is_from(self, node) }

  var nearest: Nearest? = none
  for side in [@south[..], @north[..]] {
    for tied in around(side, side.partition_point(each => each.at.x < node.x)) {
      nearest = counting(nearest, tied, node)
    }
  }

  for side in [@west[..], @east[..]] {
    for tied in around(side, side.partition_point(each => each.at.y < node.y)) {
      nearest = counting(nearest, tied, node)
    }
  }

  nearest
}

// The items just before and after a cut, where there are any.
fn around(side: [Change], cut: Size) -> [Change] {
  require cut <= side.size

  side[max(cut - 1, 0)..min(cut + 1, side.size)]
}

// The tied nodes that are equally near to some node. x and y are the sums of their corrections.
data Nearest { distance: Distance, count: Int, x: Int, y: Int } where count > 0

fn counting(so_far: Nearest?, tied: Change, node: Point) -> Nearest {
  distance = node.summed_distance_to(tied.at)
  match so_far {
    some(nearest) if nearest.distance < distance => nearest
    some(nearest) if nearest.distance == distance => Nearest {
      distance,
      count: nearest.count + 1,
      x: nearest.x + tied.difference.x,
      y: nearest.y + tied.difference.y,
    }
    else => Nearest { distance, count: 1, x: tied.difference.x, y: tied.difference.y }
  }
}

// Returns none if the new shift is too large to store.
fn Nearest.added_to(self, shift: Shift, width: Distance) -> Shift? {
  require @distance < width

  Shift {
    x: try i32.of(shift.x + @faded_mean(@x, width)),
    y: try i32.of(shift.y + @faded_mean(@y, width)),
  }
}

// The mean and the fading are one fraction, so it's rounded only once.
fn Nearest.faded_mean(self, sum: Int, width: Distance) -> i128 {
  require @distance < width

  claim is_rounded(result, sum * (width - @distance), @count * width)
  claim every bound: Distance {
    if magnitude(sum) <= @count * bound { magnitude(result) <= bound }
  }

  rounded_quotient(i128(sum) * (width - @distance), i128(@count) * width)
}
