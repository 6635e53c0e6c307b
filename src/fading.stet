// Spreads the corrections of a grid's tied nodes over the nodes near them.
import ./changes { Change }
import ./geometry { Distance, Point }
import ./grid { Grid, Shift, rounded_quotient }
import ./ties { Tie }

pub data ShiftTooLarge { at: Point }

// `ties` has to be in the order that `find_ties` gives.
pub fn corrected(grid: Grid, ties: [Tie], width: Distance) -> Grid {
  border = Border(grid, ties)
  var blended = copy grid
  for row in 0..grid.y.count {
    for column in 0..grid.x.count {
      node = grid.place_of(column, row)
      nearest = border.nearest_to(node) else continue
      if nearest.distance >= width { continue }

      blended.rows[row][column] = nearest.added_to(grid.rows[row][column], width)
        else fail ShiftTooLarge { at: node }
    }
  }

  for tie in ties { blended.rows[tie.row][tie.column] = tie.shift }
  blended
}

// The corrections along each side of a grid, from the west or the south. A corner is only in its
// row, so that it doesn't count twice in a mean.
data Border { south: List<Change>, north: List<Change>, west: List<Change>, east: List<Change> }

fn Border.new(grid: Grid, ties: [Tie]) -> Border {
  var border = Border { south: [], north: [], west: [], east: [] }
  for tie in ties {
    if tie.row == 0 {
      border.south.push(tie.correction)
    } else if tie.row == grid.y.count - 1 {
      border.north.push(tie.correction)
    } else if tie.column == 0 {
      border.west.push(tie.correction)
    } else {
      border.east.push(tie.correction)
    }
  }

  border
}

// All of a side is equally far across from a node, so only the two corrections that are on either
// hand of it can be the nearest. That's why the time doesn't depend on the width.
fn Border.nearest_to(self, node: Point) -> Nearest? {
  var nearest: Nearest? = none
  for side in [@south[..], @north[..]] {
    for tied in around(side, side.partition_point(each => each.at.x < node.x)) {
      nearest = counting(nearest, tied, node)
    }
  }

  for side in [@west[..], @east[..]] {
    for tied in around(side, side.partition_point(each => each.at.y < node.y)) {
      nearest = counting(nearest, tied, node)
    }
  }

  nearest
}

// The items just before and after a cut, where there are any.
fn around(side: [Change], cut: Size) -> [Change] {
  require cut <= side.size

  side[max(cut - 1, 0)..min(cut + 1, side.size)]
}

// The tied nodes that are equally near to some node. x and y are the sums of their corrections.
data Nearest { distance: Distance, count: Int, x: Int, y: Int }

fn counting(so_far: Nearest?, tied: Change, node: Point) -> Nearest {
  distance = node.distance_to(tied.at)
  match so_far {
    some(nearest) if nearest.distance < distance => nearest
    some(nearest) if nearest.distance == distance => Nearest {
      distance,
      count: nearest.count + 1,
      x: nearest.x + tied.x,
      y: nearest.y + tied.y,
    }
    else => Nearest { distance, count: 1, x: tied.x, y: tied.y }
  }
}

// Returns none if the new shift is too large to store.
fn Nearest.added_to(self, shift: Shift, width: Distance) -> Shift? {
  require @distance < width

  Shift {
    x: try i32.of(shift.x + @faded_mean(@x, width)),
    y: try i32.of(shift.y + @faded_mean(@y, width)),
  }
}

// The mean and the fading are one fraction, so it's rounded only once.
fn Nearest.faded_mean(self, sum: Int, width: Distance) -> i128 {
  require @distance < width

  rounded_quotient(i128(sum) * (width - @distance), i128(@count) * width)
}
