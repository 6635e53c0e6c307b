// Finds the nodes on a grid's edge that a blend ties to a grid beyond them.
import ./changes { Change }
import ./geometry { Point, Rect }
import ./grid { Grid, Shift }
import ./grid_set { GridSet, outranks }

// A tied node, the shift that it gets, and how that differs from the one that it had.
pub data Tie { column: Size, row: Size, shift: Shift, correction: Change }

// They're in rows from the south, and each row is from the west.
pub fn find_ties(set: GridSet, grid: Grid) -> List<Tie> {
  around = grids_around(set, grid)
  var ties = List<Tie>()
  for row in 0..grid.y.count {
    for column in 0..grid.x.count {
      if 0 < column < grid.x.count - 1 and 0 < row < grid.y.count - 1 { continue }

      node = grid.place_of(column, row)
      beyond = tied_to(set, around, grid, node) else continue
      shift = set.grids[beyond].shift_at(node)
      ties.push(Tie { column, row, shift, correction: Change(node, grid.rows[row][column], shift) })
    }
  }

  ties
}

// The indexes of the grids that touch this one and reach past it, with the highest-ranked first.
fn grids_around(set: GridSet, grid: Grid) -> List<Size> {
  extent = grid.extent()
  var around = List<Size>()
  for i, other in set.grids {
    area = other.extent()
    if not area.intersection(extent).is_empty() and not extent.encloses(area) { around.push(i) }
  }

  around.sort_with((a, b) => outranks(set.grids[a], set.grids[b]))
  around
}

// The index of the grid that a node is tied to, if any.
fn tied_to(set: GridSet, around: [Size], grid: Grid, node: Point) -> Size? {
  var lowest: Size? = none
  for square in squares_at(node) {
    if covers(grid.extent(), square) { continue }

    owner = around.first_where(i => covers(set.grids[i].extent(), square)) else continue
    if lowest is some(at) and not outranks(set.grids[at], set.grids[owner]) { continue }
    lowest = owner
  }

  if outranks(grid, set.grids[try lowest]) { lowest } else { none }
}

// The four square micrometers that meet at a node. Each is given by its south-west corner.
fn squares_at(node: Point) -> [Point; 4] {
  [
    Point { x: node.x - 1, y: node.y - 1 },
    Point { x: node.x, y: node.y - 1 },
    Point { x: node.x - 1, y: node.y },
    node,
  ]
}

fn covers(area: Rect, square: Point) -> Bool {
  area.x.low <= square.x < area.x.high and area.y.low <= square.y < area.y.high
}
