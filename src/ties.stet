// Finds the nodes on a grid's edge that a blend ties to a grid beyond them.
import ./changes { Change }
import ./geometry { Point, Rect }
import ./grid { Grid, Shift }
import ./grid_set { GridSet, have_same_layout, is_ranked, outranks }

part tie_rule

// A tied node, the shift that it gets, and how that differs from the one that it had.
pub data Tie { column: Size, row: Size, shift: Shift, correction: Change }

// They're in rows from the south, and each row is from the west.
pub fn find_ties(set: GridSet, grid: Grid) -> List<Tie> {
  claim every tie in result { is_real(tie, set, grid) }
  claim every row in 0..grid.y.count {
    every column in 0..grid.x.count {
      if is_tied(set, grid, column, row) { has_tie_at(result, column, row) }
    }
  }

  around = grids_around(set, grid)
  var ties = List<Tie>()
  for row in 0..grid.y.count {
    for column in 0..grid.x.count {
      invariant every j in 0..grid.y.count {
        every i in 0..grid.x.count {
          if (j < row or (j == row and i < column)) and is_tied(set, grid, i, j) {
            has_tie_at(ties, i, j)
          }
        }
      }

      if 0 < column < grid.x.count - 1 and 0 < row < grid.y.count - 1 { continue }

      node = grid.place_of(column, row)
      beyond = tied_to(set, around, grid, node) else continue
      shift = set.grids[beyond].shift_at(node)
      ties.push(Tie { column, row, shift, correction: Change(node, grid.rows[row][column], shift) })
    }
  }

  ties
}

// The indexes of the grids that touch this one and extend past it, with the highest-ranked first.
fn grids_around(set: GridSet, grid: Grid) -> List<Size> {
  claim is_around(result, set, grid)

  var around = List<Size>()
  for i, other in set.grids {
    invariant every each in around { each < i }
    invariant every j in 0..i { around.has(j) == extends_past(set.grids[j], grid) }

    if extends_past(other, grid) { around.push(i) }
  }

  around.sort_with((a, b) => outranks(set.grids[a], set.grids[b]))
  around
}

fn extends_past(other: Grid, grid: Grid) -> Bool {
  not other.extent().intersection(grid.extent()).is_empty()
    and not grid.extent().encloses(other.extent())
}

// The index of the grid that a node is tied to, if any.
fn tied_to(set: GridSet, around: [Size], grid: Grid, node: Point) -> Size? {
  proved require is_around(around, set, grid), grid.extent().contains(node)

  claim if result is some(to) { is_tied_to(set, grid, node, to) }
  claim every to in 0..set.grids.size {
    if is_tied_to(set, grid, node, to) { result == to }
  }

  var lowest: Size? = none
  for square in squares_at(node) {
    owner = owner_outside(set, around, grid, square) else continue
    if lowest is some(at) and not outranks(set.grids[at], set.grids[owner]) { continue }
    lowest = owner
  }

  if outranks(grid, set.grids[try lowest]) { lowest } else { none }
}

// The index of the grid that owns a square, if it's outside the grid that it touches.
fn owner_outside(set: GridSet, around: [Size], grid: Grid, square: Point) -> Size? {
  proved require is_around(around, set, grid), touches(grid, square.x, square.y)

  claim if result is some(owner) { owner < set.grids.size }
  claim every at in 0..set.grids.size {
    (result == at) == owns_outside(set, at, grid, square.x, square.y)
  }

  if covers(grid.extent(), square) { return none }
  around.first_where(i => covers(set.grids[i].extent(), square))
}

// The four square micrometers that meet at a node. Each is given by its south-west corner.
fn squares_at(node: Point) -> [Point; 4] {
  [
    Point { x: node.x - 1, y: node.y - 1 },
    Point { x: node.x, y: node.y - 1 },
    Point { x: node.x - 1, y: node.y },
    node,
  ]
}

fn covers(area: Rect, square: Point) -> Bool {
  area.x.low <= square.x < area.x.high and area.y.low <= square.y < area.y.high
}
