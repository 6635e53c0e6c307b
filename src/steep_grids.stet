// Finds neighboring nodes whose shifts differ so much that one of them is probably a mistake.
import ./difference { Difference }
import ./geometry { Point }
import ./grid { Grid, Name, Shift, Step }
import ./grid_set { GridSet }
import ./slopes { is_steep, starts_steep_pair }

// A node and its neighbor to the east or north. The difference is the second's less the first's.
pub data Pair { from: Point, to: Point, distance: Step, difference: Difference }

fn Pair.new(from: Point, first: Shift, to: Point, second: Shift, distance: Step) -> Pair {
  Pair { from, to, distance, difference: Difference.between(first, second) }
}

fn Pair.is_steep(self) -> Bool { 4 * @difference.larger_part() > @distance }

fn Pair.is_worse_than(self, other: Pair) -> Bool {
  i128(@difference.larger_part()) * other.distance
    > i128(other.difference.larger_part()) * @distance
}

pub data SteepGrid { name: Name, pair_count: Int, worst: Pair }

pub fn find_steep_grids(set: GridSet) -> List<SteepGrid> {
  claim names_steep_grids(result, set.grids)

  set.grids.filter_map(grid => SteepGrid.of(grid))
}

// It names every steep grid, and no other, in their order.
pub spec fn names_steep_grids(listed: [SteepGrid], grids: [Grid]) -> Bool {
  listed.map(each => each.name) == grids.filter(grid => is_steep(grid)).map(grid => grid.name)
}

pub fn SteepGrid.of(grid: Grid) -> SteepGrid? {
  claim (result is not none) == is_steep(grid)
  claim if result is some(steep) { steep.name == grid.name }

  // The first of equally steep pairs is kept, so the order of these loops is the rule for ties.
  var tally = Tally {}
  for j, row in grid.rows {
    for i, node in row {
      invariant (tally.worst is not none) == has_steep_pair_before(grid, i, j)

      at = Point { x: grid.x.position(i), y: grid.y.position(j) }
      if i + 1 < grid.x.count {
        east = Point { ..at, x: at.x + grid.x.step }
        tally.add(Pair(at, node, east, row[i + 1], grid.x.step))
      }

      if j + 1 < grid.y.count {
        north = Point { ..at, y: at.y + grid.y.step }
        tally.add(Pair(at, node, north, grid.rows[j + 1][i], grid.y.step))
      }
    }
  }

  SteepGrid { name: grid.name, pair_count: tally.count, worst: try tally.worst }
}

spec fn has_steep_pair_before(grid: Grid, column: Int, row: Int) -> Bool {
  any j in 0..grid.y.count {
    any i in 0..grid.x.count {
      (j < row or (j == row and i < column)) and starts_steep_pair(grid, i, j)
    }
  }
}

// The steep pairs so far.
data Tally { count: Int = 0, worst: Pair? = none }

fn Tally.add(edit self, pair: Pair) {
  if not pair.is_steep() { return }
  @count += 1
  if @worst is some(worst) and not pair.is_worse_than(worst) { return }
  @worst = pair
}
