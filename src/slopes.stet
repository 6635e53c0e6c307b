// How fast a grid's shift changes from place to place. Nothing here is compiled.
//
// Refinement is proved for a gentle grid. This shows how to tell from its nodes that a grid is one.
import ./geometry { Point, Rect }
import ./grid {
  Axis, Component, Grid, Shift, cell_gives_unrounded, is_rounded, shift_is_rounded,
  weighted_corners,
}

// The shift changes by at most half of the distance between any two points, apart from rounding.
pub spec fn is_gentle(grid: Grid) -> Bool {
  opaque
  every a: Point {
    every b: Point {
      if grid.extent().contains(a) and grid.extent().contains(b) { changes_by_half(grid, a, b) }
    }
  }
}

pub spec fn changes_by_half(grid: Grid, a: Point, b: Point) -> Bool {
  require grid.extent().contains(a), grid.extent().contains(b)

  2 * difference(grid.shift_at(a), grid.shift_at(b)) <= apart(a, b) + 1
}

// Before rounding, the shift changes by at most half of the distance between any two points.
pub spec fn is_gentle_in(grid: Grid, area: Rect) -> Bool {
  opaque

  require grid.extent().encloses(area)

  every a: Point {
    every b: Point {
      if area.contains(a) and area.contains(b) {
        is_gentle_between(grid, a, b, :east) and is_gentle_between(grid, a, b, :north)
      }
    }
  }
}

pub spec fn is_gentle_between(grid: Grid, a: Point, b: Point, component: Component) -> Bool {
  require grid.extent().contains(a), grid.extent().contains(b)

  2 * magnitude(grid.unrounded_at(a, component) - grid.unrounded_at(b, component))
    <= apart(a, b) * (grid.x.step * grid.y.step)
}

// The larger of the differences along the two axes.
pub spec fn apart(a: Point, b: Point) -> Int { max(magnitude(a.x - b.x), magnitude(a.y - b.y)) }

spec fn difference(a: Shift, b: Shift) -> Int { max(magnitude(a.x - b.x), magnitude(a.y - b.y)) }

pub spec fn magnitude(number: Int) -> Int { max(number, -number) }

// No two neighboring nodes differ by more than a quarter of the distance between them.
pub spec fn has_close_nodes(grid: Grid) -> Bool {
  every row in 0..grid.y.count {
    every column in 0..grid.x.count { is_close_to_next(grid, column, row) }
  }
}

// To the next node east, and the next one north.
pub spec fn is_close_to_next(grid: Grid, column: Int, row: Int) -> Bool {
  require 0 <= column < grid.x.count, 0 <= row < grid.y.count

  (column == grid.x.count - 1
      or 4 * difference(grid.rows[row][column + 1], grid.rows[row][column]) <= grid.x.step)
    and (row == grid.y.count - 1
      or 4 * difference(grid.rows[row + 1][column], grid.rows[row][column]) <= grid.y.step)
}

pub proof fn close_nodes_are_gentle(grid: Grid) {
  require has_close_nodes(grid)

  claim is_gentle(grid)

  prove every a: Point {
    every b: Point {
      if grid.extent().contains(a) and grid.extent().contains(b) { changes_by_half(grid, a, b) }
    }
  } by {
    component_changes_by_half(grid, a, b, :east)
    component_changes_by_half(grid, a, b, :north)
  }
}

// Goes from one point to the other along the two axes in turn.
proof fn component_changes_by_half(grid: Grid, a: Point, b: Point, component: Component) {
  require has_close_nodes(grid), grid.extent().contains(a), grid.extent().contains(b)

  claim 2 * magnitude(grid.shift_at(a).along(component) - grid.shift_at(b).along(component))
    <= apart(a, b) + 1

  corner = Point { x: b.x, y: a.y }
  if a.x <= b.x {
    straight_walk(grid, a, corner, component)
  } else {
    straight_walk(grid, corner, a, component)
  }

  if a.y <= b.y {
    straight_walk(grid, corner, b, component)
  } else {
    straight_walk(grid, b, corner, component)
  }

  // Each leg changes the blend by at most a quarter of the distance, and then both ends are
  // rounded.
  shift_is_rounded(grid, a, component)
  shift_is_rounded(grid, b, component)
  area = grid.x.step * grid.y.step
  mul_monotonic(magnitude(a.x - b.x), apart(a, b), area)
  mul_monotonic(magnitude(a.y - b.y), apart(a, b), area)
  rounding_adds_little(
    grid.shift_at(a).along(component),
    grid.unrounded_at(a, component),
    grid.shift_at(b).along(component),
    grid.unrounded_at(b, component),
    area,
    apart(a, b),
  )
}

proof fn rounding_adds_little(
  a: Int,
  exact_a: Int,
  b: Int,
  exact_b: Int,
  area: Int,
  distance: Int,
) {
  require area > 0, is_rounded(a, exact_a, area), is_rounded(b, exact_b, area)
  require 2 * magnitude(exact_a - exact_b) <= distance * area

  claim 2 * magnitude(a - b) <= distance + 1
}

// Due east or due north, a micrometer at a time.
proof fn straight_walk(grid: Grid, from: Point, to: Point, component: Component) {
  require has_close_nodes(grid), grid.extent().contains(from), grid.extent().contains(to)
  require from.x <= to.x, from.y <= to.y, from.x == to.x or from.y == to.y

  decreases apart(from, to)
  claim 4 * magnitude(grid.unrounded_at(to, component) - grid.unrounded_at(from, component))
    <= apart(from, to) * (grid.x.step * grid.y.step)

  if from != to {
    next = Point { x: min(from.x + 1, to.x), y: min(from.y + 1, to.y) }
    one_step(grid, from, next, component)
    straight_walk(grid, next, to, component)
  }
}

proof fn one_step(grid: Grid, from: Point, to: Point, component: Component) {
  require has_close_nodes(grid), grid.extent().contains(from), grid.extent().contains(to)
  require from.x <= to.x, from.y <= to.y, to.x - from.x + to.y - from.y == 1

  claim 4 * magnitude(grid.unrounded_at(to, component) - grid.unrounded_at(from, component))
    <= grid.x.step * grid.y.step

  column = grid.x.cell_at(from.x)
  row = grid.y.cell_at(from.y)
  cell_gives_unrounded(grid, column, row, from, component)
  cell_gives_unrounded(grid, column, row, to, component)
  south_west = grid.rows[row][column].along(component)
  south_east = grid.rows[row][column + 1].along(component)
  north_west = grid.rows[row + 1][column].along(component)
  north_east = grid.rows[row + 1][column + 1].along(component)
  x = from.x - grid.x.line(column)
  y = from.y - grid.y.line(row)

  // The change is a mix of the changes along the two sides of the cell that run the same way.
  change = grid.blend_in(column, row, to, component) - grid.blend_in(column, row, from, component)
  if to.x > from.x {
    prove change == (grid.y.step - y) * (south_east - south_west) + y * (north_east - north_west)
    mix_is_bounded(south_east - south_west, north_east - north_west, y, grid.y.step, grid.x.step)
  } else {
    prove change == (grid.x.step - x) * (north_west - south_west) + x * (north_east - south_east)
    mix_is_bounded(north_west - south_west, north_east - south_east, x, grid.x.step, grid.y.step)
  }
}

proof fn mix_is_bounded(first: Int, second: Int, offset: Int, length: Int, limit: Int) {
  require 0 <= offset <= length, 4 * magnitude(first) <= limit, 4 * magnitude(second) <= limit

  claim 4 * magnitude((length - offset) * first + offset * second) <= length * limit
}
