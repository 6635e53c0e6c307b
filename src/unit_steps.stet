// Why a cell is gentle exactly when its steps of a micrometer are small. Nothing here is compiled.
part of gentle

// So `check` names every grid that has a bad cell, and a wholly gentle grid has none.
pub proof fn bad_cell_is_in_steep_grid(grid: Grid, area: Rect, target: Point) {
  claim if is_in_bad_reach(grid, area, target) {
    is_steep(grid) and not is_gentle(grid, grid.extent())
  }

  gentle_unless_steep(grid, grid.extent())
}

pub proof fn gentle_unless_steep(grid: Grid, area: Rect) {
  require not area.is_empty(), grid.extent().encloses(area)

  claim if not is_steep(grid) { is_gentle(grid, area) }

  if not is_steep(grid) {
    prove every row in 0..grid.y.count - 1 {
      every column in 0..grid.x.count - 1 { has_small_steps(grid, column, row) }
    } by {
      // The east and north shifts go the same way.
      steps_are_small_unless_steep(Corners.of(grid, column, row, :east))
      steps_are_small_unless_steep(Corners.of(grid, column, row, :north))
    }

    small_steps_are_gentle(grid, area)
  }
}

proof fn steps_are_small_unless_steep(corners: Corners) {
  require not corners.has_steep_pair()

  claim corners.has_small_steps()

  south = corners.south_east - corners.south_west
  north = corners.north_east - corners.north_west
  west = corners.north_west - corners.south_west
  east = corners.north_east - corners.south_east

  // Each step is at most one east and one north, and each of those is a mix of two sides.
  mix_is_bounded(south, north, 0, corners.height, corners.width)
  mix_is_bounded(south, north, 1, corners.height, corners.width)
  mix_is_bounded(south, north, corners.height - 1, corners.height, corners.width)
  mix_is_bounded(south, north, corners.height, corners.height, corners.width)
  mix_is_bounded(west, east, 0, corners.width, corners.height)
  mix_is_bounded(west, east, corners.width, corners.width, corners.height)
}

proof fn mix_is_bounded(first: Int, second: Int, offset: Int, length: Int, limit: Int) {
  require 0 <= offset <= length, 4 * magnitude(first) <= limit, 4 * magnitude(second) <= limit

  claim 4 * magnitude((length - offset) * first + offset * second) <= length * limit
}

spec fn is_step_in(area: Rect, a: Point, b: Point) -> Bool {
  area.contains(a) and area.contains(b) and apart(a, b) == 1
}

proof fn small_steps_are_gentle(grid: Grid, area: Rect) {
  require not area.is_empty(), grid.extent().encloses(area)

  spec rows = grid.y.cells_over(area.y)
  spec columns = grid.x.cells_over(area.x)

  require every j in rows.first..rows.end {
    every i in columns.first..columns.end { has_small_steps(grid, i, j) }
  }

  claim is_gentle(grid, area)

  prove every a: Point {
    every b: Point {
      if is_step_in(area, a, b) { changes_by_half(grid, a, b) }
    }
  } by {
    step_is_gentle(grid, grid.x.cell_at(min(a.x, b.x)), grid.y.cell_at(min(a.y, b.y)), a, b)
  }

  gentle_steps_are_enough(grid, area)
}

proof fn cell_with_small_steps_is_gentle(grid: Grid, column: Int, row: Int) {
  require 0 <= column < grid.x.count - 1, 0 <= row < grid.y.count - 1

  claim if has_small_steps(grid, column, row) { is_gentle(grid, grid.cell(column, row)) }

  if has_small_steps(grid, column, row) {
    prove every a: Point {
      every b: Point {
        if is_step_in(grid.cell(column, row), a, b) { changes_by_half(grid, a, b) }
      }
    } by {
      step_is_gentle(grid, column, row, a, b)
    }

    gentle_steps_are_enough(grid, grid.cell(column, row))
  }
}

proof fn gentle_steps_are_enough(grid: Grid, area: Rect) {
  require grid.extent().encloses(area), has_gentle_steps(grid, area)

  claim is_gentle(grid, area)

  prove every a: Point {
    every b: Point {
      if area.contains(a) and area.contains(b) { changes_by_half(grid, a, b) }
    }
  } by {
    walk(grid, area, a, b)
  }
}

spec fn has_gentle_steps(grid: Grid, area: Rect) -> Bool {
  require grid.extent().encloses(area)

  every a: Point {
    every b: Point {
      if is_step_in(area, a, b) { changes_by_half(grid, a, b) }
    }
  }
}

// Goes diagonally as far as it can, so that each step brings it a micrometer closer.
proof fn walk(grid: Grid, area: Rect, from: Point, to: Point) {
  require grid.extent().encloses(area), has_gentle_steps(grid, area)
  require area.contains(from), area.contains(to)

  decreases apart(from, to)
  claim changes_by_half(grid, from, to)

  if from != to {
    next = Point { x: toward(from.x, to.x), y: toward(from.y, to.y) }
    prove apart(from, next) == 1 and apart(next, to) == apart(from, to) - 1
    prove changes_by_half(grid, from, next)
    walk(grid, area, next, to)
  }
}

spec fn toward(from: Int, to: Int) -> Int { max(from - 1, min(from + 1, to)) }

proof fn step_is_gentle(grid: Grid, column: Int, row: Int, a: Point, b: Point) {
  require grid.x.cell_has(column, a.x), grid.y.cell_has(row, a.y)
  require grid.x.cell_has(column, b.x), grid.y.cell_has(row, b.y)
  require apart(a, b) == 1, has_small_steps(grid, column, row)

  claim grid.extent().contains(a) and grid.extent().contains(b) and changes_by_half(grid, a, b)

  (west, south) = (grid.x.line(column), grid.y.line(row))
  step_is_small(
    Corners.of(grid, column, row, :east),
    a.x - west,
    a.y - south,
    b.x - west,
    b.y - south,
  )
  step_is_small(
    Corners.of(grid, column, row, :north),
    a.x - west,
    a.y - south,
    b.x - west,
    b.y - south,
  )
  corners_give_unrounded(grid, column, row, a, :east)
  corners_give_unrounded(grid, column, row, b, :east)
  corners_give_unrounded(grid, column, row, a, :north)
  corners_give_unrounded(grid, column, row, b, :north)
}

proof fn corners_give_unrounded(
  grid: Grid,
  column: Int,
  row: Int,
  point: Point,
  component: Component,
) {
  require grid.x.cell_has(column, point.x), grid.y.cell_has(row, point.y)

  claim grid.extent().contains(point)
  claim grid.unrounded_at(point, component) == Corners.of(grid, column, row, component)
    .at(point.x - grid.x.line(column), point.y - grid.y.line(row))

  cell_gives_unrounded(grid, column, row, point, component)
}

// x and y are measured from the cell's south-west corner.
spec fn Corners.at(self, x: Int, y: Int) -> Int {
  opaque
  weighted_corners(@south_west, @south_east, @north_west, @north_east, x, y, @width, @height)
}

spec fn Corners.is_small_step(self, x: Int, y: Int, to_x: Int, to_y: Int) -> Bool {
  2 * magnitude(@at(x, y) - @at(to_x, to_y)) <= @width * @height
}

spec fn Corners.has_step(self, x: Int, y: Int, to_x: Int, to_y: Int) -> Bool {
  0 <= min(x, to_x)
    and max(x, to_x) <= @width
    and 0 <= min(y, to_y)
    and max(y, to_y) <= @height
    and max(magnitude(x - to_x), magnitude(y - to_y)) == 1
}

spec fn Corners.east(self) -> Int { (@south_east - @south_west) * @height }

spec fn Corners.north(self) -> Int { (@north_west - @south_west) * @width }

spec fn Corners.twist(self) -> Int { @north_east - @north_west - @south_east + @south_west }

// The steps along two sides of a square micrometer, and across it both ways.
proof fn steps_from(corners: Corners, x: Int, y: Int) {
  claim corners.at(x + 1, y) - corners.at(x, y) == corners.east() + corners.twist() * y
  claim corners.at(x, y + 1) - corners.at(x, y) == corners.north() + corners.twist() * x
  claim corners.at(x + 1, y + 1) - corners.at(x, y)
    == corners.east() + corners.north() + corners.twist() * (x + y + 1)
  claim corners.at(x + 1, y) - corners.at(x, y + 1)
    == corners.east() - corners.north() + corners.twist() * (y - x)
}

proof fn step_is_small(corners: Corners, x: Int, y: Int, to_x: Int, to_y: Int) {
  require corners.has_small_steps(), corners.has_step(x, y, to_x, to_y)

  claim corners.is_small_step(x, y, to_x, to_y)

  (west, south) = (min(x, to_x), min(y, to_y))
  (east, north, twist) = (corners.east(), corners.north(), corners.twist())
  (width, height) = (corners.width, corners.height)
  steps_from(corners, west, south)
  if y == to_y {
    ends_bound_line(east, twist, 0, south, height, width * height)
  } else if x == to_x {
    ends_bound_line(north, twist, 0, west, width, width * height)
  } else if to_x - x == to_y - y {
    ends_bound_line(east + north, twist, 1, west + south + 1, width + height - 1, width * height)
  } else {
    ends_bound_line(east - north, twist, 1 - width, south - west, height - 1, width * height)
  }
}

proof fn ends_bound_line(start: Int, slope: Int, first: Int, middle: Int, last: Int, limit: Int) {
  require first <= middle <= last
  require 2 * magnitude(start + slope * first) <= limit,
    2 * magnitude(start + slope * last) <= limit

  claim 2 * magnitude(start + slope * middle) <= limit
}

proof fn gentle_cell_has_small_steps(grid: Grid, column: Int, row: Int) {
  require 0 <= column < grid.x.count - 1, 0 <= row < grid.y.count - 1

  claim if is_gentle(grid, grid.cell(column, row)) { has_small_steps(grid, column, row) }

  if is_gentle(grid, grid.cell(column, row)) {
    gentle_component_has_small_steps(grid, column, row, :east)
    gentle_component_has_small_steps(grid, column, row, :north)
  }
}

// Each change that the code tries is that of a real step, in one of the cell's corners.
proof fn gentle_component_has_small_steps(grid: Grid, column: Int, row: Int, component: Component) {
  require 0 <= column < grid.x.count - 1, 0 <= row < grid.y.count - 1
  require is_gentle(grid, grid.cell(column, row))

  claim Corners.of(grid, column, row, component).has_small_steps()

  corners = Corners.of(grid, column, row, component)
  (width, height) = (corners.width, corners.height)
  gentle_step_is_small(grid, column, row, component, 0, 0, 1, 0)
  gentle_step_is_small(grid, column, row, component, 0, height, 1, height)
  gentle_step_is_small(grid, column, row, component, 0, 0, 0, 1)
  gentle_step_is_small(grid, column, row, component, width, 0, width, 1)
  gentle_step_is_small(grid, column, row, component, 0, 0, 1, 1)
  gentle_step_is_small(grid, column, row, component, width - 1, height - 1, width, height)
  gentle_step_is_small(grid, column, row, component, width - 1, 1, width, 0)
  gentle_step_is_small(grid, column, row, component, 0, height, 1, height - 1)

  // These are the square micrometers that those steps are in.
  steps_from(corners, 0, 0)
  steps_from(corners, 0, height)
  steps_from(corners, width, 0)
  steps_from(corners, width - 1, height - 1)
  steps_from(corners, width - 1, 0)
  steps_from(corners, 0, height - 1)
}

proof fn gentle_step_is_small(
  grid: Grid,
  column: Int,
  row: Int,
  component: Component,
  x: Int,
  y: Int,
  to_x: Int,
  to_y: Int,
) {
  require 0 <= column < grid.x.count - 1, 0 <= row < grid.y.count - 1
  require is_gentle(grid, grid.cell(column, row))
  require Corners.of(grid, column, row, component).has_step(x, y, to_x, to_y)

  claim Corners.of(grid, column, row, component).is_small_step(x, y, to_x, to_y)

  cell = grid.cell(column, row)
  a = Point { x: cell.x.low + x, y: cell.y.low + y }
  b = Point { x: cell.x.low + to_x, y: cell.y.low + to_y }
  prove apart(a, b) == 1 and changes_by_half(grid, a, b)
  corners_give_unrounded(grid, column, row, a, component)
  corners_give_unrounded(grid, column, row, b, component)
}
