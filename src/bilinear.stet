// What interpolation has to give, in terms of cells and areas. Nothing here is compiled.
part of grid

// A point's shift is the bilinear blend of its cell's corners, to the nearest micrometer. A point
// on a line is in several cells, and this holds for each, so there's no jump inside a grid.
pub proof fn shift_is_bilinear(
  grid: Grid,
  column: Int,
  row: Int,
  point: Point,
  component: Component,
) {
  require grid.x.cell_has(column, point.x), grid.y.cell_has(row, point.y)

  claim grid.extent().contains(point)
  claim is_rounded(
    grid.shift_at(point).along(component),
    grid.blend_in(column, row, point, component),
    grid.x.step * grid.y.step,
  )

  bracket_in_cell(grid.x, column, point.x)
  bracket_in_cell(grid.y, row, point.y)
  across = grid.x.bracket(point.x)
  up = grid.y.bracket(point.y)
  blended = weighted_corners(
    grid.rows[up.before][across.before].along(component),
    grid.rows[up.before][across.after].along(component),
    grid.rows[up.after][across.before].along(component),
    grid.rows[up.after][across.after].along(component),
    across.offset,
    up.offset,
    grid.x.step,
    grid.y.step,
  )
  prove is_rounded(grid.shift_at(point).along(component), blended, grid.x.step * grid.y.step) by {
    cases component
  }

  // On a line, the code leaves out the corners whose weight is 0.
  prove blended == grid.blend_in(column, row, point, component) by {
    cases point.x == grid.x.line(column)
    cases point.x == grid.x.line(column) + grid.x.step
    cases point.y == grid.y.line(row)
    cases point.y == grid.y.line(row) + grid.y.step
  }
}

// A point that's on a node gets exactly that node's shift.
pub proof fn node_is_kept(grid: Grid, column: Int, row: Int, point: Point) {
  require 0 <= column < grid.x.count, 0 <= row < grid.y.count
  require point.x == grid.x.line(column), point.y == grid.y.line(row)

  claim grid.extent().contains(point) and grid.shift_at(point) == grid.rows[row][column]

  bracket_in_cell(grid.x, min(column, grid.x.count - 2), point.x)
  bracket_in_cell(grid.y, min(row, grid.y.count - 2), point.y)
}

pub type Component = east | north

pub spec fn Shift.along(self, component: Component) -> Int {
  if component == :east { @x } else { @y }
}

pub spec fn Axis.line(self, index: Int) -> Int { @start + @step * index }

// A cell has the index of the line that it starts at, and includes both of its lines.
pub spec fn Axis.cell_has(self, cell: Int, position: Int) -> Bool {
  0 <= cell < @count - 1 and @line(cell) <= position <= @line(cell) + @step
}

// The shift that a cell gives a point, unrounded, and times the cell's area.
pub spec fn Grid.blend_in(self, column: Int, row: Int, point: Point, component: Component) -> Int {
  require 0 <= column < @x.count - 1, 0 <= row < @y.count - 1

  weighted_corners(
    @rows[row][column].along(component),
    @rows[row][column + 1].along(component),
    @rows[row + 1][column].along(component),
    @rows[row + 1][column + 1].along(component),
    point.x - @x.line(column),
    point.y - @y.line(row),
    @x.step,
    @y.step,
  )
}

// Each corner's weight is the area between the point and the opposite corner.
pub spec fn weighted_corners(
  south_west: Int,
  south_east: Int,
  north_west: Int,
  north_east: Int,
  x: Int,
  y: Int,
  width: Int,
  height: Int,
) -> Int {
  (width - x) * (height - y) * south_west
    + x * (height - y) * south_east
    + (width - x) * y * north_west
    + x * y * north_east
}

// Whether `whole` is the nearest whole number to a fraction, with halves going up.
pub spec fn is_rounded(whole: Int, dividend: Int, divisor: Int) -> Bool {
  -divisor < 2 * (whole * divisor - dividend) <= divisor
}

proof fn bracket_in_cell(axis: Axis, cell: Int, position: Int) {
  require axis.cell_has(cell, position)

  claim axis.span().contains(position)
  claim if position == axis.line(cell) + axis.step {
    axis.bracket(position).before == cell + 1 and axis.bracket(position).offset == 0
  } else {
    axis.bracket(position).before == cell
      and axis.bracket(position).offset == position - axis.line(cell)
  }
}
