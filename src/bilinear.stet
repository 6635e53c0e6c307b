// What interpolation has to give, in terms of cells and areas. Nothing here is compiled.
part of grid

// A point's shift is interpolated bilinearly from its cell's corners, to the nearest micrometer. A
// point on a line is in several cells, and this holds for each, so there's no jump inside a grid.
pub proof fn shift_is_bilinear(
  grid: Grid,
  column: Int,
  row: Int,
  point: Point,
  component: Component,
) {
  require grid.x.cell_has(column, point.x), grid.y.cell_has(row, point.y)

  claim grid.extent().contains(point)
  claim is_rounded(
    grid.shift_at(point).along(component),
    grid.unrounded_in(column, row, point, component),
    grid.x.step * grid.y.step,
  )

  cell_gives_unrounded(grid, column, row, point, component)
  shift_is_rounded(grid, point, component)  // And that's what the code rounds.
}

// A point that's on a node gets exactly that node's shift.
pub proof fn node_is_kept(grid: Grid, column: Int, row: Int, point: Point) {
  require 0 <= column < grid.x.count, 0 <= row < grid.y.count
  require point.x == grid.x.line(column), point.y == grid.y.line(row)

  claim grid.extent().contains(point) and grid.shift_at(point) == grid.rows[row][column]

  bracket_in_cell(grid.x, min(column, grid.x.count - 2), point.x)
  bracket_in_cell(grid.y, min(row, grid.y.count - 2), point.y)
}

pub type Component = east | north

pub spec fn Shift.along(self, component: Component) -> Int {
  if component == :east { @x } else { @y }
}

pub spec fn Axis.line(self, index: Int) -> Int { @start + @step * index }

// A cell has the index of the line that it starts at, and includes both of its lines.
pub spec fn Axis.cell_has(self, cell: Int, position: Int) -> Bool {
  0 <= cell < @count - 1 and @line(cell) <= position <= @line(cell) + @step
}

// The shift that a cell gives a point, unrounded, and times the cell's area.
pub spec fn Grid.unrounded_in(
  self,
  column: Int,
  row: Int,
  point: Point,
  component: Component,
) -> Int {
  require 0 <= column < @x.count - 1, 0 <= row < @y.count - 1

  weighted_corners(
    @rows[row][column].along(component),
    @rows[row][column + 1].along(component),
    @rows[row + 1][column].along(component),
    @rows[row + 1][column + 1].along(component),
    point.x - @x.line(column),
    point.y - @y.line(row),
    @x.step,
    @y.step,
  )
}

// Each corner's weight is the area between the point and the opposite corner.
pub spec fn weighted_corners(
  south_west: Int,
  south_east: Int,
  north_west: Int,
  north_east: Int,
  x: Int,
  y: Int,
  width: Int,
  height: Int,
) -> Int {
  (width - x) * (height - y) * south_west
    + x * (height - y) * south_east
    + (width - x) * y * north_west
    + x * y * north_east
}

// Whether `whole` is the nearest whole number to a fraction, with halves going up.
pub spec fn is_rounded(whole: Int, dividend: Int, divisor: Int) -> Bool {
  -divisor < 2 * (whole * divisor - dividend) <= divisor
}

// The last cell that has a position.
pub spec fn Axis.cell_at(self, position: Int) -> Int {
  require @span().contains(position)

  claim @cell_has(result, position)
  claim position < @line(result) + @step or position == @span().high

  min((position - @start) / @step, @count - 2)
}

// The shift as the code works it out, before it's rounded, and times the area of a cell.
pub spec fn Grid.unrounded_at(self, point: Point, component: Component) -> Int {
  opaque

  require @extent().contains(point)

  column = @x.bracket(point.x)
  row = @y.bracket(point.y)
  weighted_corners(
    @rows[row.before][column.before].along(component),
    @rows[row.before][column.after].along(component),
    @rows[row.after][column.before].along(component),
    @rows[row.after][column.after].along(component),
    column.offset,
    row.offset,
    @x.step,
    @y.step,
  )
}

pub proof fn shift_is_rounded(grid: Grid, point: Point, component: Component) {
  require grid.extent().contains(point)

  claim is_rounded(
    grid.shift_at(point).along(component),
    grid.unrounded_at(point, component),
    grid.x.step * grid.y.step,
  )
}

pub proof fn cell_gives_unrounded(
  grid: Grid,
  column: Int,
  row: Int,
  point: Point,
  component: Component,
) {
  require grid.x.cell_has(column, point.x), grid.y.cell_has(row, point.y)

  claim grid.extent().contains(point)
  claim grid.unrounded_at(point, component) == grid.unrounded_in(column, row, point, component)

  bracket_in_cell(grid.x, column, point.x)
  bracket_in_cell(grid.y, row, point.y)
}

proof fn bracket_in_cell(axis: Axis, cell: Int, position: Int) {
  require axis.cell_has(cell, position)

  claim axis.span().contains(position)
  claim if position == axis.line(cell) + axis.step {
    axis.bracket(position).before == cell + 1 and axis.bracket(position).offset == 0
  } else {
    axis.bracket(position).before == cell
      and axis.bracket(position).offset == position - axis.line(cell)
  }
}
