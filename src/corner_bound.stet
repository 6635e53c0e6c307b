// Why a search may drop a box by its corners alone. Nothing here is compiled.
part of bad_cells

pub spec fn is_in_one_cell(axis: Axis, span: Span) -> Bool {
  span.low <= span.high
    and axis.span().encloses(span)
    and axis.cell_has(axis.cell_at(span.low), span.high)
}

spec fn position(point: Point, component: Component) -> Int {
  if component == :east { point.x } else { point.y }
}

spec fn moved_along(grid: Grid, point: Point, component: Component) -> Int {
  require grid.extent().contains(point)

  position(point, component) + grid.shift_at(point).along(component)
}

spec fn is_between(first: Int, middle: Int, last: Int) -> Bool {
  min(first, last) <= middle <= max(first, last)
}

proof fn nodes_bound_cell(grid: Grid, column: Int, row: Int, point: Point) {
  require grid.x.cell_has(column, point.x), grid.y.cell_has(row, point.y)

  claim grid.extent().contains(point)
  claim surround(moved_corners(grid, column, row), grid.moved(point))

  cell = grid.cell(column, row)
  corners_bound_box(grid, cell, point, :east)
  corners_bound_box(grid, cell, point, :north)
  node_is_kept(grid, column, row, cell.corners()[0])
  node_is_kept(grid, column + 1, row, cell.corners()[1])
  node_is_kept(grid, column, row + 1, cell.corners()[2])
  node_is_kept(grid, column + 1, row + 1, cell.corners()[3])
}

// The point is between two on the box's south and north sides, and each of those is between two
// corners.
proof fn corners_bound_box(grid: Grid, box: Rect, point: Point, component: Component) {
  require is_in_one_cell(grid.x, box.x), is_in_one_cell(grid.y, box.y), box.contains(point)

  spec moved = moved_along(grid, point, component)

  claim any corner in box.corners() { moved_along(grid, corner, component) <= moved }
  claim any corner in box.corners() { moved_along(grid, corner, component) >= moved }

  column = grid.x.cell_at(box.x.low)
  row = grid.y.cell_at(box.y.low)
  corners = box.corners()
  south = Point { x: point.x, y: box.y.low }
  north = Point { x: point.x, y: box.y.high }
  stays_between(grid, column, row, corners[0], south, corners[1], component)
  stays_between(grid, column, row, corners[2], north, corners[3], component)
  stays_between(grid, column, row, south, point, north, component)
}

// A cell takes a line that runs due east or due north to a straight line.
proof fn stays_between(
  grid: Grid,
  column: Int,
  row: Int,
  first: Point,
  middle: Point,
  last: Point,
  component: Component,
) {
  require are_in_line(first, middle, last)
  require grid.x.cell_has(column, first.x), grid.x.cell_has(column, last.x)
  require grid.y.cell_has(row, first.y), grid.y.cell_has(row, last.y)

  claim grid.extent().contains(first) and grid.extent().contains(last)
  claim is_between(
    moved_along(grid, first, component),
    moved_along(grid, middle, component),
    moved_along(grid, last, component),
  )

  shift_is_bilinear(grid, column, row, first, component)
  shift_is_bilinear(grid, column, row, middle, component)
  shift_is_bilinear(grid, column, row, last, component)

  area = grid.x.step * grid.y.step
  before = way(first, middle)
  after = way(middle, last)
  exact_first = position(first, component) * area + grid.unrounded_in(column, row, first, component)
  exact_middle =
    position(middle, component) * area + grid.unrounded_in(column, row, middle, component)
  exact_last = position(last, component) * area + grid.unrounded_in(column, row, last, component)
  unrounded_is_straight(grid, column, row, first, middle, last, component)
  prove bend(
    position(first, component) * area,
    position(middle, component) * area,
    position(last, component) * area,
    before,
    after,
  ) == 0

  if first != last {
    straight_is_between(exact_first, exact_middle, exact_last, before, after)
    rounding_keeps_order(
      moved_along(grid, first, component),
      exact_first,
      moved_along(grid, middle, component),
      exact_middle,
      area,
    )
    rounding_keeps_order(
      moved_along(grid, last, component),
      exact_last,
      moved_along(grid, middle, component),
      exact_middle,
      area,
    )
  }
}

proof fn unrounded_is_straight(
  grid: Grid,
  column: Int,
  row: Int,
  first: Point,
  middle: Point,
  last: Point,
  component: Component,
) {
  require are_in_line(first, middle, last)
  require 0 <= column < grid.x.count - 1, 0 <= row < grid.y.count - 1

  claim bend(
    grid.unrounded_in(column, row, first, component),
    grid.unrounded_in(column, row, middle, component),
    grid.unrounded_in(column, row, last, component),
    way(first, middle),
    way(middle, last),
  ) == 0
}

proof fn straight_is_between(first: Int, middle: Int, last: Int, before: Int, after: Int) {
  require before >= 0, after >= 0, before + after > 0, bend(first, middle, last, before, after) == 0

  claim is_between(first, middle, last)
}

proof fn rounding_keeps_order(a: Int, exact_a: Int, b: Int, exact_b: Int, area: Int) {
  require area > 0, is_rounded(a, exact_a, area), is_rounded(b, exact_b, area)

  claim if exact_a <= exact_b { a <= b }
  claim if exact_a >= exact_b { a >= b }
}
