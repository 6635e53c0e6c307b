// Why it's enough to measure a jump on the lines of the two grids. Nothing here is compiled.
import ./geometry { Distance, Point }
import ./grid { Component, Grid, cell_gives_unrounded, is_rounded, shift_is_rounded }
import ./measures { magnitude }
import ./straight_lines { are_in_line, bend, way }

// Whether two grids' shifts at a point are more than `limit` apart, in a straight line.
pub spec fn differ_by_over(grid: Grid, neighbor: Grid, point: Point, limit: Int) -> Bool {
  require grid.extent().contains(point), neighbor.extent().contains(point)

  not is_within(gap(grid, neighbor, point, :east), gap(grid, neighbor, point, :north), limit)
}

spec fn gap(grid: Grid, neighbor: Grid, point: Point, component: Component) -> Int {
  require grid.extent().contains(point), neighbor.extent().contains(point)

  grid.shift_at(point).along(component) - neighbor.shift_at(point).along(component)
}

spec fn is_within(x: Int, y: Int, length: Int) -> Bool { x * x + y * y <= length * length }

// Both are in the cell that `middle` is in.
pub spec fn share_cell(grid: Grid, first: Point, middle: Point, last: Point) -> Bool {
  grid.extent().contains(middle)
    and grid.x.cell_has(grid.x.cell_at(middle.x), first.x)
    and grid.x.cell_has(grid.x.cell_at(middle.x), last.x)
    and grid.y.cell_has(grid.y.cell_at(middle.y), first.y)
    and grid.y.cell_has(grid.y.cell_at(middle.y), last.y)
}

// Where no line of either grid is crossed, a jump is largest at an end, but for rounding. That adds
// up to 2 micrometers along each axis, and so less than 3 in all.
pub proof fn jump_is_largest_at_an_end(
  grid: Grid,
  neighbor: Grid,
  first: Point,
  middle: Point,
  last: Point,
  limit: Distance,
) {
  require are_in_line(first, middle, last)
  require share_cell(grid, first, middle, last), share_cell(neighbor, first, middle, last)
  require grid.extent().contains(first), grid.extent().contains(last)
  require neighbor.extent().contains(first), neighbor.extent().contains(last)
  require not differ_by_over(grid, neighbor, first, limit),
    not differ_by_over(grid, neighbor, last, limit)

  claim not differ_by_over(grid, neighbor, middle, limit + 3)

  if first != last {
    shift_is_nearly_linear(grid, first, middle, last, :east)
    shift_is_nearly_linear(grid, first, middle, last, :north)
    shift_is_nearly_linear(neighbor, first, middle, last, :east)
    shift_is_nearly_linear(neighbor, first, middle, last, :north)
    near_mix_is_within(
      gap(grid, neighbor, first, :east),
      gap(grid, neighbor, first, :north),
      gap(grid, neighbor, middle, :east),
      gap(grid, neighbor, middle, :north),
      gap(grid, neighbor, last, :east),
      gap(grid, neighbor, last, :north),
      way(first, middle),
      way(middle, last),
      limit,
    )
  }
}

proof fn shift_is_nearly_linear(
  grid: Grid,
  first: Point,
  middle: Point,
  last: Point,
  component: Component,
) {
  require are_in_line(first, middle, last), share_cell(grid, first, middle, last)

  claim grid.extent().contains(first) and grid.extent().contains(last)
  claim magnitude(
    bend(
      grid.shift_at(first).along(component),
      grid.shift_at(middle).along(component),
      grid.shift_at(last).along(component),
      way(first, middle),
      way(middle, last),
    )
  ) <= way(first, last)

  column = grid.x.cell_at(middle.x)
  row = grid.y.cell_at(middle.y)
  cell_gives_unrounded(grid, column, row, first, component)
  cell_gives_unrounded(grid, column, row, middle, component)
  cell_gives_unrounded(grid, column, row, last, component)

  // Before they're rounded, the three shifts are on a straight line.
  shift_is_rounded(grid, first, component)
  shift_is_rounded(grid, middle, component)
  shift_is_rounded(grid, last, component)
  prove bend(
    grid.unrounded_in(column, row, first, component),
    grid.unrounded_in(column, row, middle, component),
    grid.unrounded_in(column, row, last, component),
    way(first, middle),
    way(middle, last),
  ) == 0

  rounding_bends_little(
    grid.shift_at(first).along(component),
    grid.shift_at(middle).along(component),
    grid.shift_at(last).along(component),
    grid.unrounded_in(column, row, first, component),
    grid.unrounded_in(column, row, middle, component),
    grid.unrounded_in(column, row, last, component),
    way(first, middle),
    way(middle, last),
    grid.x.step * grid.y.step,
  )
}

proof fn rounding_bends_little(
  first: Int,
  middle: Int,
  last: Int,
  exact_first: Int,
  exact_middle: Int,
  exact_last: Int,
  before: Int,
  after: Int,
  area: Int,
) {
  require area > 0,
    before >= 0,
    after >= 0,
    bend(exact_first, exact_middle, exact_last, before, after) == 0
  require is_rounded(first, exact_first, area),
    is_rounded(middle, exact_middle, area),
    is_rounded(last, exact_last, area)

  claim magnitude(bend(first, middle, last, before, after)) <= before + after

  scale_bounds(2 * (first * area - exact_first), area, after)
  scale_bounds(2 * (middle * area - exact_middle), area, before + after)
  scale_bounds(2 * (last * area - exact_last), area, before)
}

proof fn scale_bounds(number: Int, limit: Int, factor: Int) {
  require -limit <= number <= limit, factor >= 0

  claim -limit * factor <= number * factor <= limit * factor
}

proof fn near_mix_is_within(
  first_x: Int,
  first_y: Int,
  x: Int,
  y: Int,
  last_x: Int,
  last_y: Int,
  before: Int,
  after: Int,
  limit: Int,
) {
  require before >= 0, after >= 0, before + after > 0, limit >= 0
  require is_within(first_x, first_y, limit), is_within(last_x, last_y, limit)
  require magnitude(bend(first_x, x, last_x, before, after)) <= 2 * (before + after)
  require magnitude(bend(first_y, y, last_y, before, after)) <= 2 * (before + after)

  claim is_within(x, y, limit + 3)

  length = before + after
  bend_x = bend(first_x, x, last_x, before, after)
  bend_y = bend(first_y, y, last_y, before, after)

  // A mix of the two ends is within the limit, and the bend adds less than 3 to that.
  scaling_keeps_within(first_x, first_y, limit, after)
  scaling_keeps_within(last_x, last_y, limit, before)
  triangle(
    after * first_x,
    after * first_y,
    after * limit,
    before * last_x,
    before * last_y,
    before * limit,
  )
  square_grows(bend_x, 2 * length)
  square_grows(bend_y, 2 * length)
  triangle(
    after * first_x + before * last_x,
    after * first_y + before * last_y,
    after * limit + before * limit,
    bend_x,
    bend_y,
    3 * length,
  )
  scaling_keeps_within(x, y, limit + 3, length)
}

proof fn scaling_keeps_within(x: Int, y: Int, length: Int, factor: Int) {
  require factor >= 0

  claim is_within(factor * x, factor * y, factor * length)
    == (factor == 0 or is_within(x, y, length))
}

proof fn square_grows(number: Int, limit: Int) {
  require magnitude(number) <= limit

  claim number * number <= limit * limit
}

// The triangle inequality, by way of Cauchy and Schwarz.
proof fn triangle(a_x: Int, a_y: Int, a: Int, b_x: Int, b_y: Int, b: Int) {
  require a >= 0, b >= 0, is_within(a_x, a_y, a), is_within(b_x, b_y, b)

  claim is_within(a_x + b_x, a_y + b_y, a + b)

  dot = a_x * b_x + a_y * b_y
  cross = a_x * b_y - a_y * b_x
  product_grows(a_x * a_x + a_y * a_y, b_x * b_x + b_y * b_y, a * a, b * b)
  mul_nonnegative(magnitude(cross), magnitude(cross))
  prove dot * dot + cross * cross <= (a * b) * (a * b)
  root_grows(dot, a * b)
}

proof fn root_grows(number: Int, limit: Int) {
  require limit >= 0, number * number <= limit * limit

  claim number <= limit
}
