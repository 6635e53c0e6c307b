// How fast a grid's shift changes from place to place. Nothing here is compiled.
//
// There are two limits. A grid is *steep* if two neighboring nodes differ by over a quarter of the
// distance between them, and `check` reports that. An area is *gentle* if its shift nowhere changes
// by over half of the distance, which refinement needs, and a cell that isn't gentle is *bad*. Only
// a steep grid can have a bad cell, but it needn't have one.
import ./geometry { Point, Rect }
import ./grid { Component, Grid, is_rounded, shift_is_rounded }
import ./measures { apart, magnitude, shifts_apart }

pub spec fn is_steep(grid: Grid) -> Bool {
  any row in 0..grid.y.count {
    any column in 0..grid.x.count { starts_steep_pair(grid, column, row) }
  }
}

// The next node east, or the next one north, differs from this one by over a quarter of the
// distance between them.
pub spec fn starts_steep_pair(grid: Grid, column: Int, row: Int) -> Bool {
  require 0 <= column < grid.x.count, 0 <= row < grid.y.count

  (column < grid.x.count - 1
      and 4 * shifts_apart(grid.rows[row][column + 1], grid.rows[row][column]) > grid.x.step)
    or (row < grid.y.count - 1
      and 4 * shifts_apart(grid.rows[row + 1][column], grid.rows[row][column]) > grid.y.step)
}

// Before rounding, the shift changes by at most half of the distance between any two points.
pub spec fn is_gentle(grid: Grid, area: Rect) -> Bool {
  opaque

  require grid.extent().encloses(area)

  every a: Point {
    every b: Point {
      if area.contains(a) and area.contains(b) { changes_by_half(grid, a, b) }
    }
  }
}

pub spec fn changes_by_half(grid: Grid, a: Point, b: Point) -> Bool {
  require grid.extent().contains(a), grid.extent().contains(b)

  2 * max(unrounded_change(grid, a, b, :east), unrounded_change(grid, a, b, :north))
    <= apart(a, b) * (grid.x.step * grid.y.step)
}

// Like `unrounded_at`, this is times the area of a cell.
spec fn unrounded_change(grid: Grid, a: Point, b: Point, component: Component) -> Int {
  require grid.extent().contains(a), grid.extent().contains(b)

  magnitude(grid.unrounded_at(a, component) - grid.unrounded_at(b, component))
}

// Some bad cell that has a point of `area` has the target in its reach.
pub spec fn is_in_bad_reach(grid: Grid, area: Rect, target: Point) -> Bool {
  opaque
  any row in 0..grid.y.count - 1 {
    any column in 0..grid.x.count - 1 {
      not grid.cell(column, row).intersection(area).is_empty()
        and not is_gentle(grid, grid.cell(column, row))
        and is_in_reach(grid, column, row, target)
    }
  }
}

pub proof fn bad_reach_is_kept(grid: Grid, part: Rect, whole: Rect, target: Point) {
  require whole.encloses(part)

  claim if is_in_bad_reach(grid, part, target) { is_in_bad_reach(grid, whole, target) }
}

// A cell's reach is the rectangle around its four corners, each moved by its own shift, plus a
// millimeter all round.
pub spec fn is_in_reach(grid: Grid, column: Int, row: Int, target: Point) -> Bool {
  require 0 <= column < grid.x.count - 1, 0 <= row < grid.y.count - 1

  is_among_corners(grid, column, row, :east, target.x)
    and is_among_corners(grid, column, row, :north, target.y)
}

spec fn is_among_corners(
  grid: Grid,
  column: Int,
  row: Int,
  component: Component,
  position: Int,
) -> Bool {
  require 0 <= column < grid.x.count - 1, 0 <= row < grid.y.count - 1

  a = moved_node(grid, column, row, component)
  b = moved_node(grid, column + 1, row, component)
  c = moved_node(grid, column, row + 1, component)
  d = moved_node(grid, column + 1, row + 1, component)
  min(min(a, b), min(c, d)) - 1000 <= position <= max(max(a, b), max(c, d)) + 1000
}

spec fn moved_node(grid: Grid, column: Int, row: Int, component: Component) -> Int {
  require 0 <= column < grid.x.count, 0 <= row < grid.y.count

  place = if component == :east { grid.x.line(column) } else { grid.y.line(row) }
  place + grid.rows[row][column].along(component)
}

pub proof fn rounded_shift_is_gentle(grid: Grid, area: Rect, a: Point, b: Point) {
  require grid.extent().encloses(area), is_gentle(grid, area), area.contains(a), area.contains(b)

  claim 2 * shifts_apart(grid.shift_at(a), grid.shift_at(b)) <= apart(a, b) + 1

  rounded_component_is_gentle(grid, a, b, :east)
  rounded_component_is_gentle(grid, a, b, :north)
}

proof fn rounded_component_is_gentle(grid: Grid, a: Point, b: Point, component: Component) {
  require grid.extent().contains(a), grid.extent().contains(b), changes_by_half(grid, a, b)

  claim 2 * magnitude(grid.shift_at(a).along(component) - grid.shift_at(b).along(component))
    <= apart(a, b) + 1

  // Each end is rounded by at most half a micrometer.
  shift_is_rounded(grid, a, component)
  shift_is_rounded(grid, b, component)
  rounding_adds_little(
    grid.shift_at(a).along(component),
    grid.unrounded_at(a, component),
    grid.shift_at(b).along(component),
    grid.unrounded_at(b, component),
    grid.x.step * grid.y.step,
    apart(a, b),
  )
}

proof fn rounding_adds_little(
  a: Int,
  exact_a: Int,
  b: Int,
  exact_b: Int,
  area: Int,
  distance: Int,
) {
  require area > 0, is_rounded(a, exact_a, area), is_rounded(b, exact_b, area)
  require 2 * magnitude(exact_a - exact_b) <= distance * area

  claim 2 * magnitude(a - b) <= distance + 1
}
