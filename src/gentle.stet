// Tells from its nodes whether a grid is gentle, so that refinement can be trusted in it.
import ./geometry { Point, Rect }
import ./grid { Component, Grid, Shift, Step, cell_gives_unrounded, weighted_corners }
import ./measures { apart, magnitude }
import ./slopes { changes_by_half, is_gentle, is_in_bad_reach, is_steep }

part unit_steps

// Looks at the whole of each cell that has a point of `area`.
pub fn has_gentle_cells(grid: Grid, area: Rect) -> Bool {
  proved require not area.is_empty(), grid.extent().encloses(area)

  claim if result { is_gentle(grid, area) } else { not is_gentle(grid, grid.extent()) }

  rows = grid.y.cells_over(area.y)
  columns = grid.x.cells_over(area.x)
  for row in rows.first..rows.end {
    for column in columns.first..columns.end {
      if not is_gentle_cell(grid, column, row) { return false }
    }
  }

  proof small_steps_are_gentle(grid, area)
  true
}

pub fn is_gentle_cell(grid: Grid, column: Int, row: Int) -> Bool {
  require 0 <= column < grid.x.count - 1, 0 <= row < grid.y.count - 1

  claim result == is_gentle(grid, grid.cell(column, row))
  claim result == has_small_steps(grid, column, row)

  proof gentle_cell_has_small_steps(grid, column, row)
  proof cell_with_small_steps_is_gentle(grid, column, row)

  // Most cells have no steep pair of corners, which is several times quicker to tell.
  east = Corners.of(grid, column, row, :east)
  north = Corners.of(grid, column, row, :north)
  if not east.has_steep_pair() and not north.has_steep_pair() {
    proof steps_are_small_unless_steep(east)
    proof steps_are_small_unless_steep(north)
    return true
  }

  has_small_steps(grid, column, row)
}

// Whether no step of a micrometer within a cell changes the unrounded shift by over half of that.
fn has_small_steps(grid: Grid, column: Int, row: Int) -> Bool {
  require 0 <= column < grid.x.count - 1, 0 <= row < grid.y.count - 1

  Corners.of(grid, column, row, :east).has_small_steps()
    and Corners.of(grid, column, row, :north).has_small_steps()
}

// One component of the shifts at a cell's four corners, and the cell's size.
data Corners {
  south_west: i32,
  south_east: i32,
  north_west: i32,
  north_east: i32,
  width: Step,
  height: Step,
}

fn Corners.of(grid: Grid, column: Int, row: Int, component: Component) -> Corners {
  require 0 <= column < grid.x.count - 1, 0 <= row < grid.y.count - 1

  Corners {
    south_west: pick(grid.rows[row][column], component),
    south_east: pick(grid.rows[row][column + 1], component),
    north_west: pick(grid.rows[row + 1][column], component),
    north_east: pick(grid.rows[row + 1][column + 1], component),
    width: grid.x.step,
    height: grid.y.step,
  }
}

fn pick(shift: Shift, component: Component) -> i32 {
  if component == :east { shift.x } else { shift.y }
}

fn Corners.has_steep_pair(self) -> Bool {
  4 * (Int(@south_east) - @south_west).abs() > @width
    or 4 * (Int(@north_east) - @north_west).abs() > @width
    or 4 * (Int(@north_west) - @south_west).abs() > @height
    or 4 * (Int(@north_east) - @south_east).abs() > @height
}

// What a step changes varies evenly across the cell, by `twist` for each micrometer, so it's enough
// to try each direction at its two extremes. All of these are times the cell's area.
fn Corners.has_small_steps(self) -> Bool {
  east = (i128(@south_east) - @south_west) * @height
  north = (i128(@north_west) - @south_west) * @width
  twist = i128(@north_east) - @north_west - @south_east + @south_west
  area = i128(@width) * @height
  is_small(east, area)
    and is_small(east + twist * @height, area)
    and is_small(north, area)
    and is_small(north + twist * @width, area)
    and is_small(east + north + twist, area)
    and is_small(east + north + twist * (@width + @height - 1), area)
    and is_small(east - north + twist * (1 - @width), area)
    and is_small(east - north + twist * (@height - 1), area)
}

fn is_small(change: i128, area: i128) -> Bool { -area <= 2 * change <= area }
