// Grids for the tests to share.
import ./grid { Axis, Grid, Shift }
import ./grid_set { GridSet }

// A square grid that shifts every point east by the same amount.
pub fn flat(name: Str, west: Int, south: Int, step: Int, cells: Int, shift: i32 = 0) -> Grid {
  x = Axis.checked(west, step, cells + 1) else panic("the sample is in range")
  y = Axis.checked(south, step, cells + 1) else panic("the sample is in range")
  rows = List.filled(y.count, List.filled(x.count, Shift { x: shift, y: 0 }))
  Grid { name, x, y, rows }
}

pub fn set_of(grids: [Grid]) -> GridSet {
  var set = GridSet.new(grids[0])
  for grid in grids[1..] { set.insert(grid) }
  set
}
