// Grids for the tests to share.
import random
import ./geometry { Rect, everywhere }
import ./grid { Axis, Grid, Shift }
import ./grid_set { GridSet }

pub const meter = 1_000_000

// A square grid that shifts every point east by the same amount.
pub fn flat(name: Str, west: Int, south: Int, step: Int, cells: Int, shift: i32 = 0) -> Grid {
  x = Axis.checked(west, step, cells + 1) else panic("the sample is in range")
  y = Axis.checked(south, step, cells + 1) else panic("the sample is in range")
  rows = List.filled(y.count, List.filled(x.count, Shift { x: shift, y: 0 }))
  Grid { name, x, y, rows }
}

pub fn rect(west: Int, south: Int, east: Int, north: Int) -> Rect {
  Rect.checked(west, south, east, north) else panic("the sample has an area")
}

pub fn set_of(grids: [Grid], district: Rect = everywhere) -> GridSet {
  var set = GridSet.new(grids[0], district)
  for grid in grids[1..] { set.insert(grid) }
  set
}

pub type Offset = Int where 0 <= it <= 24
pub type Spacing = Int where 1 <= it <= 6
pub type Cells = Int where 1 <= it <= 4

// A grid for a world that's small enough to try every point in.
pub data Sketch {
  west: Offset,
  south: Offset,
  width: Spacing,
  height: Spacing,
  columns: Cells,
  rows: Cells,
}

// Makes a base from 0 to 24 on each axis, with those of the sketches that fit in it. Its shifts are
// random, and its names aren't in the order of its grids. `scale` multiplies every position.
pub fn small_world(sketches: [Sketch], seed: u32, scale: Int = 1) -> GridSet {
  var rng = random.new(seed)
  base_x = Axis { start: 0, step: 8 * scale, count: 4 }
  base_y = Axis { start: 0, step: 12 * scale, count: 3 }
  var set = GridSet.new(random_grid("base", base_x, base_y, edit rng))
  for i, sketch in sketches {
    x = Axis { start: sketch.west * scale, step: sketch.width * scale, count: sketch.columns + 1 }
    y = Axis { start: sketch.south * scale, step: sketch.height * scale, count: sketch.rows + 1 }
    set.insert(random_grid("g{rng.below(10)}-{i}", x, y, edit rng)) catch _ {}
  }

  set
}

pub fn random_grid(name: Str, x: Axis, y: Axis, edit rng: random.Rng) -> Grid {
  rows = List.filled_by(y.count, _ => List.filled_by(x.count, _ => Shift {
    x: i32(rng.below(2_000_000) - 1_000_000),
    y: i32(rng.below(2_000_000) - 1_000_000),
  }))

  Grid { name, x, y, rows }
}

pub type Corner = Int where 0 <= it <= 23
pub type Side = Int where 1 <= it <= 26

// It always shares an area with the small world, and may reach past it.
pub data District { west: Corner, south: Corner, width: Side, height: Side }

pub fn District.rect(self, scale: Int = 1) -> Rect {
  rect(@west * scale, @south * scale, (@west + @width) * scale, (@south + @height) * scale)
}
