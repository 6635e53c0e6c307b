// Cuts a set into the rectangles that reversing looks in.
//
// A gentle grid is one patch. Any other is cut around the grids that outrank it, so that what's
// stored under those can't slow a search down, or make it give up. A piece that still has a bad
// cell is cut into tiles, so that one slipped node widens the range of shifts in only a few.
import ./gentle { gentle_unless_steep, has_gentle_cells }
import ./geometry { Point, Rect }
import ./grid { Grid }
import ./grid_set { GridSet, outranks }
import ./holes { holes_in, without }
import ./shift_range { ShiftRange }
import ./slopes { is_gentle, is_in_bad_reach, is_in_reach }
import ./steep_grids { SteepGrid }

// The most cells along a tile's side. A point near a slip is tried against all of a tile's cells.
const tile_cells = 16

// A part of the grid with this index. A tile is taken a cell at a time, since there's a bad cell
// somewhere in the piece that it was cut from, though maybe not in the tile. Any other patch is
// gentle, and is refined as a whole.
pub data Patch { grid: Size, area: Rect, shifts: ShiftRange, is_tile: Bool }

// Every point is in a used patch of the grid that it uses. The hidden patches are what was cut out.
pub data Patches { used: List<Patch>, hidden: List<Patch> }

// This looks at every node.
pub fn Patches.of(set: GridSet) -> Patches {
  claim result.fit(set)
  claim every point: Point {
    if set.locate(point) is some(at) { has_point(result.used, at, point) }
  }

  var patches = Patches { used: [], hidden: [] }
  for at in 0..set.grids.size {
    invariant every point: Point {
      if set.locate(point) is some(used) and used < at { has_point(patches.used, used, point) }
    }

    own = Patches.of_grid(set, at)
    patches.used += own.used
    patches.hidden += own.hidden
  }

  patches
}

fn Patches.of_grid(set: GridSet, at: Size) -> Patches {
  proved require at < set.grids.size

  claim result.fit(set)
  claim every point: Point {
    if set.locate(point) == at { has_point(result.used, at, point) }
  }

  grid = set.grids[at]
  area = set.area_of(grid)

  // Most grids aren't steep, which is several times quicker to tell.
  proof gentle_unless_steep(grid, area)
  if SteepGrid.of(grid) is none or has_gentle_cells(grid, area) {
    whole = Patch { grid: at, area, shifts: ShiftRange.of(grid, area), is_tile: false }
    return Patches { used: [whole], hidden: [] }
  }

  holes = holes_in(set, grid)
  Patches {
    used: patches_over(set, at, without(area, holes)),
    hidden: patches_over(set, at, holes),
  }
}

// Covers some pieces of a grid that has a bad cell.
fn patches_over(set: GridSet, at: Size, pieces: [Rect]) -> List<Patch> {
  proved require at < set.grids.size
  proved require every piece in pieces {
    not piece.is_empty() and set.area_of(set.grids[at]).encloses(piece)
  }

  claim every patch in result {
    patch.grid == at and is_patch(set, patch) and any piece in pieces { piece.encloses(patch.area) }
  }

  claim every point: Point {
    every piece in pieces {
      if piece.contains(point) { has_point(result, at, point) }
    }
  }

  grid = set.grids[at]
  var patches = List<Patch>()
  for piece in pieces {
    needs_tiles = not has_gentle_cells(grid, piece)
    areas: List<Rect> = if needs_tiles {
      piece.tiles(tile_cells * grid.x.step, tile_cells * grid.y.step)
    } else {
      [piece]
    }

    patches += areas.map(area => Patch {
      grid: at,
      area,
      shifts: ShiftRange.of(grid, area),
      is_tile: needs_tiles,
    })
  }

  patches
}

// ## The terms that the claims use

spec fn Patches.fit(self, set: GridSet) -> Bool {
  (every patch in @used { is_used(set, patch) })
    and every patch in @hidden { is_hidden(set, patch) }
}

pub spec fn has_point(patches: [Patch], grid: Size, point: Point) -> Bool {
  any patch in patches { patch.grid == grid and patch.area.contains(point) }
}

pub spec fn is_patch(set: GridSet, patch: Patch) -> Bool {
  patch.grid < set.grids.size
    and not patch.area.is_empty()
    and set.area_of(set.grids[patch.grid]).encloses(patch.area)
    and patch.shifts.covers(set.grids[patch.grid], patch.area)
    and (patch.is_tile or is_gentle(set.grids[patch.grid], patch.area))
}

// A tile has no point of a grid that outranks its own.
pub spec fn is_used(set: GridSet, patch: Patch) -> Bool {
  is_patch(set, patch)
    and (not patch.is_tile or every other in set.grids {
      if outranks(other, set.grids[patch.grid]) {
        patch.area.intersection(other.extent()).is_empty()
      }
    })
}

pub spec fn is_hidden(set: GridSet, patch: Patch) -> Bool {
  is_patch(set, patch) and any other in set.grids {
    outranks(other, set.grids[patch.grid]) and other.extent().encloses(patch.area)
  }
}

// The target is in the reach of a bad cell whose part of the district isn't wholly inside one finer
// grid.
pub spec fn is_in_uncovered_reach(set: GridSet, grid: Grid, target: Point) -> Bool {
  opaque
  any row in 0..grid.y.count - 1 {
    any column in 0..grid.x.count - 1 {
      not is_gentle(grid, grid.cell(column, row))
        and is_in_reach(grid, column, row, target)
        and not is_covered(set, grid, grid.cell(column, row).intersection(set.district))
    }
  }
}

spec fn is_covered(set: GridSet, grid: Grid, area: Rect) -> Bool {
  any finer in set.grids {
    finer.cell_area() < grid.cell_area() and finer.extent().encloses(area)
  }
}

// A finer grid that covered the cell would have a point of the patch.
pub proof fn bad_cell_is_uncovered(set: GridSet, patch: Patch, target: Point) {
  require is_used(set, patch), patch.is_tile

  spec grid = set.grids[patch.grid]

  claim if is_in_bad_reach(grid, patch.area, target) {
    is_in_uncovered_reach(set, grid, target) and is_in_bad_reach(grid, set.district, target)
  }

  prove every row in 0..grid.y.count - 1 {
    every column in 0..grid.x.count - 1 {
      if not grid.cell(column, row).intersection(patch.area).is_empty() {
        not is_covered(set, grid, grid.cell(column, row).intersection(set.district))
      }
    }
  }
}
