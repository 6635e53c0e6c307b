// What a blend has to do, and what it has to leave alone. Nothing here is compiled.
part of blending

pub spec fn is_chosen(set: GridSet, names: [Text], at: Int) -> Bool {
  0 < at < set.grids.size and (names.is_empty() or names.has(set.grids[at].name))
}

// Only shifts differ, and only in the chosen grids. Each of those is tied to the grids beyond it as
// they are afterward.
pub spec fn is_blend(after: GridSet, before: GridSet, request: Request) -> Bool {
  have_same_layout(after, before) and every at in 0..before.grids.size {
    if is_chosen(before, request.names, at) {
      is_blended_grid(after, after.grids[at], before.grids[at], request)
    } else {
      after.grids[at] == before.grids[at]
    }
  }
}

spec fn is_blended_grid(set: GridSet, after: Grid, before: Grid, request: Request) -> Bool {
  opaque

  claim if result { fits_surroundings(set, after) }

  after.has_layout_of(before)
    and fits_surroundings(set, after)
    and keeps_far_nodes(set, after, before, request.width)
    and changes_by_at_most(after, before, request.limit)
}

// Each tied node has the shift of the grid that it's tied to.
spec fn fits_surroundings(set: GridSet, grid: Grid) -> Bool {
  every row in 0..grid.y.count {
    every column in 0..grid.x.count {
      every to in 0..set.grids.size {
        if is_tied_to(set, grid, grid.place_of(column, row), to) {
          grid.rows[row][column] == set.grids[to].shift_at(grid.place_of(column, row))
        }
      }
    }
  }
}

// A node only changes if it's tied, or is under the width from one that is.
spec fn keeps_far_nodes(set: GridSet, after: Grid, before: Grid, width: Int) -> Bool {
  require after.has_layout_of(before)

  every row in 0..before.y.count {
    every column in 0..before.x.count {
      if after.rows[row][column] != before.rows[row][column] {
        is_near_a_tied_node(set, before, column, row, width)
      }
    }
  }
}

spec fn is_near_a_tied_node(set: GridSet, grid: Grid, column: Int, row: Int, width: Int) -> Bool {
  any j in 0..grid.y.count {
    any i in 0..grid.x.count {
      is_tied(set, grid, i, j) and is_under_width(grid, column, row, i, j, width)
    }
  }
}

// The set isn't trimmed, and each name is that of a grid other than the base.
spec fn is_allowed(set: GridSet, names: [Text]) -> Bool {
  not set.is_trimmed() and every name in names {
    name != set.grids[0].name and any grid in set.grids { grid.name == name }
  }
}

spec fn all_fit(set: GridSet, names: [Text]) -> Bool {
  every at in 0..set.grids.size {
    if is_chosen(set, names, at) { fits_surroundings(set, set.grids[at]) }
  }
}

// A grid stays blended while one that it doesn't outrank is changed.
proof fn stays_blended(
  earlier: GridSet,
  later: GridSet,
  changed: Size,
  after: Grid,
  before: Grid,
  request: Request,
) {
  require have_same_layout(earlier, later), changed < earlier.grids.size
  require every at in 0..earlier.grids.size {
    at == changed or later.grids[at] == earlier.grids[at]
  }

  require is_blended_grid(earlier, after, before, request),
    not outranks(before, earlier.grids[changed])

  claim is_blended_grid(later, after, before, request)

  ties_ignore_shifts(earlier, later, after, after)
  ties_ignore_shifts(earlier, later, before, before)
  prove every j in 0..before.y.count {
    every i in 0..before.x.count {
      is_tied(earlier, before, i, j) == is_tied(later, before, i, j)
    }
  }

  prove keeps_far_nodes(later, after, before, request.width)
}

// A point converts as it did unless it uses a blended grid, so none outside those grids changes.
// Its first condition is what `blend` claims.
pub proof fn blend_changes_nothing_elsewhere(
  before: GridSet,
  after: GridSet,
  request: Request,
  point: Point,
) {
  require is_blend(after, before, request)
  require if before.locate(point) is some(at) { not is_chosen(before, request.names, at) }

  claim after.convert(point) == before.convert(point)
}

// The second may have any width and limit, and any names that choose the same grids, or fewer. The
// first condition is what `blend` claims.
pub proof fn second_blend_changes_nothing(
  set: GridSet,
  once: GridSet,
  first: Request,
  second: Request,
) {
  require is_blend(once, set, first), is_allowed(set, second.names)
  require every at in 0..set.grids.size {
    if is_chosen(set, second.names, at) { is_chosen(set, first.names, at) }
  }

  // `blend` claims that it doesn't refuse such a set.
  claim is_allowed(once, second.names) and all_fit(once, second.names)
  claim if blend(once, second) returns twice { twice == once }
}
