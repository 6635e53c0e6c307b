// Mends the jumps along the edges of grids, by giving them the shifts of the grids beyond.
import ./changes { Change }
import ./fading { changes_by_at_most, is_at_most, is_under_width }
import ./geometry { Distance, Point }
import ./grid { Grid, Name }
import ./grid_set { GridSet, have_same_layout, outranks }
import ./meters
import ./ties { find_ties, has_tie_at, is_tied, is_tied_to, ties_ignore_shifts }

part blend_rules

// If there are no names, every grid but the base is blended.
pub data Request { names: List<Text>, limit: Distance, width: Distance = 0 }

pub type Refusal =
  | trimmed
  | unknown_grid(name: Text)
  | base_grid(name: Text)
  | over_limit(grid: Name, correction: Change)
  | shift_too_large(grid: Name, at: Point)

pub Refusal is Shown {
  fn text(self) -> Text {
    match self {
      :trimmed => "it's trimmed, so the real edges of its grids may be gone"
      :unknown_grid(name) => "there's no grid named {name}"
      :base_grid(name) => "grid {name} is the base, which can't be blended"
      :over_limit(grid, correction) =>
        "grid {grid} needs a correction of {meters.short(correction.difference.larger_part())} m "
          + "at {correction.at.short()}, which is over the limit"
      :shift_too_large(grid, at) =>
        "grid {grid} would have a shift at {at.short()} that's too large to store"
    }
  }
}

// The indexes of the grids to blend, in the file's order.
pub fn chosen_grids(set: GridSet, names: [Text]) -> List<Size> {
  claim every at: Size { result.has(at) == is_chosen(set, names, at) }
  claim every later in 0..result.size {
    every earlier in 0..later { result[earlier] < result[later] }
  }

  var chosen = List<Size>()
  for at in 1..set.grids.size {
    invariant every each: Size {
      chosen.has(each) == (each < at and is_chosen(set, names, each))
    }

    if names.is_empty() or names.has(set.grids[at].name) { chosen.push(at) }
  }

  chosen
}

pub fn blend(set: GridSet, request: Request) -> GridSet {
  claim if succeeds { is_blend(result, set, request) }
  claim if not is_allowed(set, request.names) { fails }

  // Grids that already fit are never refused, and never changed.
  claim if is_allowed(set, request.names) and all_fit(set, request.names) {
    succeeds and result == set
  }

  if set.is_trimmed() { fail Refusal.trimmed }
  for name in request.names {
    if name == set.grids[0].name { fail Refusal.base_grid(name) }
    if not set.grids.any(grid => grid.name == name) { fail Refusal.unknown_grid(name) }
  }

  // A node is only tied to a lower-ranked grid, so in this order that one has its final shifts.
  order = lowest_first(set, request.names)
  var blended = copy set
  for done, at in order {
    invariant have_same_layout(blended, set)
    invariant every i in 0..set.grids.size {
      if not order[..done].has(i) { blended.grids[i] == set.grids[i] }
    }

    invariant every i in order[..done] {
      is_blended_grid(blended, blended.grids[i], set.grids[i], request)
    }

    invariant if all_fit(set, request.names) { blended == set }

    spec earlier = blended
    blended.replace_shifts(at, blend_grid(blended, blended.grids[at], request))
    prove every i in order[..done + 1] {
      is_blended_grid(blended, blended.grids[i], set.grids[i], request)
    } by {
      prove not outranks(set.grids[i], set.grids[at])
      stays_blended(earlier, blended, at, blended.grids[i], set.grids[i], request)
    }
  }

  blended
}

fn lowest_first(set: GridSet, names: [Text]) -> List<Size> {
  claim every at: Size { result.has(at) == is_chosen(set, names, at) }
  claim every later in 0..result.size {
    every earlier in 0..later {
      outranks(set.grids[result[later]], set.grids[result[earlier]])
    }
  }

  var order = chosen_grids(set, names)
  order.sort_with((a, b) => outranks(set.grids[b], set.grids[a]))
  order
}

fn blend_grid(set: GridSet, grid: Grid, request: Request) -> Grid {
  claim if succeeds {
    result.has_layout_of(grid) and is_blended_grid(set, result, grid, request)
  }

  claim if fits_surroundings(set, grid) { succeeds and result == grid }

  ties = find_ties(set, grid)
  if ties.max_by(tie => tie.correction.difference.larger_part()) is some(largest)
      and largest.correction.difference.larger_part() > request.limit {
    fail Refusal.over_limit(grid.name, largest.correction)
  }

  blended = fading.corrected(grid, ties, request.width) catch too_large {
    fail Refusal.shift_too_large(grid.name, too_large.at)
  }

  // The same nodes are tied after the blend as before, and each is in `ties`.
  proof ties_ignore_shifts(set, set, grid, blended)
  prove every row in 0..grid.y.count {
    every column in 0..grid.x.count {
      every to in 0..set.grids.size {
        if is_tied_to(set, grid, grid.place_of(column, row), to) {
          has_tie_at(ties, column, row)
            and blended.rows[row][column] == set.grids[to].shift_at(grid.place_of(column, row))
        }
      }
    }
  }

  prove fits_surroundings(set, blended)
  prove keeps_far_nodes(set, blended, grid, request.width)

  // If the grid already fits, every correction is zero, and no node changes by more.
  prove if fits_surroundings(set, grid) { blended == grid } by {
    prove every tie in ties { is_at_most(tie.correction, 0) }
    prove changes_by_at_most(blended, grid, 0)
  }

  blended
}
