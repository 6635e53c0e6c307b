// Mends the jumps along the edges of grids, by giving them the shifts of the grids beyond.
import ./changes { Change }
import ./fading
import ./geometry { Distance, Point }
import ./grid { Grid, Name }
import ./grid_set { GridSet, outranks }
import ./meters
import ./ties { find_ties }

// If there are no names, every grid but the base is blended.
pub data Request { names: List<Text>, limit: Distance, width: Distance = 0 }

pub type Refusal =
  | trimmed
  | unknown_grid(name: Text)
  | base_grid(name: Text)
  | over_limit(grid: Name, correction: Change)
  | shift_too_large(grid: Name, at: Point)

pub Refusal is Shown {
  fn text(self) -> Text {
    match self {
      :trimmed => "it's trimmed, so the real edges of its grids may be gone"
      :unknown_grid(name) => "there's no grid named {name}"
      :base_grid(name) => "grid {name} is the base, which can't be blended"
      :over_limit(grid, correction) =>
        "grid {grid} needs a correction of {meters.short(correction.size())} m "
          + "at {correction.at.short()}, which is over the limit"
      :shift_too_large(grid, at) =>
        "grid {grid} would have a shift at {at.short()} that's too large to store"
    }
  }
}

// The indexes of the grids to blend, in the file's order.
pub fn chosen_grids(set: GridSet, names: [Text]) -> List<Size> {
  var chosen = List<Size>()
  for at in 1..set.grids.size {
    if names.is_empty() or names.has(set.grids[at].name) { chosen.push(at) }
  }

  chosen
}

pub fn blend(set: GridSet, request: Request) -> GridSet {
  if set.is_trimmed() { fail Refusal.trimmed }
  for name in request.names {
    if name == set.grids[0].name { fail Refusal.base_grid(name) }
    if not set.grids.any(grid => grid.name == name) { fail Refusal.unknown_grid(name) }
  }

  // A node is only tied to a lower-ranked grid, so in this order that one has its final shifts.
  var order = chosen_grids(set, request.names)
  order.sort_with((a, b) => outranks(set.grids[b], set.grids[a]))

  var blended = copy set
  for at in order {
    blended.replace_shifts(at, blend_grid(blended, blended.grids[at], request))
  }

  blended
}

fn blend_grid(set: GridSet, grid: Grid, request: Request) -> Grid {
  ties = find_ties(set, grid)
  if ties.max_by(tie => tie.correction.size()) is some(largest)
      and largest.correction.size() > request.limit {
    fail Refusal.over_limit(grid.name, largest.correction)
  }

  fading.corrected(grid, ties, request.width) catch too_large {
    fail Refusal.shift_too_large(grid.name, too_large.at)
  }
}
