// Puts resurveys in the place of the grids that have their names.
import ./grid { Grid }
import ./grid_set { GridSet }

pub type Refusal = named_twice(grid: Text)

pub Refusal is Shown {
  fn text(self) -> Text {
    match self {
      :named_twice(grid) => "there's more than one grid named {grid}"
    }
  }
}

// The grids go in one after another. One with a new name is added at the end.
pub fn replace_grids(set: GridSet, given: [Grid]) -> GridSet {
  var replaced = copy set
  for done, grid in given {
    if has_name(given[..done], grid.name) { fail Refusal.named_twice(grid.name) }
    replaced.insert_or_replace(grid)
  }

  replaced
}

fn has_name(grids: [Grid], name: Str) -> Bool { grids.any(grid => grid.name == name) }
