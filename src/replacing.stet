// Puts resurveys in the place of the grids that have their names.
import ./geometry { Point, Rect }
import ./grid { Grid }
import ./grid_set { GridSet }
import ./patches { holes_in, without }

pub type Refusal = named_twice(grid: Text) | leaves_out(grid: Text, point: Point)

pub Refusal is Shown {
  fn text(self) -> Text {
    match self {
      :named_twice(grid) => "there's more than one grid named {grid}"
      :leaves_out(grid, point) =>
        "the new grid {grid} leaves out {point.short()}, which uses the old one. "
          + "An insert can't change a point outside its grids"
    }
  }
}

// The grids go in one after another. One with a new name is added at the end.
pub fn replace_grids(set: GridSet, given: [Grid]) -> GridSet {
  var replaced = copy set
  for done, grid in given {
    if has_name(given[..done], grid.name) { fail Refusal.named_twice(grid.name) }
    replaced.insert_or_replace(grid)
  }

  // Like any insert, this mustn't change a point outside the grids that were given.
  for at, grid in set.grids {
    if has_name(given, grid.name) and point_left_out(set, at, given) is some(point) {
      fail Refusal.leaves_out(grid.name, point)
    }
  }

  replaced
}

// Finds a point that uses the grid with this index, and is in none of the given grids.
fn point_left_out(set: GridSet, at: Size, given: [Grid]) -> Point? {
  area = set.area_of(set.grids[at])

  // Most resurveys cover the old grid, and need no cutting.
  if given.any(grid => grid.extent().encloses(area)) { return none }

  var holes = holes_in(set, set.grids[at])
  for grid in given {
    hole = area.intersection(grid.extent())
    if not hole.is_empty() { holes.push(hole) }
  }

  // Long holes come first, as in `holes_in`.
  holes.sort_by(hole => -hole.longer_side())
  var pieces: List<Rect> = [area]
  for hole in holes { pieces = without(pieces, hole) }

  piece = try pieces.first()
  Point { x: piece.x.low, y: piece.y.low }
}

fn has_name(grids: [Grid], name: Str) -> Bool { grids.any(grid => grid.name == name) }
