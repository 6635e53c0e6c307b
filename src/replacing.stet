// Puts resurveys in the place of the grids that have their names.
import ./geometry { Point, Rect }
import ./grid { Grid }
import ./grid_set { GridSet }
import ./holes { holes_in, is_clear_of, without }

pub type Refusal =
  | named_twice(grid: Text)
  | leaves_out(grid: Text, point: Point)
  | unused(grid: Text)

pub Refusal is Shown {
  fn text(self) -> Text {
    match self {
      :named_twice(grid) => "there's more than one grid named {grid}"
      :leaves_out(grid, point) =>
        "the new grid {grid} leaves out {point.short()}, which uses the old one. "
          + "An insert can't change a point outside its grids"
      :unused(grid) => "there's no grid {grid} to replace, and no point would use it as a new one"
    }
  }
}

// The grids go in one after another. One with a new name is added at the end.
pub fn replace_grids(set: GridSet, given: [Grid]) -> GridSet {
  claim if succeeds { is_replaced(result, set, given) }
  claim if not are_allowed(set, given) { fails }

  // This is the harm that an insert mustn't do.
  claim if succeeds { keeps_points_outside(result, set, given) }

  // No grid is added in vain.
  claim if succeeds { uses_added_grids(result, set) }

  // Grids that are already there are never refused, and change nothing.
  claim if are_allowed(set, given) and every grid in given { set.grids.has(grid) } {
    succeeds and result == set
  }

  var replaced = copy set
  for done, grid in given {
    invariant is_replaced(replaced, set, given[..done]) and are_allowed(set, given[..done])
    invariant if every each in given { set.grids.has(each) } { replaced == set }

    if has_name(given[..done], grid.name) { fail Refusal.named_twice(grid.name) }
    replaced.insert_or_replace(grid)
  }

  // Like any insert, this mustn't change a point outside the grids that were given.
  for at, grid in set.grids {
    invariant every point: Point {
      if set.locate(point) is some(used) and used < at and is_outside(point, given) {
        not is_named(set.grids[used], given)
      }
    }

    if has_name(given, grid.name) and point_using(set, at, outside: given) is some(point) {
      fail Refusal.leaves_out(grid.name, point)
    }
  }

  // A grid that's added under finer ones is most likely a resurvey whose name was mistyped.
  for at in set.grids.size..replaced.grids.size {
    if point_using(replaced, at, outside: []) is none {
      fail Refusal.unused(replaced.grids[at].name)
    }
  }

  prove every point: Point {
    if is_outside(point, given) { replaced.convert(point) == set.convert(point) }
  } by {
    keeps_conversion(replaced, set, given, point)
  }

  replaced
}

// Finds a point that uses the grid with this index, and is outside all of some grids.
fn point_using(set: GridSet, at: Size, outside: [Grid]) -> Point? {
  proved require at < set.grids.size

  claim if result is some(point) { set.locate(point) == at and is_outside(point, outside) }
  claim every point: Point {
    if set.locate(point) == at and is_outside(point, outside) { result is not none }
  }

  area = set.area_of(set.grids[at])

  // Most resurveys cover the old grid, and need no cutting.
  if outside.any(grid => grid.extent().encloses(area)) { return none }

  holes = holes_in(set, set.grids[at])
    + outside.map(grid => area.intersection(grid.extent())).filter(hole => not hole.is_empty())

  // What the holes leave is exactly what's wanted.
  prove every point: Point {
    if area.contains(point) {
      is_clear_of(point, holes) == (set.locate(point) == at and is_outside(point, outside))
    }
  }

  clear_point(area, holes)
}

// Finds a point of the area that's in none of the holes. It cuts the area twice: once to learn
// what's clear, and once to choose a point of that.
fn clear_point(area: Rect, holes: [Rect]) -> Point? {
  proved require not area.is_empty()

  claim if result is some(point) { area.contains(point) and is_clear_of(point, holes) }
  claim every point: Point {
    if area.contains(point) and is_clear_of(point, holes) { result is not none }
  }

  // This cuts in a random order, which is quick even for a long line of holes.
  clear = without(area, holes)
  if clear.is_empty() { return none }

  // A corner of one of those pieces would be clear too, but a refusal prints this point, and it
  // mustn't depend on the luck of that order. So this goes around the longest holes first, on the
  // first side that has anything clear. Knowing what's clear saves it from ever turning back.
  ordered = holes.sorted_by(hole => -hole.longer_side())
  var piece = area
  for done, hole in ordered {
    invariant not piece.is_empty() and area.encloses(piece)
    invariant every cut in ordered[..done] { piece.intersection(cut).is_empty() }

    if piece.intersection(hole).is_empty() { continue }
    piece = piece.around(hole)
        .first_where(part => clear.any(each => not each.intersection(part).is_empty()))
      else panic("what's clear in the piece is outside the hole")
  }

  Point { x: piece.x.low, y: piece.y.low }
}

fn has_name(grids: [Grid], name: Str) -> Bool { grids.any(grid => grid.name == name) }

// ## The proof that a second replace changes nothing

// This is the proof of that rule in NOTES.md, so keep it, though nothing calls it. Its claim holds
// for every set and all grids: if the first replace isn't refused, the second isn't either, and
// gives the same set. It's public so that it's proved without a caller. A `proof fn` could only say
// that the second isn't refused if `replace_grids` were also proved never to panic.
pub fn second_replace_changes_nothing(set: GridSet, given: [Grid]) -> Bool {
  claim succeeds and result

  once = replace_grids(set, given) catch _ { return true }
  replace_grids(once, given) == once
}

// ## The terms that the claims use

// Each given grid is there, the others are unchanged, and the new names follow in their order.
pub spec fn is_replaced(after: GridSet, before: GridSet, given: [Grid]) -> Bool {
  after.district == before.district
    and after.grids.size >= before.grids.size
    and (every grid in given { after.grids.has(grid) })
    and (every at, grid in before.grids {
      after.grids[at].name == grid.name and (is_named(grid, given) or after.grids[at] == grid)
    })
    and after.grids[before.grids.size..] == given.filter(grid => not is_named(grid, before.grids))
}

pub spec fn keeps_points_outside(after: GridSet, before: GridSet, given: [Grid]) -> Bool {
  every point: Point {
    if is_outside(point, given) { after.convert(point) == before.convert(point) }
  }
}

// Some point uses each grid that has a new name.
pub spec fn uses_added_grids(after: GridSet, before: GridSet) -> Bool {
  every at, grid in after.grids {
    is_named(grid, before.grids) or any point: Point { after.locate(point) == at }
  }
}

spec fn is_named(grid: Grid, others: [Grid]) -> Bool {
  any other in others { other.name == grid.name }
}

// None has the base's name, and no two have the same.
spec fn are_allowed(set: GridSet, given: [Grid]) -> Bool {
  every at, grid in given {
    grid.name != set.grids[0].name and every earlier in 0..at { given[earlier].name != grid.name }
  }
}

spec fn is_outside(point: Point, grids: [Grid]) -> Bool {
  every grid in grids { not grid.extent().contains(point) }
}

proof fn keeps_conversion(after: GridSet, before: GridSet, given: [Grid], point: Point) {
  require is_replaced(after, before, given), is_outside(point, given)
  require if before.locate(point) is some(at) { not is_named(before.grids[at], given) }

  claim after.convert(point) == before.convert(point)

  // The point's grid is still there, and only the given grids are new, so none can win it.
  prove every at, grid in after.grids {
    given.has(grid) or (at < before.grids.size and grid == before.grids[at])
  }

  prove after.locate(point) == before.locate(point)
}
