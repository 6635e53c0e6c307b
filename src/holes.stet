// Finds the part of a grid that points use, by cutting out the holes that other grids make in it.
import random
import ./geometry { Point, Rect }
import ./grid { Grid }
import ./grid_set { GridSet, outranks }

// Where other grids outrank this one.
pub fn holes_in(set: GridSet, grid: Grid) -> List<Rect> {
  spec area = set.area_of(grid)

  claim every hole in result {
    not hole.is_empty() and any other in set.grids {
      outranks(other, grid) and hole == area.intersection(other.extent())
    }
  }

  claim every other in set.grids {
    if outranks(other, grid) and not area.intersection(other.extent()).is_empty() {
      result.has(area.intersection(other.extent()))
    }
  }

  var holes = List<Rect>()
  for other in set.grids {
    hole = set.area_of(grid).intersection(other.extent())
    if not hole.is_empty() and outranks(other, grid) { holes.push(hole) }
  }

  holes
}

// Rectangles that have all of the area's points but the holes'.
pub fn without(area: Rect, holes: [Rect]) -> List<Rect> {
  proved require not area.is_empty()

  claim every piece in result {
    not piece.is_empty()
      and area.encloses(piece)
      and every hole in holes { piece.intersection(hole).is_empty() }
  }

  claim every point: Point {
    if area.contains(point) and is_clear_of(point, holes) {
      any piece in result { piece.contains(point) }
    }
  }

  inside = holes.filter(hole => not area.intersection(hole).is_empty())
  if inside.is_empty() { return [area] }
  if inside.any(hole => hole.encloses(area)) { return [] }

  // Each cut runs on until it meets an earlier one. So n holes that are taken along a line can make
  // n² pieces, but at random they make about n log n. The seed is the same in every run.
  var rng = random.new(inside.size), pieces = List<Rect>()
  parts = area.around(inside[rng.below(inside.size)])
  for done, part in parts {
    invariant every point: Point {
      every each in parts[..done] {
        if each.contains(point) and is_clear_of(point, inside) {
          any piece in pieces { piece.contains(point) }
        }
      }
    }

    pieces += without(part, inside)
  }

  pieces
}

pub spec fn is_clear_of(point: Point, holes: [Rect]) -> Bool {
  every hole in holes { not hole.contains(point) }
}
