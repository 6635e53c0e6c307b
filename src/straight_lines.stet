// Terms for proofs that follow a value along a line. Nothing here is compiled.
import ./geometry { Point }

// Three points in order, on a line that runs due east or due north.
pub spec fn are_in_line(first: Point, middle: Point, last: Point) -> Bool {
  first.x <= middle.x <= last.x
    and first.y <= middle.y <= last.y
    and (first.x == last.x or first.y == last.y)
}

// How far it is from one point of such a line to a later one.
pub spec fn way(from: Point, to: Point) -> Int { to.x - from.x + to.y - from.y }

// How far the middle of three values is from the straight line between the others, times that
// line's length.
pub spec fn bend(first: Int, middle: Int, last: Int, before: Int, after: Int) -> Int {
  (before + after) * middle - after * first - before * last
}
