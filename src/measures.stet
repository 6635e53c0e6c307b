// How the claims measure numbers, points and shifts. Nothing here is compiled, and the code has
// measures of its own, so that one slip can't change both.
import ./geometry { Point }
import ./grid { Shift }

pub spec fn magnitude(number: Int) -> Int { max(number, -number) }

// The larger of the differences along the two axes.
pub spec fn apart(a: Point, b: Point) -> Int { max(magnitude(a.x - b.x), magnitude(a.y - b.y)) }

// The same for two shifts.
pub spec fn shifts_apart(a: Shift, b: Shift) -> Int {
  max(magnitude(a.x - b.x), magnitude(a.y - b.y))
}
