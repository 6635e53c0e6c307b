// How far a blend moves the shifts of nodes.
import ./difference { Difference }
import ./geometry { Point }
import ./grid { Grid, Name, Shift }

// A node's new shift, less its old one.
pub data Change { at: Point, difference: Difference }

pub fn Change.new(at: Point, before: Shift, after: Shift) -> Change {
  Change { at, difference: Difference.between(before, after) }
}

// What changed in one grid. `largest` is none if nothing did.
pub data Summary { name: Name, node_count: Int, largest: Change? }

pub fn summarize(before: Grid, after: Grid) -> Summary {
  require after.has_layout_of(before)

  // The first of equally large changes is kept, so the order of these loops is the rule for ties.
  var summary = Summary { name: before.name, node_count: 0, largest: none }
  for row in 0..before.y.count {
    for column in 0..before.x.count {
      place = before.place_of(column, row)
      change = Change(place, before.rows[row][column], after.rows[row][column])
      size = change.difference.larger_part()
      if size == 0 { continue }

      summary.node_count += 1
      if summary.largest is some(largest) and size <= largest.difference.larger_part() { continue }
      summary.largest = change
    }
  }

  summary
}
