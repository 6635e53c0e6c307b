import ./difference { Difference }
import ./samples { flat, set_of }

// Draws a grid with north at the top. A tied node is its new east shift, and any other is a dot.
fn drawn(set: GridSet, name: Str) -> Text {
  grid = set.grids.first_where(grid => grid.name == name) else panic("the sample has that grid")
  var rows: List<List<Text>> = List.filled(grid.y.count, List.filled(grid.x.count, "."))
  for tie in find_ties(set, grid) { rows[tie.row][tie.column] = "{tie.shift.x}" }
  rows.reversed().map(row => row.join("")).join(" ")
}

test "a node isn't tied if there's nothing beyond it" {
  set = set_of([flat("base", 0, 0, 100, 1, shift: 1), flat("a", 0, 0, 10, 3)])
  expect drawn(set, "a") == "1111 ...1 ...1 ...1"
  expect drawn(set, "base") == ".. .."
}

test "of two grids that share an edge, the one that outranks the other is tied to it" {
  set = set_of([
    flat("base", 0, 0, 100, 1, shift: 1),
    flat("b", 10, 10, 10, 3, shift: 2),
    flat("a", 40, 10, 10, 3, shift: 3),
  ])

  // The ends of the shared edge have the base beyond them too, and it's the lowest.
  expect drawn(set, "a") == "1111 2..1 2..1 1111"
  expect drawn(set, "b") == "1111 1... 1... 1111"
}

test "a grid on its parent's edge is tied to what's beyond both" {
  set = set_of([
    flat("base", 0, 0, 100, 1, shift: 1),
    flat("town", 20, 20, 20, 3, shift: 2),
    flat("dock", 20, 30, 10, 2),
  ])
  expect drawn(set, "dock") == "122 1.2 122"
}

test "the square across a corner counts" {
  set = set_of([
    flat("base", 0, 0, 100, 1, shift: 1),
    flat("a", 0, 0, 10, 2),
    flat("east", 20, 0, 5, 4),
    flat("north", 0, 20, 5, 4),
  ])
  expect drawn(set, "a") == "..1 ... ..."
}

test "a gap of a micrometer belongs to the grid around it" {
  set = set_of([
    flat("base", 0, 0, 100, 1, shift: 1),
    flat("a", 0, 0, 10, 2),
    flat("east", 21, 0, 5, 4),
  ])
  expect drawn(set, "a") == "111 ..1 ..1"
}

test "a tied node gets the shift that convert gives, with halves going up" {
  var base = flat("base", 0, 0, 100, 1)
  for edit row in base.rows { row[1] = Shift { x: -3, y: 3 } }
  local = flat("local", 50, 0, 10, 1)
  expect find_ties(set_of([base, local]), local)[0] == Tie {
    column: 0,
    row: 0,
    shift: Shift { x: -1, y: 2 },
    correction: Change { at: Point { x: 50, y: 0 }, difference: Difference { x: -1, y: 2 } },
  }
}
