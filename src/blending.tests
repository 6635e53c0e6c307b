import ./geometry { Point }
import ./grid { Shift }
import ./samples { flat, rect, set_of }
import ./seams { find_seams }

// The dock is on the town's west edge, and comes before it in the file.
fn nested() -> GridSet {
  set_of([
    flat("base", 0, 0, 100, 1, shift: 1),
    flat("dock", 20, 40, 10, 2, shift: 9),
    flat("town", 20, 20, 20, 3, shift: 5),
  ])
}

fn east_shifts(grid: Grid) -> List<List<i32>> { grid.rows.map(row => row.map(node => node.x)) }

test "a grid sees the blended shifts of those that it outranks, however they're listed" {
  names: List<Text> = each([], ["dock", "town"], ["town", "dock", "town"])
  blended = blend(nested(), Request { names, limit: 8 })
  expect east_shifts(blended.grids[1]) == [[1, 3, 5], [1, 9, 5], [1, 3, 5]]
  expect east_shifts(blended.grids[2]) == [[1, 1, 1, 1], [1, 5, 5, 1], [1, 5, 5, 1], [1, 1, 1, 1]]
  expect not find_seams(blended).any(seam => seam.largest.exceeds(0))
}

test "a grid that isn't named keeps its shifts" {
  blended = blend(nested(), Request { names: ["dock"], limit: 8 })
  expect east_shifts(blended.grids[1]) == [[1, 5, 5], [1, 9, 5], [1, 5, 5]]
  expect blended.grids[0] == nested().grids[0] and blended.grids[2] == nested().grids[2]
}

test "the largest correction of the first grid that's over the limit is named" {
  expect blend(nested(), Request { names: [], limit: 3 }) fails :over_limit("town", Change {
    at: Point { x: 20, y: 20 },
    x: -4,
    y: 0,
  })

  expect blend(nested(), Request { names: [], limit: 4 }) fails :over_limit("dock", Change {
    at: Point { x: 20, y: 40 },
    x: -8,
    y: 0,
  })
}

test "the limit is on each of east and north, and only on tied nodes" {
  var local = flat("local", 0, 0, 10, 2)
  local.rows[0][0] = Shift { x: 99, y: 99 }
  local.rows[1][2] = Shift { x: 6, y: -7 }
  set = set_of([flat("base", 0, 0, 100, 1), local])
  expect blend(set, Request { names: [], limit: 7 }) succeeds
  expect blend(set, Request { names: [], limit: 6 }) fails :over_limit("local", Change {
    at: Point { x: 20, y: 10 },
    x: -6,
    y: 7,
  })
}

test "a trimmed set, an unknown name and the base are refused" {
  expect blend(nested().trimmed(rect(0, 0, 100, 100)), Request {
    names: [],
    limit: 8,
  }) fails :trimmed

  expect blend(nested(), Request { names: ["town", "farm"], limit: 8 }) fails :unknown_grid("farm")
  expect blend(nested(), Request { names: ["town", "base"], limit: 8 }) fails :base_grid("base")
}
