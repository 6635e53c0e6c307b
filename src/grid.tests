fn one_cell(start: Coordinate, step: Step, corners: [Shift; 4]) -> Grid {
  axis = Axis { start, step, count: 2 }
  Grid { name: "cell", x: axis, y: axis, rows: [copy corners[..2], copy corners[2..]] }
}

test "a cell, worked by hand" {
  cell = one_cell(100, 10, [
    Shift { x: 0, y: 0 },
    Shift { x: 100, y: -1 },
    Shift { x: 200, y: 0 },
    Shift { x: 700, y: 1 },
  ])

  expect cell.shift_at(Point { x: 110, y: 110 }) == Shift { x: 700, y: 1 }
  expect cell.shift_at(Point { x: 105, y: 105 }) == Shift { x: 250, y: 0 }
  expect cell.shift_at(Point { x: 102, y: 107 }) == Shift { x: 216, y: 0 }

  // Halves go up, whatever their sign.
  expect cell.shift_at(Point { x: 105, y: 100 }).y == 0
  expect cell.shift_at(Point { x: 106, y: 100 }).y == -1
  expect cell.shift_at(Point { x: 105, y: 110 }).y == 1
}

test "the largest cell and the largest shifts don't overflow" {
  extreme = Shift { x: i32.max_value(), y: i32.min_value() }
  cell = one_cell(-max_coordinate, 2 * max_coordinate, [extreme; 4])
  at = each(-max_coordinate, 0, max_coordinate - 1, max_coordinate)
  expect cell.shift_at(Point { x: at, y: at }) == extreme
}

test "an axis has to end in range" {
  expect Axis.checked(0, max_coordinate, 2) is not none
  expect Axis.checked(1, max_coordinate, 2) is none
  expect Axis.checked(0, max_coordinate, 0xffff_ffff) is none
  expect Axis.checked(0, 0, 2) is none
  expect Axis.checked(0, 1, 1) is none
}

type SmallStep = Int where 1 <= it <= 6

// The model has no cells. Each node's weight falls from 1, on the node, to 0 a step away.
test "interpolation matches a weighted sum over all nodes" (
  nodes: [Shift; 12],
  width: SmallStep,
  height: SmallStep,
) {
  grid = Grid {
    name: "grid",
    x: Axis { start: -5, step: width, count: 4 },
    y: Axis { start: 7, step: height, count: 3 },
    rows: List.filled_by(3, row => copy nodes[4 * row..4 * row + 4]),
  }

  area = width * height
  for x in 0..=3 * width {
    for y in 0..=2 * height {
      var sum_x = 0, sum_y = 0
      for i, node in nodes {
        weight =
          max(width - (x - i % 4 * width).abs(), 0) * max(height - (y - i / 4 * height).abs(), 0)
        sum_x += weight * node.x
        sum_y += weight * node.y
      }

      shift = grid.shift_at(Point { x: x - 5, y: y + 7 })
      expect -area < 2 * (area * shift.x - sum_x) <= area
      expect -area < 2 * (area * shift.y - sum_y) <= area
    }
  }
}

expect Name.of("") is none
