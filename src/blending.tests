import random
import ./difference { Difference }
import ./geometry { Point }
import ./grid { Shift }
import ./samples { Sketch, flat, rect, set_of, small_world }
import ./seams { find_seams }

// The dock is on the town's west edge, and comes before it in the file.
fn nested() -> GridSet {
  set_of([
    flat("base", 0, 0, 100, 1, shift: 1),
    flat("dock", 20, 40, 10, 2, shift: 9),
    flat("town", 20, 20, 20, 3, shift: 5),
  ])
}

fn east_shifts(grid: Grid) -> List<List<i32>> { grid.rows.map(row => row.map(node => node.x)) }

test "a grid sees the blended shifts of those that it outranks, however they're listed" {
  names: List<Text> = each([], ["dock", "town"], ["town", "dock", "town"])
  blended = blend(nested(), Request { names, limit: 8 })
  expect east_shifts(blended.grids[1]) == [[1, 3, 5], [1, 9, 5], [1, 3, 5]]
  expect east_shifts(blended.grids[2]) == [[1, 1, 1, 1], [1, 5, 5, 1], [1, 5, 5, 1], [1, 1, 1, 1]]
  expect not find_seams(blended).any(seam => seam.largest.exceeds(0))
}

test "a grid that isn't named keeps its shifts" {
  blended = blend(nested(), Request { names: ["dock"], limit: 8 })
  expect east_shifts(blended.grids[1]) == [[1, 5, 5], [1, 9, 5], [1, 5, 5]]
  expect blended.grids[0] == nested().grids[0] and blended.grids[2] == nested().grids[2]
}

test "the largest correction of the first grid that's over the limit is named" {
  expect blend(nested(), Request { names: [], limit: 3 }) fails :over_limit("town", Change {
    at: Point { x: 20, y: 20 },
    difference: Difference { x: -4, y: 0 },
  })

  expect blend(nested(), Request { names: [], limit: 4 }) fails :over_limit("dock", Change {
    at: Point { x: 20, y: 40 },
    difference: Difference { x: -8, y: 0 },
  })
}

test "the limit is on each of east and north, and only on tied nodes" {
  var local = flat("local", 0, 0, 10, 2)
  local.rows[0][0] = Shift { x: 99, y: 99 }
  local.rows[1][2] = Shift { x: 6, y: -7 }
  set = set_of([flat("base", 0, 0, 100, 1), local])
  expect blend(set, Request { names: [], limit: 7 }) succeeds
  expect blend(set, Request { names: [], limit: 6 }) fails :over_limit("local", Change {
    at: Point { x: 20, y: 10 },
    difference: Difference { x: -6, y: 7 },
  })
}

test "a trimmed set, an unknown name and the base are refused" {
  expect blend(nested().trimmed(rect(0, 0, 100, 100)), Request {
    names: [],
    limit: 8,
  }) fails :trimmed

  expect blend(nested(), Request { names: ["town", "farm"], limit: 8 }) fails :unknown_grid("farm")
  expect blend(nested(), Request { names: ["town", "base"], limit: 8 }) fails :base_grid("base")
}

// The slow model below follows NOTES.md's rules, and shares only interpolation with the code.
fn by_rank(grids: [Grid]) -> List<Grid> {
  grids.sorted_by(grid => (grid.x.step * grid.y.step, grid.name[..]))
}

// Whether a grid has the point that's half a micrometer from a place, along each axis.
fn has_beside(grid: Grid, place: Point, dx: Int, dy: Int) -> Bool {
  0 < 2 * (place.x - grid.x.start) + dx < 2 * grid.x.step * (grid.x.count - 1)
    and 0 < 2 * (place.y - grid.y.start) + dy < 2 * grid.y.step * (grid.y.count - 1)
}

fn model_tie(ranked: [Grid], rank: Int, place: Point) -> Shift? {
  owners = [(-1, -1), (-1, 1), (1, -1), (1, 1)]
    .filter(((dx, dy)) => not has_beside(ranked[rank], place, dx, dy))
    .filter_map(((dx, dy)) => ranked.find_where(grid => has_beside(grid, place, dx, dy)))
  lowest = try owners.max()
  if lowest > rank { ranked[lowest].shift_at(place) } else { none }
}

fn model_fade(before: i32, corrections: [Int], distance: Int, width: Int) -> i32 {
  divisor = corrections.size * width
  exact = before * divisor + corrections.sum() * (width - distance)
  i32((2 * exact + divisor).floor_div(2 * divisor))
}

fn model_grid(ranked: [Grid], rank: Int, width: Int) -> Grid {
  grid = ranked[rank]
  var nodes = List<(Int, Int, Point)>()
  for j in 0..grid.y.count {
    for i in 0..grid.x.count {
      nodes.push(
        (i, j, Point { x: grid.x.start + i * grid.x.step, y: grid.y.start + j * grid.y.step })
      )
    }
  }

  var blended = copy grid, corrections = Map<Point, (Int, Int)>()
  for (i, j, place) in nodes {
    shift = model_tie(ranked, rank, place) else continue
    blended.rows[j][i] = shift
    corrections[place] = (Int(shift.x) - grid.rows[j][i].x, Int(shift.y) - grid.rows[j][i].y)
  }

  for (i, j, place) in nodes {
    if corrections.has(place) { continue }

    all = corrections.map((tied, by) => ((tied.x - place.x).abs() + (tied.y - place.y).abs(), by))
    distance = all.map(each => each.0).min() else continue
    if distance >= width { continue }

    nearest = all.filter(each => each.0 == distance).map(each => each.1)
    blended.rows[j][i] = Shift {
      x: model_fade(grid.rows[j][i].x, nearest.map(each => each.0), distance, width),
      y: model_fade(grid.rows[j][i].y, nearest.map(each => each.1), distance, width),
    }
  }

  blended
}

// Tries many grids whose edges are multiples of `unit`, so that those that fit touch and nest.
fn crowded_world(seed: u32, unit: Int, spacings: [Int], is_square: Bool) -> GridSet {
  var rng = random.new(seed)
  sketches = List.filled_by(60, _ => {
    width = spacings[rng.below(spacings.size)]
    height = if is_square { width } else { spacings[rng.below(spacings.size)] }
    Sketch {
      west: unit * rng.below(24 / unit),
      south: unit * rng.below(24 / unit),
      width,
      height,
      columns: (1 + rng.below(4)).round_up(unit / unit.gcd(width)),
      rows: (1 + rng.below(4)).round_up(unit / unit.gcd(height)),
    }
  })

  small_world(sketches, seed)
}

type Width = Int where 0 <= it <= 30

const no_limit = Int.max_value()

test "a blend gives what a slow model does, and a second changes nothing" (
  seed: u32,
  width: Width,
  second_width: Width,
  named: [Bool; 5],
) {
  set = crowded_world(seed, unit: each(1, 2, 4), spacings: [1, 2, 3, 4, 6], is_square: false)
  var names = List<Text>()
  for at in 1..set.grids.size {
    if named[at % named.size] { names.push(set.grids[at].name) }
  }

  var ranked = by_rank(set.grids)
  for rank in reverse 0..ranked.size - 1 {
    if names.is_empty() or names.has(ranked[rank].name) {
      ranked[rank] = model_grid(ranked, rank, width)
    }
  }

  blended = blend(set, Request { names, limit: no_limit, width })
  expect by_rank(blended.grids) == ranked
  expect blend(blended, Request { names, limit: 0, width: second_width }) == blended
}

test "no jump is left where nodes line up" (seed: u32, width: Width) {
  set = crowded_world(seed, unit: 4, spacings: [1, 2, 4], is_square: true)
  blended = blend(set, Request { names: [], limit: no_limit, width })
  expect not find_seams(blended).any(seam => seam.largest.exceeds(0))
}

test "a jump can remain where nodes don't line up" {
  // The base bends at 50, which is between two of the local grid's nodes.
  var base = flat("base", 0, 0, 50, 2)
  for edit row in base.rows { row[1].x = 50 }
  blended = blend(set_of([base, flat("local", 40, 40, 20, 1)]), Request { names: [], limit: 40 })
  expect find_seams(blended).map(seam => seam.largest.length()) == [0, 0, 10, 10]
}
