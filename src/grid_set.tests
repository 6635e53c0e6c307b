import ./grid { Axis, Shift }
import ./samples { District, Sketch, flat, rect, set_of, small_world }

fn name_at(set: GridSet, x: Int, y: Int) -> Str {
  at = set.locate(Point { x, y }) else return "outside"
  set.grids[at].name
}

test "a point uses the finest grid, whatever order they were inserted in" {
  var locals = [
    flat("b", 20, 20, 10, 2, shift: 2),
    flat("a", 40, 20, 10, 2, shift: 3),
    flat("town", 30, 20, 5, 2, shift: 4),
  ]

  locals.swap(0, each(0..3))
  locals.swap(1, each(1..3))
  set = set_of([flat("base", 0, 0, 50, 2, shift: 1)] + locals)

  expect name_at(set, 19, 20) == "base"
  expect name_at(set, 20, 20) == "b"
  expect name_at(set, 35, 25) == "town"
  expect set.convert(Point { x: 35, y: 25 }) == Point { x: 39, y: 25 }

  // On a shared edge the finer grid wins, and then the earlier name.
  expect name_at(set, 40, 30) == "town"
  expect name_at(set, 40, 31) == "a"
  expect name_at(set, 60, 40) == "a"
  expect name_at(set, 60, 41) == "base"
}

fn oblong(name: Str, west: Int, width: Int, height: Int) -> Grid {
  Grid {
    ..flat(name, 0, 0, 1, 1),
    x: Axis { start: west, step: width, count: 2 },
    y: Axis { start: 0, step: height, count: 2 },
  }
}

test "the finest cell is the one with the smallest area, whatever its shape" {
  // The thin one has the longer side and the longer border, and the later name.
  (width, height) = each((2, 12), (12, 2))
  set = set_of([
    flat("base", 0, 0, 50, 2),
    oblong("square", 0, 5, 5),
    oblong("thin", 5, width, height),
  ])
  expect name_at(set, 5, 1) == "thin"
}

// Goes by the numbers in each grid's header, and calls none of the code.
test "each point uses the grid that a plain search finds" (sketches: List<Sketch>, seed: u32) {
  set = small_world(sketches, seed)
  for x in -1..=25 {
    for y in -1..=25 {
      holders = set.grids.filter(
        grid => 0 <= x - grid.x.start <= grid.x.step * (grid.x.count - 1)
          and 0 <= y - grid.y.start <= grid.y.step * (grid.y.count - 1)
      )
      finest = holders.min_by(grid => (grid.x.step * grid.y.step, grid.name[..]))
      expect name_at(set, x, y) == (finest?.name else "outside")
    }
  }
}

test "the base's edges are inside, and a micrometer further isn't" {
  set = set_of([flat("base", 0, 0, 50, 2)])
  expect name_at(set, each(0, 100), each(0, 100)) == "base"
  beyond = each(-1, 101, Int.max_value(), Int.min_value())
  expect set.convert(Point { x: beyond, y: 50 }) is none
  expect set.convert(Point { x: 50, y: beyond }) is none
}

test "a grid has to nest" {
  var set = set_of([flat("base", 0, 0, 50, 2), flat("a", 20, 20, 10, 2)])
  expect set.insert(flat("a", 60, 60, 10, 2)) fails :name_taken("a")
  expect set.insert(flat("b", 81, 60, 10, 2)) fails :not_inside_base("b", "base")
  expect set.insert(flat("b", 50, 50, 50, 1)) fails :not_finer_than_base("b", "base")

  // These cross its edge, are as fine as it, and are coarser but inside it.
  expect set.insert(flat("b", 39, 30, 5, 2)) fails :overlaps("b", "a")
  expect set.insert(flat("b", 20, 20, 10, 1)) fails :overlaps("b", "a")
  expect set.insert(flat("b", 22, 22, 15, 1)) fails :overlaps("b", "a")
  expect set.grids.size == 2

  // A grid may go between two levels.
  expect set.insert(flat("b", 0, 0, 25, 2)) succeeds
  expect set.insert(flat("c", 20, 20, 5, 1)) succeeds
  expect set.insert(flat("d", 0, 0, 24, 2)) succeeds
  expect set.grids.map(grid => set.parent_of(grid)?.name else "") == ["", "d", "base", "a", "b"]
}

test "a replacement has to fit among the other grids, and takes the old one's place" {
  grids = [
    flat("base", 0, 0, 50, 2),
    flat("town", 20, 20, 10, 2),
    flat("dock", 30, 30, 5, 2),
    flat("farm", 50, 20, 10, 2),
  ]

  var set = set_of(grids)
  expect set.insert_or_replace(grids[0]) fails :replaces_base("base")
  expect set.insert_or_replace(flat("base", 0, 0, 5, 2)) fails :replaces_base("base")
  expect set.insert_or_replace(flat("town", -1, 0, 10, 5)) fails :not_inside_base("town", "base")
  expect set.insert_or_replace(flat("town", 0, 0, 50, 1)) fails :not_finer_than_base("town", "base")
  expect set.insert_or_replace(flat("town", 11, 10, 10, 4)) fails :overlaps("town", "farm")

  // These cut through the grid that's nested in the old one, and are as fine as it.
  expect set.insert_or_replace(flat("town", 19, 20, 10, 2)) fails :overlaps("town", "dock")
  expect set.insert_or_replace(flat("town", 20, 20, 5, 4)) fails :overlaps("town", "dock")
  expect set.insert_or_replace(flat("mill", 10, 10, 10, 2)) fails :overlaps("mill", "town")
  expect set.grids == grids

  town = flat("town", 10, 10, 10, 4, shift: 1)
  mill = flat("mill", 0, 60, 10, 2)
  set.insert_or_replace(mill)
  set.insert_or_replace(town)
  expect set.grids == [grids[0], town, grids[2], grids[3], mill]
}

test "grids end where the district does" {
  var set = set_of([flat("base", 0, 0, 50, 2)], rect(10, 10, 100, 60))
  expect name_at(set, 10, 60) == "base"
  expect name_at(set, 9, 60) == "outside" and name_at(set, 10, 61) == "outside"

  expect GridSet.new(flat("base", 0, 61, 50, 2), set.district) fails :outside_district("base")
  expect set.insert(flat("a", 0, 61, 10, 2)) fails :outside_district("a")
  expect set.insert(flat("a", 90, 20, 10, 2)) succeeds
  expect name_at(set, 100, 20) == "a" and name_at(set, 101, 20) == "outside"
}

test "a trim keeps the fewest cells, and the grids that only touch the district" {
  set = set_of([
    flat("base", 0, 0, 20, 5),
    flat("touching", 60, 20, 10, 3),
    flat("apart", 0, 51, 10, 3),
  ])

  trimmed = set.trimmed(rect(20, 25, 60, 50))
  expect trimmed.grids.map(grid => grid.extent()) == [rect(20, 20, 60, 60), rect(60, 20, 70, 50)]
  expect name_at(trimmed, 60, 30) == "touching"

  expect trimmed.trimmed(rect(0, 0, 100, 30)).district == rect(20, 25, 60, 30)
  expect trimmed.trimmed(rect(60, 0, 100, 100)) fails NothingInDistrict {}
  expect set.trimmed(rect(100, 0, 200, 100)) fails NothingInDistrict {}
}

// Every node, by its grid's name and its place on the map.
fn nodes_of(set: GridSet) -> Map<(Text, Int, Int), Shift> {
  var nodes = Map<(Text, Int, Int), Shift>()
  for grid in set.grids {
    for j, row in grid.rows {
      for i, node in row {
        nodes[(grid.name, grid.x.start + i * grid.x.step, grid.y.start + j * grid.y.step)] = node
      }
    }
  }

  nodes
}

test "a trimmed set has the same nodes, and converts the same" (
  sketches: List<Sketch>,
  seed: u32,
  district: District,
) {
  full = small_world(sketches, seed)
  wanted = district.rect()
  trimmed = full.trimmed(wanted)
  expect trimmed.trimmed(wanted) == trimmed

  all_nodes = nodes_of(full)
  expect nodes_of(trimmed).all((place, node) => all_nodes.get(place) == node)
  for x in -1..=25 {
    for y in -1..=25 {
      point = Point { x, y }
      expect trimmed.convert(point)
        == if wanted.contains(point) { full.convert(point) } else { none }
    }
  }
}
