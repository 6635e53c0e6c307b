import ./difference { Part }
import ./grid { Shift }
import ./samples { District, Sketch, flat, rect, set_of, small_world }
import ./steep_grids { find_steep_grids }

fn listed(set: GridSet) -> List<Text> {
  find_seams(set)
    .map(seam => "{seam.grid} {seam.side.name} {seam.neighbor} {seam.largest.length()}")
}

test "each edge is measured against what's really beyond it" {
  set = set_of([
    flat("base", 0, 0, 100, 1),
    flat("a", 0, 0, 20, 2, shift: 1),
    flat("b", 40, 0, 20, 1, shift: 10),
    flat("town", 30, 15, 5, 2, shift: 100),
  ])

  expect listed(set) == [
    "a east b 9",
    "a east base 1",
    "a north base 1",
    "b east base 10",
    "b north base 10",
    "town west a 99",
    "town east b 90",
    "town east base 100",
    "town south a 99",
    "town north a 99",
  ]
}

test "a jump between a grid's own nodes is found" {
  var base = flat("base", 0, 0, 50, 2)
  base.rows[1][1] = Shift { x: 3, y: 4 }
  seams = find_seams(set_of([base, flat("local", 50, 35, 30, 1)]))
  expect seams[0].largest
    == Jump { at: Point { x: 50, y: 50 }, difference: Difference { x: -3, y: -4 } }
  expect seams[0].largest.exceeds(4) and not seams[0].largest.exceeds(5)
}

fn length_of(x: Part, y: Part) -> Int {
  Jump { at: Point { x: 0, y: 0 }, difference: Difference { x, y } }.length()
}

test length_of {
  0, 0                          => 0
  -3, 4                         => 5
  1, 1                          => 2
  1000, -1                      => 1001
  100_000_000, 0                => 100_000_000
  100_000_000, 1                => 100_000_001
  -4_294_967_295, 4_294_967_295 => 6_074_000_999
}

test "a trim's cuts aren't seams, but an edge that it leaves on the border is" {
  set = set_of([flat("base", 0, 0, 100, 1), flat("a", 20, 20, 10, 6, shift: 7)])
  expect listed(set.trimmed(rect(35, 35, 55, 55))) == []
  expect listed(set.trimmed(rect(0, 35, 20, 55))) == ["a west base 7"]

  // The district has just one point of each of these edges, and then a micrometer of one.
  expect listed(set.trimmed(rect(0, 0, 20, 20))) == []
  expect listed(set.trimmed(rect(0, 0, 20, 21))) == ["a west base 7"]
}

// Knows nothing of edges. At twice the small world's scale, it stands in the middle of every
// stretch that could be part of one, and looks at which grid is used there and one step away.
fn walked(set: GridSet) -> Map<(Text, Side, Text), Int> {
  var largest = Map<(Text, Side, Text), Int>()
  for (side, dx, dy) in [(Side.west, -1, 0), (:east, 1, 0), (:south, 0, -1), (:north, 0, 1)] {
    for line in 0..=48 by 2 {
      for middle in 1..48 by 2 {
        (x, y) = if dx == 0 { (middle, line) } else { (line, middle) }
        here = set.grids[set.locate(Point { x, y }) else continue]
        there = set.grids[set.locate(Point { x: x + dx, y: y + dy }) else continue]
        if here.name == there.name { continue }

        edit size = largest.get_or_insert((here.name, side, there.name), 0)
        for along in -1..=1 {
          point = Point { x: x + along * dy, y: y + along * dx }
          east = Int(here.shift_at(point).x) - there.shift_at(point).x
          north = Int(here.shift_at(point).y) - there.shift_at(point).y
          size = max(size, (east * east + north * north).isqrt())
        }
      }
    }
  }

  largest
}

test "the seams are those that a walk over the whole map finds" (
  sketches: List<Sketch>,
  seed: u32,
  district: District?,
) {
  var set = small_world(sketches, seed, scale: 2)
  if district is some(wanted) { set = set.trimmed(wanted.rect(scale: 2)) }

  var expected = walked(set)
  for seam in find_seams(set) {
    size = expected.swap_remove((seam.grid, seam.side, seam.neighbor))
      else panic("the walk found no such seam")

    // Both shifts are rounded, which can add up to 3 micrometers between two lines.
    expect size - 3 <= seam.largest.length() <= size + 1
  }

  expect expected.is_empty()
}

// So a district passes `check` if its file does, given 3 micrometers more tolerance.
test "a trim adds no seam, makes no jump larger but for rounding, and makes no grid steep" (
  sketches: [Sketch; 30],
  seed: u32,
  district: District,
) {
  // At this scale, some grids are steep and some aren't.
  scale = 2_000_000
  full = small_world(sketches, seed, scale)
  part = full.trimmed(district.rect(scale))

  known = find_seams(full)
  for seam in find_seams(part) {
    expect known.any(
      each => (each.grid, each.side, each.neighbor) == (seam.grid, seam.side, seam.neighbor)
        and seam.largest.length() <= each.largest.length() + 3
    )
  }

  steep = find_steep_grids(full).map(grid => grid.name)
  expect find_steep_grids(part).all(grid => steep.has(grid.name))
}
