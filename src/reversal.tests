import ./grid { Axis, Shift }
import ./samples { District, Sketch, flat, meter, rect, set_of, small_world }

fn at(x: Int) -> Point { Point { x, y: 50 * meter } }

fn find_source(set: GridSet, target: Point) -> Point { Reverser.new(set).find_source(target) }

// The base shifts by 1 m, and a grid from 40 m to 60 m by `jump` more.
fn with_jump(jump: i32) -> GridSet {
  set_of([
    flat("base", 0, 0, 100 * meter, 1, shift: meter),
    flat("local", 40 * meter, 40 * meter, 10 * meter, 2, shift: meter + jump),
  ])
}

test "it's the old point that has to be in a grid" {
  set = with_jump(0)
  expect find_source(set, at(101 * meter)) == at(100 * meter)
  expect find_source(set, at(meter)) == at(0)
  expect find_source(set, at(each(0, meter - 2, 101 * meter + 2))) fails :outside
  expect find_source(set, at(each(Int.min_value(), Int.max_value()))) fails :outside
}

test "a jump leaves a gap on one side and an overlap on the other" {
  set = with_jump(meter)
  expect find_source(set, at(41 * meter - 1)) == at(40 * meter - 1)
  expect find_source(set, at(41 * meter + 500_000)) fails :in_gap
  expect find_source(set, at(42 * meter)) == at(40 * meter)
  expect find_source(set, at(62 * meter)) fails :ambiguous(
    Point { x: 60_000_000, .. },
    Point { x: 61_000_000, .. },
  )
}

test "an overlap of up to a millimeter has one answer" {
  expect find_source(with_jump(1000), at(61 * meter + 1000)) == at(60 * meter)
  expect find_source(with_jump(1001), at(61 * meter + 1001)) fails :ambiguous(_, _)
}

// One cell that's 8 km wide. Along each axis, its shift changes by `slope` quarters of the
// distance.
fn sloping(slope: Int) -> GridSet {
  axis = Axis { start: -4000 * meter, step: 8000 * meter, count: 2 }
  ends = [i32(-slope * 1000 * meter), i32(slope * 1000 * meter)]
  rows = ends.map(y => ends.map(x => Shift { x, y }))
  set_of([Grid { name: "sloping", x: axis, y: axis, rows }])
}

// A quarter is the most that `check` passes, and half is the most that's left to refinement.
test "shifts may change by half of the distance between two points" {
  set = sloping(each(-2, -1, 1, 2))
  positions = [-4000 * meter, -2_345_678_901, -1, 0, 2_666_666_667, 4000 * meter - 1, 4000 * meter]
  for x in positions {
    for y in positions {
      point = Point { x, y }
      target = set.convert(point) else panic("it's in the grid")
      found = find_source(set, target)
      expect set.convert(found) == target and found.larger_distance_to(point) <= 1
    }
  }
}

// Where the map is stretched, up to a third of the new positions along each axis have no exact
// source.
test "a point that rounding skips still has an answer" {
  slope = each(1, 2)
  set = sloping(slope)
  start = each(10 - (4000 + 1000 * slope) * meter, -3, 1_234_567_890)
  for i in 0..36 {
    target = Point { x: start + i % 6, y: start + i / 6 }
    expect set.convert(find_source(set, target)) is some(back)
      and back.larger_distance_to(target) <= 1
  }
}

test "a source that's beyond the district is outside, and not in a gap" {
  set = with_jump(0).trimmed(rect(10 * meter, 10 * meter, 45 * meter, 90 * meter))
  expect find_source(set, at(11 * meter)) == at(10 * meter)
  expect find_source(set, at(46 * meter)) == at(45 * meter)

  // The cells that were kept have all of these.
  beyond = each(6 * meter, 11 * meter - 2, 46 * meter + 2, 48 * meter)
  expect find_source(set, at(beyond)) fails :outside
}

// It takes each easting to ten times that, so most new eastings are far from having a source.
fn stretched() -> Grid {
  axis = Axis { start: 0, step: 100 * meter, count: 2 }
  row: List<Shift> = [Shift { x: 0, y: 0 }, Shift { x: 900 * meter, y: 0 }]
  Grid { name: "stretched", x: axis, y: axis, rows: [row, row] }
}

test "a bad cell is only blamed where it leaves no answer" {
  set = set_of([stretched()])
  expect find_source(set, at(90 * meter)) == at(9 * meter)
  expect find_source(set, at(90 * meter + each(-1, 1))).larger_distance_to(at(9 * meter)) <= 1
  expect find_source(set, at(90 * meter + each(2, 5, 8))) fails :unsettled
  expect find_source(set, at(each(-2, 1000 * meter + 2))) fails :outside
}

test "a gap isn't blamed while a bad cell may hide the source" {
  var locals = [stretched(), flat("hidden", 100 * meter, 0, 100 * meter, 1, shift: -60 * meter)]
  locals.swap(0, each(0, 1))

  // The source, at 9 m, is in the bad cell. The one at 150 m is under another grid.
  set = set_of(
    [flat("base", 0, 0, 200 * meter, 1)]
      + locals
      + [flat("top", 140 * meter, 40 * meter, 20 * meter, 1)]
  )
  expect find_source(set, at(90 * meter)) == at(9 * meter)
  expect find_source(set, at(90 * meter + 5)) fails :unsettled
}

// The small world's shifts are up to 1 m, so at this scale they slope by up to a fifth, and jump at
// every edge.
test "a converted point comes back, or is named as one of two" (sketches: List<Sketch>, seed: u32) {
  expect_points_come_back(small_world(sketches, seed, scale: 10 * meter))
}

test "a trimmed set reverses its district's points, and no others" (
  sketches: List<Sketch>,
  seed: u32,
  district: District,
) {
  full = small_world(sketches, seed, scale: 10 * meter)
  set = full.trimmed(district.rect(scale: 10 * meter))
  expect_points_come_back(set)

  // These are 5 m from any edge, which is further than two shifts can differ.
  for i in 0..24 * 24 {
    point = Point { x: (i % 24 * 10 + 5) * meter, y: (i / 24 * 10 + 5) * meter }
    target = full.convert(point) else panic("it's in the base")
    if set.district.contains(point) {
      expect find_source(set, target) == find_source(full, target)
    } else {
      expect find_source(set, target) fails :outside
    }
  }
}

fn expect_points_come_back(set: GridSet) {
  // Points on every possible edge, a micrometer to each side, and further in.
  for i in 0..25 * 25 {
    for nudge in [0, 1, -1, 345_678] {
      point = Point { x: i % 25 * 10 * meter + nudge, y: i / 25 * 10 * meter - nudge }
      target = set.convert(point) else continue
      found = find_source(set, target) catch :ambiguous(a, b) {
        expect a.larger_distance_to(b) > 1000
        for each in [a, b] {
          expect set.convert(each) is some(back) and back.larger_distance_to(target) <= 1
        }

        continue
      }

      expect found.larger_distance_to(point) <= 1002
      expect if set.locate(found) == set.locate(point) { found.larger_distance_to(point) <= 2 }
    }
  }
}

// Cells of 10 m from 100 m east and 45 m north. Both rows have these shifts east, in decimeters.
fn site(shifts: [Int]) -> Grid {
  row = shifts.map(shift => Shift { x: i32(shift * meter / 10), y: 0 })
  x = Axis { start: 100 * meter, step: 10 * meter, count: shifts.size }
  y = Axis { start: 45 * meter, step: 10 * meter, count: 2 }
  Grid { name: "site", x, y, rows: [row, row] }
}

fn in_base(grid: Grid) -> GridSet { set_of([flat("base", 0, 0, 1000 * meter, 1), grid]) }

test "a slipped decimal point doesn't bring a point back to another place" {
  set = set_of([site([15, 15, 150, 15, 15])])
  expect set.convert(at(120 * meter)) == at(135 * meter)
  expect find_source(set, at(135 * meter)) fails :ambiguous(_, _)
}

// The old points are at 105 m, 115 m and 125 m.
test "of three old points in one grid, a refusal names the westernmost and the easternmost" {
  expect find_source(set_of([site([0, 0, -200, -200])]), at(105 * meter)) fails :ambiguous(
    Point { x: 105_000_000, .. },
    Point { x: 125_000_000, .. },
  )
}

test "the base's source isn't given as the only one, if a bad cell has another" {
  set = in_base(site([0, 200]))
  expect set.convert(at(105 * meter)) == at(115 * meter)
  expect find_source(set, at(115 * meter)) fails :ambiguous(_, _)
}

test "a source in a bad cell isn't said to be outside, or in a gap" {
  mirror = site([100, -100])
  set = each(set_of([mirror]), in_base(mirror))
  expect set.convert(at(104 * meter)) == at(106 * meter)
  expect find_source(set, at(106 * meter)) == at(104 * meter)
}

test "a source that falls between two micrometers still counts as a rival" {
  expect find_source(in_base(site([0, 900])), at(150 * meter + 5)) fails :unsettled
}

test "a cell that's squeezed to a line is refused, and the points beside it aren't" {
  set = set_of([site([0, 100, 0, 0])])
  expect find_source(set, at(120 * meter)) fails :unsettled
  expect find_source(set, at(119 * meter)) == at(109 * meter + 500_000)
  expect find_source(set, at(121 * meter)) == at(121 * meter)
}

test "a bad cell doesn't matter where a finer grid covers it" {
  set = set_of([site([100, -100]), flat("top", 102 * meter, 48 * meter, 4 * meter, 1)])
  expect find_source(set, at(105 * meter)) == at(105 * meter)
  expect find_source(set, at(107 * meter)) fails :in_gap
}

type Blunder = Int where -400 <= it <= 400
type Easting = Int where 100 * meter <= it <= 130 * meter

test "a point among blunders comes back if it's the only source, and never comes back elsewhere" (
  shifts: [Blunder; 4],
  x: Easting,
  has_base: Bool,
) {
  set = if has_base { in_base(site(shifts)) } else { set_of([site(shifts)]) }
  target = set.convert(at(x)) else panic("it's in the grid")

  // Along this line each cell maps evenly onto the stretch between its two ends.
  ends = List.filled_by(4, i => (1000 + 100 * i + shifts[i]) * meter / 10)
  cells = [0, 1, 2].filter(
    i => min(ends[i], ends[i + 1]) - 1 <= target.x <= max(ends[i], ends[i + 1]) + 1
  )
  is_in_base = has_base and not (100 * meter < target.x < 130 * meter)
  is_only_source = cells.size == 1 and ends[cells[0]] != ends[cells[0] + 1] and not is_in_base

  found = find_source(set, target) catch :ambiguous(_, _) | :unsettled {
    expect not is_only_source
    return
  }

  expect found.larger_distance_to(at(x)) <= 1002
}

test "a point that converts to within a micrometer is a rival too" {
  expect find_source(in_base(site([300, 201, 101, 1])), at(130 * meter)) fails :ambiguous(
    Point { x: 100_000_000, .. },
    Point { x: 130_000_001, .. },
  )
}

// Cells of 10 m from the origin, with a shift for each column and row.
fn tabulated(nodes: Int, shift_at: fn(Int, Int) -> Shift) -> Grid {
  axis = Axis { start: 0, step: 10 * meter, count: nodes }
  rows = List.filled_by(nodes, j => List.filled_by(nodes, i => shift_at(i, j)))
  Grid { name: "base", x: axis, y: axis, rows }
}

fn expanding() -> Grid {
  tabulated(401, (i, j) => Shift { x: i32(3 * i * meter), y: i32(3 * j * meter) })
}

test "a large grid whose shifts change by under half of the distance is reversed" {
  set = set_of([expanding()])
  point = Point { x: 2000 * meter, y: 2000 * meter }
  target = Point { x: 2600 * meter, y: 2600 * meter }
  expect set.convert(point) == target
  expect find_source(set, target) == point
}

test "a large grid may stretch, squeeze, shear or turn the map by exactly half" {
  // How each shift changes from one column to the next, and from one row to the next, in meters.
  (east_by_column, east_by_row) = each((5, 0), (-5, 0), (0, 5), (-2, -3))
  (north_by_column, north_by_row) = each((0, 5), (0, -5), (-5, 0), (4, -1))
  set = set_of([
    tabulated(401, (i, j) => Shift {
      x: i32((east_by_column * i + east_by_row * j) * meter),
      y: i32((north_by_column * i + north_by_row * j) * meter),
    }),
  ])
  reverser = Reverser.new(set)
  positions = [0, 1, 1_234_567_891, 2000 * meter, 4000 * meter - 1, 4000 * meter]
  for x in positions {
    for y in positions {
      target = set.convert(Point { x, y }) else panic("it's in the grid")
      found = reverser.find_source(target)
      expect set.convert(found) == target and found.larger_distance_to(Point { x, y }) <= 1
    }
  }
}

test "a covered blunder doesn't cost the rest of a large grid its answers" {
  var base = expanding()
  base.rows[10][10] = Shift { x: 2000 * meter, y: -2000 * meter }
  set = set_of([base, flat("top", 90 * meter, 90 * meter, 5 * meter, 4)])
  expect find_source(set, Point { x: 2600 * meter, y: 2600 * meter })
    == Point { x: 2000 * meter, y: 2000 * meter }
}

type Node = Int where 0 <= it <= 4
type Decimeters = Int where -200 <= it <= 200

// The finer grid covers the four cells around one node, so that no point uses that node. The other
// blunder may be out in the open, where it can cost points their answers.
test "what's stored under a finer grid changes no converted point's answer" (
  hidden: (Node, Node),
  hidden_shift: Shift,
  other: (Node, Node),
  other_shift: Decimeters,
) {
  var base = flat("base", 0, 0, 10 * meter, 6)
  base.rows[other.1][other.0].x = i32(other_shift * meter / 10)
  top = flat("top", hidden.0 * 10 * meter, hidden.1 * 10 * meter, 5 * meter, 4)
  good = set_of([base, top])

  // The node either lands on its neighbor to the east, or is anything at all.
  edit row = base.rows[hidden.1 + 1]
  row[hidden.0 + 1] = each(Shift { x: row[hidden.0 + 2].x + 10 * meter, y: 0 }, hidden_shift)
  bad = set_of([base, top])

  (before, after) = (Reverser.new(good), Reverser.new(bad))
  for i in 0..7 * 13 {
    point = Point { x: i % 7 * 10 * meter, y: i / 7 * 5 * meter }
    target = good.convert(point) else panic("it's in the base")
    expected = before.find_source(target) catch _ { continue }
    expect after.find_source(target) == expected
  }
}

test "a gap over a covered cell is still a gap" {
  set = set_of([
    site([-100, 0, 0]),
    flat("top", 100 * meter, 45 * meter, 5 * meter, 2, shift: meter),
  ])
  expect find_source(set, at(100 * meter)) fails :in_gap
  expect find_source(set, at(89 * meter)) fails :outside
}

test "a cell still counts as covered if a trim cuts the finer grid short" {
  full = set_of([site([100, 0, 0]), flat("top", 100 * meter, 45 * meter, 5 * meter, 2)])
  set = full.trimmed(rect(106 * meter, 46 * meter, 120 * meter, 54 * meter))
  expect find_source(set, at(110 * meter)) == at(110 * meter)
}

test "a point that rounding skips has an answer where two patches meet" {
  var base = expanding()
  base.rows[10][10] = Shift { x: 0, y: 0 }
  set = set_of([base, flat("top", 90 * meter, 90 * meter, 5 * meter, 4)])
  reverser = Reverser.new(set)
  for i in 0..2 * 81 {
    target = Point { x: [117, 143][i / 81] * meter + i % 9 - 4, y: 1000 * meter + i / 9 % 9 }
    expect set.convert(reverser.find_source(target)) is some(back)
      and back.larger_distance_to(target) <= 1
  }
}

// A 50 km base and a town at 5 m. Every shift is 90,-70, but for one that's ten times that.
fn slipped_town(nodes: Int) -> GridSet {
  shift = Shift { x: 90 * meter, y: -70 * meter }
  base = flat("base", 0, 0, 50_000 * meter, 1)
  var town = flat("town", 0, 0, 5 * meter, nodes - 1)
  town.rows = List.filled(nodes, List.filled(nodes, shift))
  town.rows[3][3] = Shift { x: 900 * meter, y: -700 * meter }
  set_of([Grid { ..base, rows: [[shift, shift], [shift, shift]] }, town])
}

test "a slipped node costs no answer far from it, in its own grid or in the base" {
  (nodes, x, y) = each((401, 1500, 500), (801, 4001, 2000))
  expect find_source(slipped_town(nodes), Point { x: (x + 90) * meter, y: (y - 70) * meter })
    == Point { x: x * meter, y: y * meter }
}

type Fine = Int where 0 <= it <= 40
type Slope = Int where -4 <= it <= 4

// It moves a node by up to four cells, in tenths of one.
data Slip { column: Fine, row: Fine, x: Blunder, y: Blunder }

// Goes by the nodes alone. It takes each cell beside a slip to be bad.
fn is_in_reach_of(slip: Slip, grid: Grid, target: Point) -> Bool {
  for j in max(slip.row - 1, 0)..min(slip.row + 1, 40) {
    for i in max(slip.column - 1, 0)..min(slip.column + 1, 40) {
      corners = [(i, j), (i + 1, j), (i, j + 1), (i + 1, j + 1)]
      xs = corners.map(((a, b)) => a * 10 * meter + grid.rows[b][a].x).sorted()
      ys = corners.map(((a, b)) => b * 10 * meter + grid.rows[b][a].y).sorted()
      if xs[0] - 1000 <= target.x <= xs[3] + 1000 and ys[0] - 1000 <= target.y <= ys[3] + 1000 {
        return true
      }
    }
  }

  false
}

// The targets are at the corners of cells and tiles, and a micrometer or two from them. Where the
// map is stretched, some have no exact source.
test "slips cost no answer outside their reach, even for a point that rounding skips" (
  slips: [Slip; 3],
  slope: Slope,
) {
  good = tabulated(41, (i, j) => Shift { x: i32(slope * i * meter), y: i32(slope * j * meter) })
  var bad = copy good
  for slip in slips {
    bad.rows[slip.row][slip.column].x += i32(slip.x * meter / 10)
    bad.rows[slip.row][slip.column].y += i32(slip.y * meter / 10)
  }

  set = set_of([bad])
  reverser = Reverser.new(set)
  for i in 0..39 * 39 {
    node = good.moved_node(1 + i % 39, 1 + i / 39)
    target = Point { x: node.x + i % 5 - 2, y: node.y + i / 5 % 5 - 2 }
    if slips.any(slip => is_in_reach_of(slip, bad, target)) { continue }
    expect set.convert(reverser.find_source(target)) is some(back)
      and back.larger_distance_to(target) <= 1
  }
}
