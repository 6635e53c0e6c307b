// A coarse base grid with finer grids nested inside it, and the rule for which one a point uses.
import ./geometry { Point, Rect, everywhere }
import ./grid { Grid, crop_keeps_shift, is_crop }

// The first grid is the base, and the order of the others means nothing.
//
// The district is `everywhere` until the set is trimmed. A trim keeps whole cells, which can reach
// past the district, but a finer grid may be missing there. So for every rule here, a grid ends
// where the district does.
pub type GridSet { pub readonly district: Rect, pub readonly grids: List<Grid> }
  where grids.size > 0
  claim @district.has_area()
  claim every grid in @grids { not area_in(@district, grid).is_empty() }
  claim every i in 1..@grids.size { nests_in(@district, @grids[i], @grids[0]) }
  claim every i in 0..@grids.size {
    every j in 0..i {
      @grids[i].name != @grids[j].name and can_coexist(@district, @grids[i], @grids[j])
    }
  }

// Why a grid can't join a set.
pub type Misfit =
  | name_taken(grid: Text)
  | replaces_base(grid: Text)
  | outside_district(grid: Text)
  | not_inside_base(grid: Text, base: Text)
  | not_finer_than_base(grid: Text, base: Text)
  | overlaps(grid: Text, other: Text)

pub Misfit is Shown {
  fn text(self) -> Text {
    match self {
      :name_taken(grid) => "there's already a grid named {grid}"
      :replaces_base(grid) => "grid {grid} is the base, which can't be replaced"
      :outside_district(grid) => "grid {grid} is outside the district"
      :not_inside_base(grid, base) => "grid {grid} isn't inside the base grid, {base}"
      :not_finer_than_base(grid, base) => "grid {grid} isn't finer than the base grid, {base}"
      :overlaps(grid, other) =>
        "grid {grid} overlaps grid {other}, but neither is a finer grid inside the other"
    }
  }
}

fn area_in(district: Rect, grid: Grid) -> Rect { grid.extent().intersection(district) }

fn nests_in(district: Rect, inner: Grid, outer: Grid) -> Bool {
  inner.cell_area() < outer.cell_area() and outer.extent().encloses(area_in(district, inner))
}

// Two grids may share an edge, but may share an area only if one is nested in the other.
fn can_coexist(district: Rect, a: Grid, b: Grid) -> Bool {
  not area_in(district, a).intersection(b.extent()).has_area()
    or nests_in(district, a, b)
    or nests_in(district, b, a)
}

// What nesting comes to, without the helpers that the code and the other claims share. If two grids
// have a square micrometer of the district in common, one is finer, and the other has all its
// points.
pub proof fn overlapping_grids_nest(set: GridSet, i: Size, j: Size, corner: Point, point: Point) {
  require i < set.grids.size, j < set.grids.size, i != j

  spec fine = set.grids[i]
  spec coarse = set.grids[j]

  require fine.x.step * fine.y.step <= coarse.x.step * coarse.y.step
  require has_square(set.district, corner),
    has_square(fine.extent(), corner),
    has_square(coarse.extent(), corner)

  claim fine.x.step * fine.y.step < coarse.x.step * coarse.y.step
  claim if set.district.contains(point) and fine.extent().contains(point) {
    coarse.extent().contains(point)
  }
}

spec fn has_square(area: Rect, south_west: Point) -> Bool {
  area.x.low <= south_west.x < area.x.high and area.y.low <= south_west.y < area.y.high
}

pub fn GridSet.new(take base: Grid, district: Rect = everywhere) -> GridSet {
  require district.has_area()

  if area_in(district, base).is_empty() { fail Misfit.outside_district(base.name) }
  GridSet { district, grids: [base] }
}

pub fn GridSet.is_trimmed(self) -> Bool { @district != everywhere }

// The part of a grid in which points can be converted.
pub fn GridSet.area_of(self, grid: Grid) -> Rect { area_in(@district, grid) }

pub fn GridSet.insert(edit self, take grid: Grid) {
  claim @grids == if succeeds { old @grids + [old grid] } else { old @grids }
  claim @district == old @district
  claim succeeds
    == (not area_in(@district, old grid).is_empty()
      and nests_in(@district, old grid, @grids[0])
      and (old @grids).all(
        other => other.name != (old grid).name and can_coexist(@district, old grid, other)
      ))

  if @grids.any(other => other.name == grid.name) { fail Misfit.name_taken(grid.name) }
  @check_fit(grid)
  @grids.push(grid)
}

// Puts a grid in the place of the one with its name, or at the end if its name is new.
pub fn GridSet.insert_or_replace(edit self, take grid: Grid) {
  claim @district == old @district
  claim if fails { @grids == old @grids }
  claim if succeeds and (old @grids).all(other => other.name != (old grid).name) {
    @grids == old @grids + [old grid]
  }

  claim every at, other in old @grids {
    if succeeds and other.name == (old grid).name {
      at > 0 and @grids.size == (old @grids).size and every i, now in @grids {
        now == if i == at { old grid } else { (old @grids)[i] }
      }
    }
  }

  // A local grid can always replace itself.
  claim if (old @grids)[1..].has(old grid) { succeeds and @grids == old @grids }

  at = @grids.find_where(other => other.name == grid.name) else return @insert(grid)
  if at == 0 { fail Misfit.replaces_base(grid.name) }
  @check_fit(grid)
  @grids[at] = grid
}

// A grid with the same name isn't in the way, since that's the one to be replaced.
fn GridSet.check_fit(self, grid: Grid) {
  if @area_of(grid).is_empty() { fail Misfit.outside_district(grid.name) }
  base = @grids[0]
  if grid.cell_area() >= base.cell_area() { fail Misfit.not_finer_than_base(grid.name, base.name) }
  if not nests_in(@district, grid, base) { fail Misfit.not_inside_base(grid.name, base.name) }
  for other in @grids {
    if not can_coexist(@district, grid, other) and other.name != grid.name {
      fail Misfit.overlaps(grid.name, other.name)
    }
  }
}

// They differ in nothing but their shifts.
pub spec fn have_same_layout(a: GridSet, b: GridSet) -> Bool {
  a.district == b.district
    and a.grids.size == b.grids.size
    and every at in 0..a.grids.size { a.grids[at].has_layout_of(b.grids[at]) }
}

// Gives one of the grids the shifts of another version of it.
pub fn GridSet.replace_shifts(edit self, at: Size, take grid: Grid) {
  require at < @grids.size, grid.has_layout_of(@grids[at])

  @grids[at] = grid
}

// The finest grid that this one is nested in. The base has none, and nor has a grid that only
// touches the district, since the grid beside it has its points too.
pub fn GridSet.parent_of(self, grid: Grid) -> read Grid? {
  // A grid is never said to be inside one that's only beside it.
  claim if result is some(parent) {
    parent.extent().intersection(grid.extent()).has_area() and every point: Point {
      if @district.contains(point) and grid.extent().contains(point) {
        parent.extent().contains(point)
      }
    }
  }

  if not @area_of(grid).has_area() { return none }

  var parent: Size? = none
  for i, other in @grids {
    if not nests_in(@district, grid, other) { continue }
    if parent is some(at) and not outranks(other, @grids[at]) { continue }
    parent = i
  }

  @grids[try parent]
}

// The rule for a point that two grids contain: smaller cells win, and then the earlier name. It
// looks at nothing that a trim changes.
pub fn outranks(a: Grid, b: Grid) -> Bool {
  a.cell_area() < b.cell_area() or (a.cell_area() == b.cell_area() and a.name < b.name)
}

// Indexes of grids, with the one that a point would use first.
pub spec fn is_ranked(indexes: [Size], set: GridSet) -> Bool {
  (every i in indexes { i < set.grids.size }) and every later in 0..indexes.size {
    every earlier in 0..later {
      not outranks(set.grids[indexes[later]], set.grids[indexes[earlier]])
    }
  }
}

// Returns the index of the grid that a point uses, or none if it's outside the grids or the
// district.
pub fn GridSet.locate(self, point: Point) -> Size? {
  claim (result is not none)
    == (@district.contains(point) and @grids.any(grid => grid.extent().contains(point)))
  claim if result is some(at) { at < @grids.size and @grids[at].extent().contains(point) }
  claim if result is some(at) {
    every i, other in @grids {
      if i != at and other.extent().contains(point) {
        @grids[at].cell_area() <= other.cell_area()
          and if @grids[at].cell_area() == other.cell_area() { @grids[at].name < other.name }
      }
    }
  }

  if not @district.contains(point) { return none }

  var best: Size? = none
  for i, grid in @grids {
    if not grid.extent().contains(point) { continue }
    if best is some(at) and not outranks(grid, @grids[at]) { continue }
    best = i
  }

  best
}

// Converts an old point to the new survey, or returns none if no grid applies to it.
pub fn GridSet.convert(self, point: Point) -> Point? {
  claim (result is not none)
    == (@district.contains(point) and @grids.any(grid => grid.extent().contains(point)))
  claim never panics
  claim if result is some(moved) {
    @locate(point) is some(at)
      and moved.x == point.x + @grids[at].shift_at(point).x
      and moved.y == point.y + @grids[at].shift_at(point).y
  }

  @grids[try @locate(point)].moved(point)
}

// This is the harm that an insert mustn't do. Its first two conditions are what `insert` claims.
pub proof fn insert_changes_nothing_elsewhere(
  before: GridSet,
  after: GridSet,
  grid: Grid,
  point: Point,
) {
  require after.grids == before.grids + [grid], after.district == before.district
  require not grid.extent().contains(point)

  claim after.convert(point) == before.convert(point)
}

pub data NothingInDistrict {}

// Cuts out what a district needs. A set that was trimmed before can't regain what it lost, so the
// new district is the part that the two have in common.
pub fn GridSet.trimmed(self, wanted: Rect) -> GridSet {
  claim fails == not @area_of(@grids[0]).intersection(wanted).has_area()
  claim if succeeds {
    are_crops(result.grids, @grids, result.district)
      and result.district == @district.intersection(wanted)
  }

  claim if succeeds {
    every point: Point {
      result.convert(point) == if wanted.contains(point) { @convert(point) } else { none }
    }
  }

  district = @district.intersection(wanted)
  if not area_in(district, @grids[0]).has_area() { fail NothingInDistrict {} }

  var grids: List<Grid> = [@grids[0].cropped(district)]
  for at in 1..@grids.size {
    invariant grids.size > 0 and is_crop(grids[0], @grids[0], district)
    invariant every kept in grids { not area_in(district, kept).is_empty() }

    // Cropping changes no grid's area within the district, so they still nest.
    invariant every i in 1..grids.size { nests_in(district, grids[i], grids[0]) }
    invariant every i in 0..grids.size {
      every j in 0..i {
        grids[i].name != grids[j].name and can_coexist(district, grids[i], grids[j])
      }
    }

    invariant are_crops(grids, @grids[..at], district)

    if area_in(district, @grids[at]).is_empty() { continue }
    cropped = @grids[at].cropped(district)
    prove nests_in(district, cropped, grids[0])
    prove every j in 0..at { can_coexist(district, @grids[at], @grids[j]) }
    prove every kept in grids {
      cropped.name != kept.name and can_coexist(district, cropped, kept)
    }

    grids.push(cropped)
  }

  part = GridSet { district, grids }
  prove every point: Point {
    if district.contains(point) { part.convert(point) == @convert(point) }
  } by {
    trim_keeps_conversion(part, self, point)
  }

  part
}

// There's a crop of each grid that reaches the district, and nothing else.
spec fn are_crops(crops: [Grid], grids: [Grid], district: Rect) -> Bool {
  (every kept in crops {
    any grid in grids { is_crop(kept, grid, district) }
  })
    and every grid in grids {
      area_in(district, grid).is_empty() or any kept in crops { is_crop(kept, grid, district) }
    }
}

proof fn trim_keeps_conversion(part: GridSet, whole: GridSet, point: Point) {
  require are_crops(part.grids, whole.grids, part.district),
    part.district.contains(point),
    whole.district.contains(point)

  claim part.convert(point) == whole.convert(point)

  prove (part.locate(point) is none) == (whole.locate(point) is none)

  if part.locate(point) is some(i) and whole.locate(point) is some(j) {
    prove not outranks(part.grids[i], whole.grids[j])
    prove not outranks(whole.grids[j], part.grids[i])

    // Names are unique, so if neither outranks the other, they're the same grid.
    prove is_crop(part.grids[i], whole.grids[j], part.district)
    crop_keeps_shift(part.grids[i], whole.grids[j], part.district, point)
  }
}
