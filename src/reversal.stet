// Finds the old point that converts to a new one.
//
// Refining against the whole set would bounce across a jump, or miss a second answer behind it. So
// each grid proposes an answer by itself, and the real conversion decides whether that one stands.
// Where a grid isn't gentle it can have several answers, so each of its cells proposes its own, and
// only a bad cell is searched.
import ./bad_cells { Budget }
import ./gentle { bad_cell_is_in_steep_grid, is_gentle_cell }
import ./geometry { Point, Rect }
import ./grid { Grid }
import ./grid_set { GridSet }
import ./measures { apart, magnitude }
import ./miss { max_miss }
import ./patch_index { PatchIndex }
import ./patches {
  Patch, Patches, bad_cell_is_uncovered, has_point, is_hidden, is_in_uncovered_reach, is_patch,
  is_used,
}
import ./slopes { bad_reach_is_kept, is_gentle, is_in_bad_reach, is_steep, rounded_shift_is_gentle }

// Answers that are this close along each axis, in micrometers, count as one place.
const same_place = 1000

// Real grids settle in three or four rounds. This many are enough for any that's gentle.
const max_rounds = 100

// No shift is larger, in micrometers.
const max_shift = 1 << 31

pub type NoSource = outside | in_gap | unsettled | ambiguous(Point, Point)

pub NoSource is Shown {
  fn text(self) -> Text {
    match self {
      :outside => "its old position is outside the area that the file covers"
      :in_gap => "no old point converts to it, because of a jump between grids"
      :unsettled => "the refinement didn't settle, because the shifts change too steeply"
      :ambiguous(a, b) => "both {a} and {b} convert to it"
    }
  }
}

// An old point that converts to within `miss` of the target.
data Candidate { point: Point, miss: Int }

// A point that the grid with this index may shift to the target.
data Estimate { grid: Size, point: Point }

// A set, with what reversing has to know about it.
pub type Reverser { pub readonly set: read GridSet, used: PatchIndex, hidden: PatchIndex }
  claim every patch in @used.patches { is_used(@set, patch) }
  claim every patch in @hidden.patches { is_hidden(@set, patch) }
  claim every point: Point {
    if @set.locate(point) is some(at) { has_point(@used.patches, at, point) }
  }

// This looks at every node, so make one for all the points of a run.
pub fn Reverser.new(set: GridSet) -> Reverser {
  claim result.set == set

  Patches { used, hidden } = Patches.of(set)
  Reverser { set, used: PatchIndex(used), hidden: PatchIndex(hidden) }
}

pub fn Reverser.find_source(self, target: Point) -> Point fails NoSource {
  claim never panics
  claim if succeeds { converts_to(@set, result, target) }

  // Even in a bad cell's reach, a point never comes back as another place, and is never said to
  // have no source if it has one.
  claim every source: Point {
    if @set.convert(source) == target {
      if succeeds {
        @set.convert(result) == target and apart(result, source) <= 1002
      } else {
        fails :ambiguous(_, _) or fails :unsettled
      }
    }
  }

  // A point is only refused as unsettled in a bad cell's reach, and `check` names that cell's grid.
  claim if fails :unsettled {
    any grid in @set.grids {
      is_in_bad_reach(grid, @set.district, target) and is_steep(grid)
    }
  }

  // For a converted point, a cell that's inside a finer grid doesn't count.
  claim every source: Point {
    if @set.convert(source) == target and fails :unsettled {
      any grid in @set.grids { is_in_uncovered_reach(@set, grid, target) }
    }
  }

  // What a refusal says is true.
  claim if fails :ambiguous(a, b) {
    converts_to(@set, a, target) and converts_to(@set, b, target) and apart(a, b) > 1000
  }

  claim if fails :in_gap { is_behind_jump(@set, target) }

  prove every grid in @set.grids {
    if is_in_bad_reach(grid, @set.district, target) { is_steep(grid) }
  } by {
    bad_cell_is_in_steep_grid(grid, @set.district, target)
  }

  near = @used.patches_for(target)
  prove every source: Point {
    if @set.convert(source) == target { has_source(@set, near, source, target) }
  } by {
    source_is_in_near_patch(@set, @used.patches, near, source, target)
  }

  prove every patch in near {
    if is_to_blame(@set, patch, target) {
      is_in_uncovered_reach(@set, @set.grids[patch.grid], target)
    }
  } by {
    bad_cell_is_uncovered(@set, patch, target)
  }

  estimates = estimates_in(@set, near, target) else fail :unsettled
  candidates = candidates_near(@set, estimates, target)

  // The position breaks ties, so that the order of the grids doesn't.
  best = candidates.min_by(each => (each.miss, each.point.x, each.point.y))
    else fail @why_no_source(estimates, target)
  rival = candidates.first_where(each => each.point.larger_distance_to(best.point) > same_place)
  if rival is some(other) { fail :ambiguous(best.point, other.point) }

  // A bad cell can stretch the map so far that a source falls between two micrometers. It has no
  // candidate, but it's a rival all the same.
  if estimates.any(
    each => each.point.larger_distance_to(best.point) > same_place + 1 and each.applies(@set)
  ) {
    fail :unsettled
  }

  best.point
}

// Returns none if the search of a bad cell gives up.
fn estimates_in(set: GridSet, patches: [Patch], target: Point) -> List<Estimate>? {
  proved require every patch in patches { is_patch(set, patch) }

  claim if result is none {
    any patch in patches { is_to_blame(set, patch, target) }
  }

  claim if result is some(found) {
    every each in found {
      any patch in patches { is_estimate_in(set, patch, each, target) }
    }
  }

  claim every source: Point {
    if result is some(found) and has_source(set, patches, source, target) {
      any each in found { apart(each.point, source) <= 1 }
    }
  }

  var estimates = List<Estimate>(), budget = Budget.new()
  for i, patch in patches {
    invariant every source: Point {
      if has_source(set, patches[..i], source, target) {
        any each in estimates { apart(each.point, source) <= 1 }
      }
    }

    sources = patch.shifts.sources_in(patch.area, target) else continue
    grid = set.grids[patch.grid]
    if patch.is_tile {
      proof bad_reach_is_kept(grid, sources, patch.area, target)
      proof bad_reach_is_kept(grid, sources, set.district, target)
      places = try places_by_cell(grid, sources, target, edit budget)
      estimates += places.map(point => Estimate { grid: patch.grid, point })
    } else if refine(grid, patch.area, target) is some(point) {
      estimates.push(Estimate { grid: patch.grid, point })
    }
  }

  estimates
}

// The places in `area` that the grid may shift to the target, or none if a search gives up.
fn places_by_cell(grid: Grid, area: Rect, target: Point, edit budget: Budget) -> List<Point>? {
  proved require not area.is_empty(), grid.extent().encloses(area)
  proved require area.is_near(target, max_shift + max_miss)

  claim if result is none { is_in_bad_reach(grid, area, target) }
  claim if result is some(places) {
    every place in places {
      area.contains(place)
        and (miss_in(grid, place, target) <= 1 or is_in_bad_reach(grid, area, target))
    }
  }

  claim every source: Point {
    if result is some(places) and is_source_in(grid, area, source, target) {
      any place in places { apart(place, source) <= 1 }
    }
  }

  rows = grid.y.cells_over(area.y)
  columns = grid.x.cells_over(area.x)

  // A refusal names the first rival that was found, so this order decides which, if there are
  // several. It starts in the north-east, as a search does within a cell.
  var places = List<Point>()
  for column in reverse columns.first..columns.end {
    invariant every source: Point {
      if is_source_in(grid, area, source, target) and grid.x.cell_at(source.x) >= column {
        any place in places { apart(place, source) <= 1 }
      }
    }

    for row in reverse rows.first..rows.end {
      invariant every source: Point {
        if is_source_in(grid, area, source, target)
            and (grid.x.cell_at(source.x) > column
              or (grid.x.cell_at(source.x) == column and grid.y.cell_at(source.y) >= row)) {
          any place in places { apart(place, source) <= 1 }
        }
      }

      if not bad_cells.cell_may_have_source(grid, column, row, target) { continue }
      part = grid.cell(column, row).intersection(area)
      if not is_gentle_cell(grid, column, row) {
        places += try bad_cells.search(grid, part, target, edit budget)
      } else if refine(grid, part, target) is some(place) {
        places.push(place)
      }
    }
  }

  places
}

fn candidates_near(set: GridSet, estimates: [Estimate], target: Point) -> List<Candidate> {
  proved require every each in estimates { is_estimate(set, each, target) }

  claim never panics
  claim every each in result { is_candidate(set, each, target) }
  claim every estimate in estimates { has_candidates(set, estimate.point, result, target) }

  var candidates = List<Candidate>()
  for i, estimate in estimates {
    invariant every done in estimates[..i] { has_candidates(set, done.point, candidates, target) }

    if best_near(set, estimate.point, target) is some(candidate) { candidates.push(candidate) }
  }

  candidates
}

// Whether the point uses the grid that proposed it.
fn Estimate.applies(self, set: GridSet) -> Bool { set.locate(@point) == @grid }

fn Reverser.why_no_source(self, failed: [Estimate], target: Point) -> NoSource {
  proved require every each in failed {
    is_estimate(@set, each, target) and not converts_to(@set, each.point, target)
  }

  claim result is not :ambiguous(_, _)
  claim if result == :in_gap { is_behind_jump(@set, target) }
  claim if result == :unsettled {
    any grid in @set.grids { is_in_bad_reach(grid, @set.district, target) }
  }

  if failed.any(each => each.applies(@set)) { return :unsettled }

  // No point uses a hidden patch, but only those can tell a gap from the outside.
  hidden = estimates_in(@set, @hidden.patches_for(target), target) else return :unsettled
  estimates = failed + hidden
  prove every each in estimates { is_estimate(@set, each, target) and not each.applies(@set) }
  if estimates.is_empty() { return :outside }
  is_covered = estimates.any(
    each => @set.grids[each.grid].moved(each.point).larger_distance_to(target) <= max_miss
  )
  if is_covered { :in_gap } else { :unsettled }
}

// Subtracts the shift at the estimate from the target, over and over. The estimate is held within
// `area`, because a point near the edge can be shifted out of it, and has to be found all the same.
fn refine(grid: Grid, area: Rect, target: Point) -> Point? {
  proved require not area.is_empty(), grid.extent().encloses(area)
  proved require is_gentle(grid, area), area.is_near(target, max_shift + max_miss)

  claim if result is some(point) { area.contains(point) and miss_in(grid, point, target) <= 1 }
  claim every source: Point {
    if is_source_in(grid, area, source, target) {
      result is some(point) and apart(point, source) <= 1
    }
  }

  var estimate = area.nearest_to(target)
  for round in 0..max_rounds {
    invariant area.contains(estimate)

    // Each round halves the error, down to the micrometer that rounding leaves.
    invariant every source: Point {
      if is_source_in(grid, area, source, target) {
        round < max_rounds
          and apart(estimate, source) <= 1 + (max_shift >> min(round, 32))
          and if round > 32 { miss_in(grid, estimate, target) <= 1 }
      }
    }

    shift = grid.shift_at(estimate)
    wanted = Point { x: target.x - shift.x, y: target.y - shift.y }
    next = area.nearest_to(wanted)
    proof rounded_shift_is_gentle(grid, area, estimate, next)
    prove every source: Point {
      if is_source_in(grid, area, source, target) {
        2 * apart(wanted, source) <= apart(estimate, source) + 1
          and apart(next, source) <= apart(wanted, source)
          and if apart(estimate, source) <= 1 { miss_in(grid, next, target) <= 1 }
      }
    } by {
      rounded_shift_is_gentle(grid, area, estimate, source)
      rounded_shift_is_gentle(grid, area, next, source)
    }

    prove max_shift >> min(round + 1, 32) == (max_shift >> min(round, 32)) / 2

    if next == estimate or round == max_rounds - 1 {
      if wanted.larger_distance_to(estimate) <= max_miss { return estimate }
      break
    }

    estimate = next
  }

  none
}

// Rounding can leave an estimate a micrometer off, and on the wrong side of an edge, so this tries
// its neighbors too.
fn best_near(set: GridSet, estimate: Point, target: Point) -> Candidate? {
  claim if result is some(found) {
    is_candidate(set, found, target) and apart(found.point, estimate) <= 1
  }

  claim every source: Point {
    if apart(source, estimate) <= 1 and set.convert(source) == target {
      result is some(found) and found.miss == 0
    }
  }

  claim if converts_to(set, estimate, target) { result is not none }

  var best: Candidate? = none
  for dx in [0, -1, 1] {
    for dy in [0, -1, 1] {
      point = Point { x: estimate.x + dx, y: estimate.y + dy }
      back = set.convert(point) else continue
      miss = back.larger_distance_to(target)
      if miss == 0 { return Candidate { point, miss } }
      if miss <= max_miss and best is none { best = Candidate { point, miss } }
    }
  }

  best
}

// ## The terms that the claims use

spec fn converts_to(set: GridSet, point: Point, target: Point) -> Bool {
  set.convert(point) is some(back) and -1 <= back.x - target.x <= 1 and -1 <= back.y - target.y <= 1
}

// Only a bad cell proposes a point that it doesn't shift to within a micrometer of the target.
spec fn is_estimate(set: GridSet, estimate: Estimate, target: Point) -> Bool {
  estimate.grid < set.grids.size
    and set.area_of(set.grids[estimate.grid]).contains(estimate.point)
    and set.area_of(set.grids[estimate.grid]).is_near(target, max_shift + max_miss)
    and (miss_in(set.grids[estimate.grid], estimate.point, target) <= 1
      or is_in_bad_reach(set.grids[estimate.grid], set.district, target))
}

spec fn is_estimate_in(set: GridSet, patch: Patch, estimate: Estimate, target: Point) -> Bool {
  is_estimate(set, estimate, target)
    and estimate.grid == patch.grid
    and patch.area.contains(estimate.point)
    and (miss_in(set.grids[estimate.grid], estimate.point, target) <= 1
      or is_to_blame(set, patch, target))
}

// One of the patch's bad cells has the target in its reach.
spec fn is_to_blame(set: GridSet, patch: Patch, target: Point) -> Bool {
  patch.grid < set.grids.size
    and patch.is_tile
    and is_in_bad_reach(set.grids[patch.grid], patch.area, target)
}

spec fn has_source(set: GridSet, patches: [Patch], source: Point, target: Point) -> Bool {
  set.convert(source) == target
    and set.locate(source) is some(at)
    and has_point(patches, at, source)
}

// The patch that has a source is among those whose shifts can take a point to the target.
proof fn source_is_in_near_patch(
  set: GridSet,
  all: [Patch],
  near: [Patch],
  source: Point,
  target: Point,
) {
  require set.convert(source) == target, has_source(set, all, source, target)
  require every patch in all { is_patch(set, patch) }
  require every patch in all {
    if patch.shifts.sources_in(patch.area, target) is not none { near.has(patch) }
  }

  claim has_source(set, near, source, target)
}

spec fn is_candidate(set: GridSet, candidate: Candidate, target: Point) -> Bool {
  set.convert(candidate.point) is some(back)
    and candidate.miss == apart(back, target)
    and candidate.miss <= 1
}

// If the estimate converts to the target, or is beside a source, a candidate stands for that.
spec fn has_candidates(
  set: GridSet,
  estimate: Point,
  candidates: [Candidate],
  target: Point,
) -> Bool {
  (if converts_to(set, estimate, target) {
    any each in candidates { apart(each.point, estimate) <= 1 }
  })
    and every source: Point {
      if apart(source, estimate) <= 1 and set.convert(source) == target {
        any each in candidates { each.miss == 0 and apart(each.point, source) <= 2 }
      }
    }
}

// How far from the target one grid's shift leaves a point, whether or not the point uses that grid.
spec fn miss_in(grid: Grid, point: Point, target: Point) -> Int {
  require grid.extent().contains(point)

  x = point.x + grid.shift_at(point).x - target.x
  y = point.y + grid.shift_at(point).y - target.y
  max(magnitude(x), magnitude(y))
}

// A grid would have shifted a point of its own to the target, but that point uses another grid.
spec fn is_behind_jump(set: GridSet, target: Point) -> Bool {
  any i, grid in set.grids {
    any point: Point {
      set.area_of(grid).contains(point)
        and miss_in(grid, point, target) <= 1
        and set.locate(point) != i
    }
  }
}

spec fn is_source_in(grid: Grid, area: Rect, source: Point, target: Point) -> Bool {
  require grid.extent().encloses(area)

  area.contains(source) and miss_in(grid, source, target) == 0
}
