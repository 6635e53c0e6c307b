// Finds the old point that converts to a new one.
//
// Refining against the whole set would bounce across a jump, or miss a second answer behind it. So
// each grid proposes an answer by itself, and the real conversion decides whether that one stands.
import ./geometry { Point, Rect }
import ./grid { Grid }
import ./grid_set { GridSet }
import ./slopes { apart, changes_by_half, is_gentle, magnitude }

// In micrometers along each axis. Shifts are rounded, so a few new points have no exact source.
const max_miss = 1

// Answers that are this close along each axis, in micrometers, count as one place.
const same_place = 1000

// Real grids settle in three or four rounds. This many are enough while shifts change by up to half
// of the distance between two points.
const max_rounds = 100

// No shift is larger, in micrometers.
const reach = 1 << 31

pub type NoSource = outside | in_gap | unsettled | ambiguous(Point, Point)

pub NoSource is Shown {
  fn text(self) -> Text {
    match self {
      :outside => "its old position is outside the area that the file covers"
      :in_gap => "no old point converts to it, because of a jump between grids"
      :unsettled => "the refinement didn't settle, because the shifts change too steeply"
      :ambiguous(a, b) => "both {a} and {b} convert to it"
    }
  }
}

// An old point that converts to within `miss` of the target.
data Candidate { point: Point, miss: Int }

pub fn find_source(set: GridSet, target: Point) -> Point fails NoSource {
  claim never panics
  claim if succeeds { converts_to(set, result, target) }

  // If an old point converts to the target, the answer is exact and is at that place, or else the
  // refusal names two. So one of two places is never given as if it were the only one.
  claim every source: Point {
    if is_findable(set, source, target) {
      if succeeds {
        set.convert(result) == target and apart(result, source) <= 1002
      } else {
        fails :ambiguous(_, _)
      }
    }
  }

  // However steep the grids are, a point never comes back as another place, and is never said to
  // have no source if it has one.
  claim every source: Point {
    if set.convert(source) == target {
      if succeeds {
        set.convert(result) == target and apart(result, source) <= 1002
      } else {
        fails :ambiguous(_, _) or fails :unsettled
      }
    }
  }

  // What a refusal says is true.
  claim if fails :ambiguous(a, b) {
    converts_to(set, a, target) and converts_to(set, b, target) and apart(a, b) > 1000
  }

  claim if fails :in_gap { is_behind_jump(set, target) }

  var candidates = List<Candidate>(), reason = NoSource.outside
  for at, grid in set.grids {
    invariant every each in candidates { is_candidate(set, each, target) }
    invariant every source: Point {
      if is_findable(set, source, target) and set.locate(source) is some(used) and used < at {
        any each in candidates { each.miss == 0 and apart(each.point, source) <= 2 }
      }
    }

    invariant reason is not :ambiguous(_, _)
    invariant if reason == :in_gap { is_behind_jump(set, target) }

    match refine(grid, set.area_of(grid), target) {
      :beyond_edge => {}
      :unsettled => reason = :unsettled
      :settled(estimate) => if best_near(set, estimate, target) is some(candidate) {
        candidates.push(candidate)
      } else if reason == :outside {
        reason = :in_gap
      }
    }
  }

  // The position breaks ties, so that the order of the grids doesn't.
  best = candidates.min_by(each => (each.miss, each.point.x, each.point.y)) else fail reason
  if candidates.first_where(each => distance(each.point, best.point) > same_place) is some(rival) {
    fail :ambiguous(best.point, rival.point)
  }

  best.point
}

type Refinement = settled(Point) | beyond_edge | unsettled

// Subtracts the shift at the estimate from the target, over and over. The estimate is held within
// `area`, because a point near the edge can be shifted out of it, and has to be found all the same.
fn refine(grid: Grid, area: Rect, target: Point) -> Refinement {
  proved require not area.is_empty(), grid.extent().encloses(area)

  claim if result is :settled(point) { area.contains(point) and miss_in(grid, point, target) <= 1 }
  claim every source: Point {
    if is_findable_in(grid, area, source, target) {
      result is :settled(point) and apart(point, source) <= 1
    }
  }

  if not area.is_near(target, reach) { return :beyond_edge }

  var estimate = area.nearest_to(target)
  for round in 0..max_rounds {
    invariant area.contains(estimate)

    // Each round halves the error, down to the micrometer that rounding leaves.
    invariant every source: Point {
      if is_findable_in(grid, area, source, target) {
        round < max_rounds
          and apart(estimate, source) <= 1 + (reach >> min(round, 32))
          and if round > 32 { miss_in(grid, estimate, target) <= 1 }
      }
    }

    shift = grid.shift_at(estimate)
    wanted = Point { x: target.x - shift.x, y: target.y - shift.y }
    next = area.nearest_to(wanted)
    prove if is_gentle(grid) { changes_by_half(grid, estimate, next) }
    prove every source: Point {
      if is_findable_in(grid, area, source, target) {
        2 * apart(wanted, source) <= apart(estimate, source) + 1
          and apart(next, source) <= apart(wanted, source)
      }
    } by {
      prove changes_by_half(grid, estimate, source)
    }

    prove reach >> min(round + 1, 32) == (reach >> min(round, 32)) / 2

    if next == estimate or round == max_rounds - 1 {
      if distance(wanted, estimate) <= max_miss { return :settled(estimate) }
      if distance(next, estimate) <= max_miss { return :beyond_edge }
    }

    estimate = next
  }

  :unsettled
}

// Rounding can leave an estimate a micrometer off, and on the wrong side of an edge, so this tries
// its neighbors too.
fn best_near(set: GridSet, estimate: Point, target: Point) -> Candidate? {
  claim if result is some(found) {
    is_candidate(set, found, target) and apart(found.point, estimate) <= 1
  }

  claim every source: Point {
    if apart(source, estimate) <= 1 and set.convert(source) == target {
      result is some(found) and found.miss == 0
    }
  }

  claim if converts_to(set, estimate, target) { result is not none }

  var best: Candidate? = none
  for dx in [0, -1, 1] {
    for dy in [0, -1, 1] {
      point = Point { x: estimate.x + dx, y: estimate.y + dy }
      miss = distance(set.convert(point) else continue, target)
      if miss == 0 { return Candidate { point, miss } }
      if miss <= max_miss and best is none { best = Candidate { point, miss } }
    }
  }

  best
}

// The larger of the differences along the two axes.
fn distance(a: Point, b: Point) -> Int { max((a.x - b.x).abs(), (a.y - b.y).abs()) }

// ## The terms that the claims use

spec fn converts_to(set: GridSet, point: Point, target: Point) -> Bool {
  set.convert(point) is some(back) and -1 <= back.x - target.x <= 1 and -1 <= back.y - target.y <= 1
}

spec fn is_candidate(set: GridSet, candidate: Candidate, target: Point) -> Bool {
  set.convert(candidate.point) is some(back)
    and candidate.miss == apart(back, target)
    and candidate.miss <= 1
}

// How far from the target one grid's shift leaves a point, whether or not the point uses that grid.
spec fn miss_in(grid: Grid, point: Point, target: Point) -> Int {
  require grid.extent().contains(point)

  x = point.x + grid.shift_at(point).x - target.x
  y = point.y + grid.shift_at(point).y - target.y
  max(magnitude(x), magnitude(y))
}

// A grid would have shifted a point of its own to the target, but that point uses another grid.
spec fn is_behind_jump(set: GridSet, target: Point) -> Bool {
  any i, grid in set.grids {
    any point: Point {
      set.area_of(grid).contains(point)
        and miss_in(grid, point, target) <= 1
        and set.locate(point) != i
    }
  }
}

// An old point that converts exactly to the target, by a grid that's gentle.
spec fn is_findable(set: GridSet, source: Point, target: Point) -> Bool {
  set.convert(source) == target and set.locate(source) is some(at) and is_gentle(set.grids[at])
}

spec fn is_findable_in(grid: Grid, area: Rect, source: Point, target: Point) -> Bool {
  require grid.extent().encloses(area)

  is_gentle(grid) and area.contains(source) and miss_in(grid, source, target) == 0
}
