// Finds the few patches that can shift a point to a target, without trying them all.
import ./geometry { Point }
import ./miss { max_miss }
import ./patches { Patch }

// Patches that follow each other are mostly neighbors, so a run of this many is ruled out at once.
const run_size = 64

// There's a bound for each patch, and one for each run of them.
pub type PatchIndex { pub readonly patches: List<Patch>, bounds: List<Bound>, runs: List<Bound> }
  claim @bounds.size == @patches.size and @runs.size == (@patches.size + run_size - 1) / run_size
  claim every i, patch in @patches {
    @bounds[i] == Bound.of(patch) and @runs[i / run_size].encloses(@bounds[i])
  }

pub fn PatchIndex.new(take patches: List<Patch>) -> PatchIndex {
  claim result.patches == old patches

  bounds = patches.map(patch => Bound.of(patch))
  var runs = List<Bound>()
  for i, bound in bounds {
    invariant runs.size == (i + run_size - 1) / run_size

    if i % run_size == 0 { runs.push(bound) } else { runs[i / run_size].widen_to(bound) }
  }

  PatchIndex { patches, bounds, runs }
}

// Leaves out the patches whose shifts can't take a point to within `max_miss` of the target.
pub fn PatchIndex.patches_for(self, target: Point) -> List<Patch> {
  claim never panics
  claim every patch in result { @patches.has(patch) }
  claim every patch in @patches {
    if patch.shifts.sources_in(patch.area, target) is not none { result.has(patch) }
  }

  var found = List<Patch>()
  for run, bound in @runs {
    invariant every done in 0..min(run * run_size, @patches.size) {
      if @bounds[done].contains(target) { found.has(@patches[done]) }
    }

    if not bound.contains(target) { continue }
    for i in run * run_size..min((run + 1) * run_size, @patches.size) {
      if @bounds[i].contains(target) { found.push(@patches[i]) }
    }
  }

  found
}

// A rectangle of new points. Unlike a Rect, it may lie past the limit of coordinates.
data Bound { west: Int, south: Int, east: Int, north: Int }

fn Bound.of(patch: Patch) -> Bound {
  Bound {
    west: patch.area.x.low + patch.shifts.low.x - max_miss,
    south: patch.area.y.low + patch.shifts.low.y - max_miss,
    east: patch.area.x.high + patch.shifts.high.x + max_miss,
    north: patch.area.y.high + patch.shifts.high.y + max_miss,
  }
}

fn Bound.contains(self, point: Point) -> Bool {
  @west <= point.x <= @east and @south <= point.y <= @north
}

fn Bound.widen_to(edit self, other: Bound) {
  @west = min(@west, other.west)
  @south = min(@south, other.south)
  @east = max(@east, other.east)
  @north = max(@north, other.north)
}

spec fn Bound.encloses(self, other: Bound) -> Bool {
  @west <= other.west and @south <= other.south and other.east <= @east and other.north <= @north
}
