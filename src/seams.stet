// Measures how far the shift jumps where one grid gives way to another.
//
// Each edge is cut into pieces that have the same grid on them and the same grid beyond them. Along
// a piece, both shifts are linear between the lines of the two grids, so the largest jump is on one
// of those lines or at an end, and nothing has to be sampled.
import ./difference { Difference, max_part }
import ./geometry { Coordinate, Distance, Point, Rect, Span, everywhere }
import ./grid { Axis, Grid, Name }
import ./grid_set { GridSet, is_ranked, outranks }
import ./jump_bound { differ_by_over, jump_is_largest_at_an_end }

part crossings

pub type Side = west | east | south | north

// A grid's shift at a point, less its neighbor's.
pub data Jump { at: Point, difference: Difference }

fn Jump.squared(self) -> i128 {
  i128(@difference.x) * @difference.x + i128(@difference.y) * @difference.y
}

pub fn Jump.exceeds(self, tolerance: Int) -> Bool {
  claim result
    == (@difference.x * @difference.x + @difference.y * @difference.y > tolerance * tolerance)

  @squared() > i128(tolerance) * tolerance
}

// In micrometers. It's rounded up, so that a jump that's over a tolerance never prints as within
// it. A float's square root would lose that last micrometer from about 67 m up.
pub fn Jump.length(self) -> Size {
  claim every tolerance: Distance { (result > tolerance) == @exceeds(tolerance) }

  var low = 0, high = 2 * max_part
  while low < high {
    invariant 0 <= low <= high <= 2 * max_part

    // The length is from low to high.
    invariant not @exceeds(high) and (low == 0 or @exceeds(low - 1))

    middle = (low + high) / 2
    if @exceeds(middle) { low = middle + 1 } else { high = middle }
  }

  low
}

// All of one side of a grid that has the same neighbor beyond it. Points on it use `grid`.
pub data Seam { grid: Name, side: Side, neighbor: Name, largest: Jump }

pub fn find_seams(set: GridSet) -> List<Seam> {
  claim never panics

  // No jump is made up.
  claim every seam in result { is_real(seam, set) }

  // No jump is missed, or said to be within a tolerance that it's over.
  claim every crossing: Crossing {
    every tolerance: Distance {
      if is_over(set, crossing, tolerance) { is_reported(result, set, crossing, tolerance) }
    }
  }

  areas = set.grids.map(grid => set.area_of(grid))
  var seams = List<Seam>()
  for at in 0..set.grids.size {
    invariant every seam in seams { is_real(seam, set) }

    for i, side in Side.all {
      invariant every crossing: Crossing {
        every tolerance: Distance {
          if is_over(set, crossing, tolerance)
              and (crossing.from < at or (crossing.from == at and Int(crossing.side) < i)) {
            is_reported(seams, set, crossing, tolerance)
          }
        }
      }

      seams += seams_along(set, areas, at, side)
    }
  }

  seams
}

// One side of a grid, or a piece of one.
data Edge { side: Side, line: Coordinate, span: Span }

fn Edge.of_area(area: Rect, side: Side) -> Edge {
  match side {
    :west => Edge { side, line: area.x.low, span: area.y }
    :east => Edge { side, line: area.x.high, span: area.y }
    :south => Edge { side, line: area.y.low, span: area.x }
    :north => Edge { side, line: area.y.high, span: area.x }
  }
}

fn Edge.runs_north(self) -> Bool { @side is :west | :east }

fn Edge.rect(self) -> Rect {
  across = Span { low: @line, high: @line }
  if @runs_north() { Rect { x: across, y: @span } } else { Rect { x: @span, y: across } }
}

fn Edge.point_at(self, position: Int) -> Point {
  if @runs_north() { Point { x: @line, y: position } } else { Point { x: position, y: @line } }
}

fn Edge.axis_of(self, grid: Grid) -> Axis {
  if @runs_north() { grid.y } else { grid.x }
}

// Whether an area that has this edge in it goes on past it.
fn Edge.is_passed_by(self, area: Rect) -> Bool { Edge.of_area(area, @side).line != @line }

// Cuts the edge wherever one of these areas, which all touch it, begins or ends. An edge of which a
// trim has left just one point has no pieces, and so is no seam.
fn Edge.pieces(self, areas: [Rect]) -> List<Edge> {
  require @span.low <= @span.high, areas.size > 0
  proved require every area in areas { not area.intersection(@rect()).is_empty() }

  claim every piece in result {
    piece.side == @side
      and piece.line == @line
      and piece.span.low <= piece.span.high
      and @span.encloses(piece.span)
  }

  // Where an area runs along the edge, each point is on a piece that's wholly in that area.
  claim every area in areas {
    every position: Int {
      if run_together(@span, along(area, @side))
          and @span.contains(position)
          and along(area, @side).contains(position) {
        any piece in result {
          piece.span.contains(position) and along(area, @side).encloses(piece.span)
        }
      }
    }
  }

  var cuts = List<Coordinate>()
  for i, area in areas {
    invariant every cut in cuts { @span.contains(cut) }
    invariant every done in areas[..i] {
      cuts.has(max(@span.low, along(done, @side).low))
        and cuts.has(min(@span.high, along(done, @side).high))
    }

    shared = Edge.of_area(area, @side).span.intersection(@span)
    cuts.extend([shared.low, shared.high])
  }

  cuts.sort()
  cuts.dedup()

  pieces = List.filled_by(cuts.size - 1, i => Edge {
    ..self,
    span: Span { low: cuts[i], high: cuts[i + 1] },
  })

  prove every area in areas {
    every position: Int {
      if run_together(@span, along(area, @side))
          and @span.contains(position)
          and along(area, @side).contains(position) {
        any piece in pieces {
          piece.span.contains(position) and along(area, @side).encloses(piece.span)
        }
      }
    }
  } by {
    position_has_piece(cuts, pieces, along(area, @side).intersection(@span), position)
  }

  pieces
}

// `areas` has the area of each of the set's grids.
fn seams_along(set: GridSet, areas: [Rect], at: Size, side: Side) -> List<Seam> {
  require at < set.grids.size
  proved require are_areas(areas, set)

  claim every seam in result { is_real(seam, set) }
  claim every crossing: Crossing {
    every tolerance: Distance {
      if is_over(set, crossing, tolerance) and crossing.from == at and crossing.side == side {
        is_reported(result, set, crossing, tolerance)
      }
    }
  }

  grid = set.grids[at]
  edge = Edge.of_area(areas[at], side)
  touching = grids_touching(set, areas, edge)
  prove touching.has(at)
  touched = touching.map(i => areas[i])
  pieces = edge.pieces(touched)
  prove every crossing: Crossing {
    if is_crossing(set, crossing) and crossing.from == at and crossing.side == side {
      touching.has(crossing.to) and any piece in pieces { is_on_piece(set, crossing, piece) }
    }
  } by {
    prove edge.rect().contains(crossing.point)
    prove touching.has(crossing.to)
    prove touched.has(areas[crossing.to])
    prove any piece in pieces {
      piece.span.contains(if edge.runs_north() { crossing.point.y } else { crossing.point.x })
        and along(areas[crossing.to], side).encloses(piece.span)
    }
  }

  var seams = Map<Size, Seam>()
  for done, piece in pieces {
    invariant every beyond, seam in seams {
      beyond < set.grids.size
        and seam.grid == grid.name
        and seam.side == side
        and seam.neighbor == set.grids[beyond].name
        and is_jump_between(seam.largest, grid, set.grids[beyond])
        and edge.rect().contains(seam.largest.at)
    }

    invariant every crossing: Crossing {
      every tolerance: Distance {
        every i in 0..done {
          if is_over(set, crossing, tolerance)
              and crossing.from == at
              and is_on_piece(set, crossing, pieces[i]) {
            seams.get(crossing.to) is some(seam) and seam.largest.exceeds(tolerance)
          }
        }
      }
    }

    beyond = grid_beyond(set, areas, touching, at, piece) else continue
    neighbor = set.grids[beyond]
    largest = largest_jump(piece, grid, neighbor)
    edit seam =
      seams.get_or_insert(beyond, Seam { grid: grid.name, side, neighbor: neighbor.name, largest })
    if largest.squared() > seam.largest.squared() { seam.largest = largest }
  }

  seams.values()
}

// Returns their indexes, with the grid that outranks the others first.
fn grids_touching(set: GridSet, areas: [Rect], edge: Edge) -> List<Size> {
  require areas.size == set.grids.size

  claim is_ranked(result, set)
  claim every i, area in areas {
    result.has(i) == not area.intersection(edge.rect()).is_empty()
  }

  var touching = List<Size>()
  for i, area in areas {
    invariant every each in touching { each < i }
    invariant every j in 0..i {
      touching.has(j) == not areas[j].intersection(edge.rect()).is_empty()
    }

    if not area.intersection(edge.rect()).is_empty() { touching.push(i) }
  }

  touching.sort_with((a, b) => outranks(set.grids[a], set.grids[b]))
  touching
}

// The grid that takes over beyond a piece of the edge of the grid at `at`, if that's a seam.
fn grid_beyond(set: GridSet, areas: [Rect], touching: [Size], at: Size, piece: Edge) -> Size? {
  proved require are_areas(areas, set), is_ranked(touching, set)

  claim if result is some(beyond) { beyond < areas.size and areas[beyond].encloses(piece.rect()) }
  claim every crossing: Crossing {
    if is_on_piece(set, crossing, piece)
        and crossing.from == at
        and touching.has(at)
        and touching.has(crossing.to) {
      result == crossing.to
    }
  }

  // A grid that outranks this one here reports the piece itself, if it ends here too.
  if touching.first_where(i => areas[i].encloses(piece.rect())) != at { return none }
  touching.first_where(i => areas[i].encloses(piece.rect()) and piece.is_passed_by(areas[i]))
}

fn largest_jump(piece: Edge, grid: Grid, neighbor: Grid) -> Jump {
  require piece.span.low <= piece.span.high
  require grid.extent().encloses(piece.rect()), neighbor.extent().encloses(piece.rect())

  claim is_jump_between(result, grid, neighbor) and piece.rect().contains(result.at)
  claim every point: Point {
    every tolerance: Distance {
      if piece.rect().contains(point) and differ_by_over(grid, neighbor, point, tolerance + 3) {
        result.exceeds(tolerance)
      }
    }
  }

  var positions: List<Int> = [piece.span.low, piece.span.high]
  positions += piece.axis_of(grid).positions_in(piece.span)
  positions += piece.axis_of(neighbor).positions_in(piece.span)
  positions.sort()

  jumps = positions.map(position => jump_at(piece.point_at(position), grid, neighbor))
  largest = jumps.max_by(jump => jump.squared()) else panic("a piece has ends")
  prove every position in positions {
    piece.span.contains(position)
      and jump_at(piece.point_at(position), grid, neighbor).squared() <= largest.squared()
  }

  prove every point: Point {
    every tolerance: Distance {
      if piece.rect().contains(point) and not largest.exceeds(tolerance) {
        not differ_by_over(grid, neighbor, point, tolerance + 3)
      }
    }
  } by {
    lines_are_enough(piece, grid, neighbor, positions, point, tolerance)
  }

  largest
}

fn jump_at(point: Point, grid: Grid, neighbor: Grid) -> Jump {
  require grid.extent().contains(point), neighbor.extent().contains(point)

  difference = Difference.between(from: neighbor.shift_at(point), to: grid.shift_at(point))
  Jump { at: point, difference }
}
