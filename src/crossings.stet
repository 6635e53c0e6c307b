// What `find_seams` has to find, in terms of the grid that each point uses. Nothing here is
// compiled.
part of seams

// A step of one micrometer from a point, and the indexes of the grids at its two ends.
pub data Crossing { point: Point, side: Side, from: Size, to: Size }

// The step leaves one grid for another that reaches the point too, and not only by a corner.
pub spec fn is_crossing(set: GridSet, crossing: Crossing) -> Bool {
  set.locate(crossing.point) == crossing.from
    and set.locate(step_from(crossing.point, crossing.side)) == crossing.to
    and crossing.from != crossing.to
    and set.grids[crossing.to].extent().contains(crossing.point)
    and run_together(
      along(set.area_of(set.grids[crossing.from]), crossing.side),
      along(set.area_of(set.grids[crossing.to]), crossing.side),
    )
}

// A crossing where the shift jumps by more than the tolerance, and the 3 micrometers that rounding
// can add.
pub spec fn is_over(set: GridSet, crossing: Crossing, tolerance: Distance) -> Bool {
  is_crossing(set, crossing)
    and differ_by_over(
      set.grids[crossing.from],
      set.grids[crossing.to],
      crossing.point,
      tolerance + 3,
    )
}

pub spec fn lists_every_jump(seams: [Seam], set: GridSet, tolerance: Distance) -> Bool {
  every crossing: Crossing {
    if is_over(set, crossing, tolerance) { is_reported(seams, set, crossing, tolerance) }
  }
}

// There's a seam for the crossing's two grids and its side, and that's over the tolerance.
pub spec fn is_reported(
  seams: [Seam],
  set: GridSet,
  crossing: Crossing,
  tolerance: Distance,
) -> Bool {
  require crossing.from < set.grids.size, crossing.to < set.grids.size

  any seam in seams {
    seam.grid == set.grids[crossing.from].name
      and seam.side == crossing.side
      and seam.neighbor == set.grids[crossing.to].name
      and seam.largest.exceeds(tolerance)
  }
}

// The seam's jump is the difference between its two grids, at a point on that side of the first.
pub spec fn is_real(seam: Seam, set: GridSet) -> Bool {
  any grid in set.grids {
    any neighbor in set.grids {
      grid.name == seam.grid
        and neighbor.name == seam.neighbor
        and is_jump_between(seam.largest, grid, neighbor)
        and set.area_of(grid).contains(seam.largest.at)
        and not set.area_of(grid).contains(step_from(seam.largest.at, seam.side))
    }
  }
}

spec fn step_from(point: Point, side: Side) -> Point {
  require everywhere.contains(point)

  match side {
    :west => Point { x: point.x - 1, y: point.y }
    :east => Point { x: point.x + 1, y: point.y }
    :south => Point { x: point.x, y: point.y - 1 }
    :north => Point { x: point.x, y: point.y + 1 }
  }
}

spec fn along(area: Rect, side: Side) -> Span {
  if side is :west | :east { area.y } else { area.x }
}

// They share more than a point.
spec fn run_together(edge: Span, other: Span) -> Bool {
  max(edge.low, other.low) < min(edge.high, other.high)
}

// The piece has the crossing's point on it, and lies in both of its grids.
spec fn is_on_piece(set: GridSet, crossing: Crossing, piece: Edge) -> Bool {
  is_crossing(set, crossing)
    and piece.side == crossing.side
    and piece.rect().contains(crossing.point)
    and set.area_of(set.grids[crossing.from]).encloses(piece.rect())
    and set.area_of(set.grids[crossing.to]).encloses(piece.rect())
}

spec fn are_areas(areas: [Rect], set: GridSet) -> Bool {
  areas.size == set.grids.size and every i, area in areas { area == set.area_of(set.grids[i]) }
}

// Returns the first of two neighboring cuts that have the position between them.
spec fn cut_before(cuts: [Coordinate], first: Int, last: Int, position: Int) -> Int {
  require 0 <= first < last < cuts.size, cuts[first] <= position <= cuts[last]

  decreases last - first
  claim first <= result < last and cuts[result] <= position <= cuts[result + 1]

  if position <= cuts[first + 1] { first } else { cut_before(cuts, first + 1, last, position) }
}

proof fn position_has_piece(cuts: [Coordinate], pieces: [Edge], span: Span, position: Int) {
  require cuts.is_sorted(),
    cuts.has(span.low),
    cuts.has(span.high),
    span.low < span.high,
    span.contains(position)
  require pieces.size == cuts.size - 1
  require every i, piece in pieces { piece.span.low == cuts[i] and piece.span.high == cuts[i + 1] }

  claim any piece in pieces { piece.span.contains(position) and span.encloses(piece.span) }

  if cuts.find(span.low) is some(first) and cuts.find(span.high) is some(last) {
    piece = pieces[cut_before(cuts, first, last, position)]
    prove piece.span.contains(position) and span.encloses(piece.span)
  }
}

// The jump is really there.
spec fn is_jump_between(jump: Jump, grid: Grid, neighbor: Grid) -> Bool {
  grid.extent().contains(jump.at)
    and neighbor.extent().contains(jump.at)
    and jump.difference.x == grid.shift_at(jump.at).x - neighbor.shift_at(jump.at).x
    and jump.difference.y == grid.shift_at(jump.at).y - neighbor.shift_at(jump.at).y
}

spec fn has_lines(positions: [Int], axis: Axis, span: Span) -> Bool {
  every index in 0..axis.count {
    if span.low <= axis.line(index) <= span.high { positions.has(axis.line(index)) }
  }
}

// A point is between the nearest positions on either side of it, with no line in between.
proof fn lines_are_enough(
  piece: Edge,
  grid: Grid,
  neighbor: Grid,
  positions: [Int],
  point: Point,
  tolerance: Distance,
) {
  require piece.rect().contains(point)
  require grid.extent().encloses(piece.rect()), neighbor.extent().encloses(piece.rect())
  require positions.has(piece.span.low), positions.has(piece.span.high)
  require has_lines(positions, piece.axis_of(grid), piece.span),
    has_lines(positions, piece.axis_of(neighbor), piece.span)
  require every position in positions {
    piece.span.contains(position)
      and not differ_by_over(grid, neighbor, piece.point_at(position), tolerance)
  }

  claim not differ_by_over(grid, neighbor, point, tolerance + 3)

  position = if piece.runs_north() { point.y } else { point.x }
  own = piece.axis_of(grid)
  other = piece.axis_of(neighbor)
  low = max(
    piece.span.low,
    max(own.line(own.cell_at(position)), other.line(other.cell_at(position))),
  )
  high = min(
    piece.span.high,
    min(own.line(own.cell_at(position) + 1), other.line(other.cell_at(position) + 1)),
  )
  prove positions.has(low) and positions.has(high)
  jump_is_largest_at_an_end(
    grid,
    neighbor,
    piece.point_at(low),
    point,
    piece.point_at(high),
    tolerance,
  )
}
