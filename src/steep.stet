// Finds sources where a grid is too steep for refinement, as a slipped decimal point can make it.
//
// Such a grid can fold the map over, so that it has several sources for one target. This cuts its
// area into smaller and smaller boxes, and drops each box that can't have one.
import ./geometry { Point, Rect, Span }
import ./grid { Axis, Component, Grid, Shift, crop_keeps_shift, is_rounded, shift_is_bilinear }
import ./jump_bound { are_in_line, bend, way }
import ./slopes { apart }

part corner_bound

// A search takes a few hundred boxes. Where a cell is squeezed to a line, it could take billions.
const max_boxes = 20_000

// The least and the greatest of the shifts in part of a grid, along each axis.
pub data ShiftRange { low: Shift, high: Shift }

pub fn ShiftRange.of(grid: Grid, area: Rect) -> ShiftRange {
  proved require not area.is_empty(), grid.extent().encloses(area)

  claim result.covers(grid, area)

  part = grid.cropped(area)
  var low = part.rows[0][0], high = low
  for row in part.rows {
    for node in row {
      low = Shift { x: min(low.x, node.x), y: min(low.y, node.y) }
      high = Shift { x: max(high.x, node.x), y: max(high.y, node.y) }
    }
  }

  range = ShiftRange { low, high }
  prove every row in part.rows {
    every node in row { range.has(node) }
  }

  prove every point: Point {
    if area.contains(point) { range.has(grid.shift_at(point)) }
  } by {
    crop_keeps_shift(part, grid, area, point)
  }

  range
}

spec fn ShiftRange.has(self, shift: Shift) -> Bool {
  @low.x <= shift.x <= @high.x and @low.y <= shift.y <= @high.y
}

pub spec fn ShiftRange.covers(self, grid: Grid, area: Rect) -> Bool {
  require grid.extent().encloses(area)

  every point: Point {
    if area.contains(point) { @has(grid.shift_at(point)) }
  }
}

// Returns the places in `area` that the grid may shift to the target, or none if it gives up.
pub fn search(grid: Grid, shifts: ShiftRange, area: Rect, target: Point) -> List<Point>? {
  proved require grid.extent().encloses(area), shifts.covers(grid, area)

  claim if result is some(places) {
    every place in places { area.contains(place) }
  }

  claim every source: Point {
    if result is some(places) and area.contains(source) and grid.moved(source) == target {
      any place in places { apart(place, source) <= 1 }
    }
  }

  x = within_reach(area.x, shifts.low.x, shifts.high.x, target.x) else return []
  y = within_reach(area.y, shifts.low.y, shifts.high.y, target.y) else return []
  var boxes: List<Rect> = [Rect { x, y }], places = List<Point>()
  for _ in 0..max_boxes {
    invariant every box in boxes { not box.is_empty() and area.encloses(box) }
    invariant every place in places { area.contains(place) }
    invariant every source: Point {
      if area.contains(source) and grid.moved(source) == target {
        (any box in boxes { box.contains(source) })
          or any place in places { apart(place, source) <= 1 }
      }
    }

    box = boxes.pop() else return places
    if line_across(grid.x, box.x) is some(line) {
      boxes.extend(box.cut_at_x(line))
    } else if line_across(grid.y, box.y) is some(line) {
      boxes.extend(box.cut_at_y(line))
    } else if may_have_source(grid, box, target) {
      if box.x.length() > max(box.y.length(), 1) {
        boxes.extend(box.cut_at_x(box.x.middle()))
      } else if box.y.length() > 1 {
        boxes.extend(box.cut_at_y(box.y.middle()))
      } else {
        places.push(Point { x: box.x.low, y: box.y.low })
      }
    }
  }

  none
}

// The part of a span that shifts from `low` to `high` can take to within a micrometer of a target.
fn within_reach(span: Span, low: i32, high: i32, target: Int) -> Span? {
  first = max(i128(span.low), i128(target) - high - 1)
  last = min(i128(span.high), i128(target) - low + 1)
  if first > last { return none }
  Span { low: Int(first), high: Int(last) }
}

// The first line of nodes between a span's ends, or none if the span is in one cell.
fn line_across(axis: Axis, span: Span) -> Int? {
  require span.low <= span.high, axis.span().encloses(span)

  claim if result is some(line) { span.low < line < span.high } else { is_in_one_cell(axis, span) }

  next = span.low - (span.low - axis.start) % axis.step + axis.step
  if next < span.high { next } else { none }
}

// Within a cell, a box's points all end up between its corners, however it's folded.
fn may_have_source(grid: Grid, box: Rect, target: Point) -> Bool {
  proved require is_in_one_cell(grid.x, box.x), is_in_one_cell(grid.y, box.y)

  claim every source: Point {
    if box.contains(source) and grid.moved(source) == target { result }
  } by {
    corners_bound_box(grid, box, source, :east)
    corners_bound_box(grid, box, source, :north)
  }

  moved = box.corners().map(corner => grid.moved(corner))
  moved.any(each => each.x - 1 <= target.x)
    and moved.any(each => each.x + 1 >= target.x)
    and moved.any(each => each.y - 1 <= target.y)
    and moved.any(each => each.y + 1 >= target.y)
}
