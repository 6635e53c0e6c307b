// Tells which points a part of a grid might shift to a target, without interpolating.
import ./geometry { Point, Rect, Span }
import ./grid { Grid, Shift }
import ./miss { max_miss }

// The least and the greatest of the shifts in part of a grid, along each axis.
pub data ShiftRange { low: Shift, high: Shift }

pub fn ShiftRange.of(grid: Grid, area: Rect) -> ShiftRange {
  proved require not area.is_empty(), grid.extent().encloses(area)

  claim result.covers(grid, area)

  rows = grid.y.cells_over(area.y)
  columns = grid.x.cells_over(area.x)
  var low = grid.rows[rows.first][columns.first], high = low
  for row in grid.rows[rows.first..rows.end + 1] {
    for node in row[columns.first..columns.end + 1] {
      low = Shift { x: min(low.x, node.x), y: min(low.y, node.y) }
      high = Shift { x: max(high.x, node.x), y: max(high.y, node.y) }
    }
  }

  range = ShiftRange { low, high }
  prove every row in rows.first..=rows.end {
    every column in columns.first..=columns.end { range.has(grid.rows[row][column]) }
  }

  range
}

spec fn ShiftRange.has(self, shift: Shift) -> Bool {
  @low.x <= shift.x <= @high.x and @low.y <= shift.y <= @high.y
}

pub spec fn ShiftRange.covers(self, grid: Grid, area: Rect) -> Bool {
  require grid.extent().encloses(area)

  every point: Point {
    if area.contains(point) { @has(grid.shift_at(point)) }
  }
}

// The part of an area that these shifts can take to within `max_miss` of the target.
pub fn ShiftRange.sources_in(self, area: Rect, target: Point) -> Rect? {
  claim if result is some(part) { not part.is_empty() and area.encloses(part) }

  Rect {
    x: try sources_along(area.x, @low.x, @high.x, target.x),
    y: try sources_along(area.y, @low.y, @high.y, target.y),
  }
}

fn sources_along(span: Span, low: i32, high: i32, target: Int) -> Span? {
  first = max(i128(span.low), i128(target) - high - max_miss)
  last = min(i128(span.high), i128(target) - low + max_miss)
  if first > last { return none }
  Span { low: Int(first), high: Int(last) }
}
