// One regular grid of shifts, and interpolation within it.
import ./geometry { Coordinate, Point, Rect, Span, max_coordinate }

part bilinear

// What's added to an old point to make the new one, in micrometers.
pub data Shift { x: i32, y: i32 }

pub type Step = Int where 1 <= it <= 2 * max_coordinate
pub type NodeCount = Int where 2 <= it <= 0xffff_ffff  // A file stores it in 32 bits.

// The evenly spaced positions of a grid's columns, or of its rows.
pub data Axis { start: Coordinate, step: Step, count: NodeCount }
  where i128(step) * (count - 1) <= max_coordinate - start

// Returns none unless the numbers are in range, and so is the last position.
pub fn Axis.checked(start: Int, step: Int, count: Int) -> Axis? {
  first = try Coordinate.of(start)
  spacing = try Step.of(step)
  nodes = try NodeCount.of(count)
  if i128(spacing) * (nodes - 1) > max_coordinate - first { return none }
  Axis { start: first, step: spacing, count: nodes }
}

pub fn Axis.position(self, index: Int) -> Coordinate {
  require 0 <= index < @count

  @start + @step * index
}

pub fn Axis.span(self) -> Span { Span { low: @start, high: @position(@count - 1) } }

// The positions of the nodes that are in a part of this axis.
pub fn Axis.positions_in(self, part: Span) -> List<Int> {
  require part.low <= part.high, @span().encloses(part)

  claim every position in result { part.contains(position) }
  claim every index in 0..@count {
    if part.low <= @line(index) <= part.high { result.has(@line(index)) }
  }

  first = @bracket(part.low).after
  last = @bracket(part.high).before
  positions = List.filled_by(last - first + 1, i => Int(@position(first + i)))
  prove every index in 0..@count {
    if part.low <= @line(index) <= part.high {
      first <= index <= last and positions[index - first] == @line(index)
    }
  }

  positions
}

// A run of cells along an axis, which stops before `end`.
pub data CellRun { first: Size, end: Size }

// Cells that cover a part of this axis, and each have a position in it.
pub fn Axis.cells_over(self, part: Span) -> CellRun {
  require part.low <= part.high, @span().encloses(part)

  claim result.first < result.end < @count
  claim every position: Int {
    if part.contains(position) { result.first <= @cell_at(position) < result.end }
  }

  claim every cell in result.first..result.end {
    @line(cell) <= part.high and part.low <= @line(cell + 1)
  }

  first = min(@bracket(part.low).before, @count - 2)
  last = min(@bracket(part.high).before, @count - 2)
  CellRun { first, end: last + 1 }
}

// The nodes on either side of a position, which is `offset` past the first of them. For a position
// that's on a node, both are that node.
data Bracket { before: Size, after: Size, offset: Size }

fn Axis.bracket(self, position: Int) -> Bracket {
  require @span().contains(position)

  claim result.offset < @step and position == @start + @step * result.before + result.offset
  claim result.after == if result.offset == 0 { result.before } else { result.before + 1 }
  claim result.after < @count

  before = (position - @start) / @step
  offset = (position - @start) % @step
  Bracket { before, after: if offset == 0 { before } else { before + 1 }, offset }
}

// One word, which is safe to print.
pub type Name = Text where is_name(it)

fn is_name(text: Str) -> Bool {
  not text.is_empty()
    and text.chars.all(char => not char.is_space() and not char.is_unsafe_to_print())
}

// The rows of nodes go from south to north, and each from west to east.
pub data Grid { name: Name, x: Axis, y: Axis, rows: List<List<Shift>> }
  where rows.size == y.count, every row in rows { row.size == x.count }

pub fn Grid.extent(self) -> Rect { Rect { x: @x.span(), y: @y.span() } }

// Whether the two differ in nothing but their shifts.
pub fn Grid.has_layout_of(self, other: Grid) -> Bool {
  @name == other.name and @x == other.x and @y == other.y
}

pub fn Grid.place_of(self, column: Int, row: Int) -> Point {
  require 0 <= column < @x.count, 0 <= row < @y.count

  Point { x: @x.position(column), y: @y.position(row) }
}

pub fn Grid.cell(self, column: Int, row: Int) -> Rect {
  require 0 <= column < @x.count - 1, 0 <= row < @y.count - 1

  claim @extent().encloses(result)

  Rect {
    x: Span { low: @x.position(column), high: @x.position(column + 1) },
    y: Span { low: @y.position(row), high: @y.position(row + 1) },
  }
}

pub fn Grid.cell_area(self) -> i128 {
  // The claims about which grid is finest call this, so they can't see a slip in it.
  claim result == @x.step * @y.step

  i128(@x.step) * @y.step
}

// Interpolates bilinearly between the corners of the point's cell. `shift_is_bilinear` says how.
pub fn Grid.shift_at(self, point: Point) -> Shift {
  require @extent().contains(point)

  claim never panics

  column = @x.bracket(point.x)
  row = @y.bracket(point.y)
  south_west = @rows[row.before][column.before]
  south_east = @rows[row.before][column.after]
  north_west = @rows[row.after][column.before]
  north_east = @rows[row.after][column.after]
  place = PlaceInCell { width: @x.step, height: @y.step, x: column.offset, y: row.offset }
  Shift {
    x: place.interpolate(south_west.x, south_east.x, north_west.x, north_east.x),
    y: place.interpolate(south_west.y, south_east.y, north_west.y, north_east.y),
  }
}

// Where this grid's shift takes a point.
pub fn Grid.moved(self, point: Point) -> Point {
  require @extent().contains(point)

  shift = @shift_at(point)
  Point { x: point.x + shift.x, y: point.y + shift.y }
}

pub fn Grid.moved_node(self, column: Int, row: Int) -> Point {
  require 0 <= column < @x.count, 0 <= row < @y.count

  place = @place_of(column, row)
  Point { x: place.x + @rows[row][column].x, y: place.y + @rows[row][column].y }
}

// These bounds show that an interpolation fits in 128 bits. A Weighted is a shift times a step.
const max_area = i128(2 * max_coordinate) * 2 * max_coordinate
const max_weighted = i128(1 << 31) * 2 * max_coordinate

type Weighted = i128 where -max_weighted <= it <= max_weighted

// x and y are measured from the cell's south-west corner.
data PlaceInCell { width: Step, height: Step, x: Size, y: Size } where x < width, y < height

// The sum is exact, and is rounded only once.
fn PlaceInCell.interpolate(
  self,
  south_west: i32,
  south_east: i32,
  north_west: i32,
  north_east: i32,
) -> i32 {
  claim never panics

  claim is_rounded(
    result,
    weighted_corners(south_west, south_east, north_west, north_east, @x, @y, @width, @height),
    @width * @height,
  )

  // An interpolated shift never overshoots the nodes around it.
  claim result >= min(min(south_west, south_east), min(north_west, north_east))
  claim result <= max(max(south_west, south_east), max(north_west, north_east))

  // A point on a node gets that node's value.
  claim if @x == 0 and @y == 0 { result == south_west }

  south = weighted_sum(south_west, south_east, @x, @width)
  north = weighted_sum(north_west, north_east, @x, @width)
  sum = weighted_sum(south, north, @y, @height)
  area = i128(@width) * @height

  spec low = min(min(south_west, south_east), min(north_west, north_east))
  spec high = max(max(south_west, south_east), max(north_west, north_east))
  prove low * @width <= min(south, north) and max(south, north) <= high * @width
  prove low * area <= sum <= high * area
  i32(rounded_quotient(sum, area))
}

// To the nearest whole number, with halves going up.
pub fn rounded_quotient(dividend: i128, divisor: i128) -> i128 {
  require 0 < divisor <= max_area, dividend <= max_area * (1 << 31)

  claim -divisor < 2 * (result * divisor - dividend) <= divisor

  (dividend + divisor / 2).floor_div(divisor)
}

// The value at `offset` on the straight line from one value to another, times the line's length.
fn weighted_sum(first: Weighted, second: Weighted, offset: Size, length: Step) -> i128 {
  require offset < length

  claim min(first, second) * length <= result <= max(first, second) * length

  rest: Step = length - offset
  prove -max_weighted * rest <= first * rest <= max_weighted * rest
  first * rest + second * offset
}

// Keeps the fewest cells that cover this grid's part of the district.
pub fn Grid.cropped(self, district: Rect) -> Grid {
  require not @extent().intersection(district).is_empty()

  claim is_crop(result, self, district)

  needed = @extent().intersection(district)
  (first_column, x) = @x.cropped(needed.x)
  (first_row, y) = @y.cropped(needed.y)
  rows = List.filled_by(
    y.count,
    row => copy @rows[first_row + row][first_column..first_column + x.count],
  )
  Grid { name: @name, x, y, rows }
}

// The part covers as much of the district as the whole does, and each of its nodes is at the same
// place in the whole, with the same value.
pub spec fn is_crop(part: Grid, whole: Grid, district: Rect) -> Bool {
  part.name == whole.name
    and part.extent().intersection(district) == whole.extent().intersection(district)
    and any first_row in 0..whole.y.count {
      any first_column in 0..whole.x.count { is_cut_from(part, whole, first_row, first_column) }
    }
}

spec fn is_cut_from(part: Grid, whole: Grid, first_row: Int, first_column: Int) -> Bool {
  is_run_of(part.x, whole.x, first_column)
    and is_run_of(part.y, whole.y, first_row)
    and every row in 0..part.y.count {
      every column in 0..part.x.count {
        part.rows[row][column] == whole.rows[first_row + row][first_column + column]
      }
    }
}

spec fn is_run_of(part: Axis, whole: Axis, first: Int) -> Bool {
  part.step == whole.step
    and part.start == whole.start + first * whole.step
    and 0 <= first
    and first + part.count <= whole.count
}

// Returns the index of the first node that's kept, and the axis that starts there.
fn Axis.cropped(self, needed: Span) -> (Size, Axis) {
  require needed.low <= needed.high, @span().encloses(needed)

  claim is_run_of(result.1, self, result.0) and result.1.span().encloses(needed)

  // A district that only touches a grid needs one line of its nodes, but a grid has at least two.
  first = min(@bracket(needed.low).before, @count - 2)
  last = max(@bracket(needed.high).after, first + 1)
  (first, Axis { start: @position(first), step: @step, count: last - first + 1 })
}

pub proof fn crop_keeps_shift(part: Grid, whole: Grid, district: Rect, point: Point) {
  require is_crop(part, whole, district), district.contains(point), whole.extent().contains(point)

  claim part.extent().contains(point) and part.shift_at(point) == whole.shift_at(point)

  prove every row in 0..whole.y.count {
    every column in 0..whole.x.count {
      if is_cut_from(part, whole, row, column) { part.shift_at(point) == whole.shift_at(point) }
    }
  } by {
    run_keeps_bracket(part.x, whole.x, column, point.x)
    run_keeps_bracket(part.y, whole.y, row, point.y)
  }
}

proof fn run_keeps_bracket(part: Axis, whole: Axis, first: Int, position: Int) {
  require is_run_of(part, whole, first),
    part.span().contains(position),
    whole.span().contains(position)

  claim whole.bracket(position).offset == part.bracket(position).offset
  claim whole.bracket(position).before == first + part.bracket(position).before

  // Both brackets name the same position, with offsets of less than a step.
  prove -whole.step
    < (whole.bracket(position).before - first - part.bracket(position).before) * whole.step
    < whole.step
}
