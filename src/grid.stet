// One regular grid of shifts, and interpolation within it.
import ./geometry { Coordinate, Point, Rect, Span, max_coordinate }

// What's added to an old point to make the new one, in micrometers.
pub data Shift { x: i32, y: i32 }

pub type Step = Int where 1 <= it <= 2 * max_coordinate
pub type NodeCount = Int where 2 <= it <= 0xffff_ffff  // A file stores it in 32 bits.

// The evenly spaced positions of a grid's columns, or of its rows.
pub data Axis { start: Coordinate, step: Step, count: NodeCount }
  where i128(step) * (count - 1) <= max_coordinate - start

// Returns none unless the numbers are in range, and so is the last position.
pub fn Axis.checked(start: Int, step: Int, count: Int) -> Axis? {
  first = try Coordinate.of(start)
  spacing = try Step.of(step)
  nodes = try NodeCount.of(count)
  if i128(spacing) * (nodes - 1) > max_coordinate - first { return none }
  Axis { start: first, step: spacing, count: nodes }
}

pub fn Axis.position(self, index: Int) -> Coordinate {
  require 0 <= index < @count

  @start + @step * index
}

pub fn Axis.span(self) -> Span { Span { low: @start, high: @position(@count - 1) } }

// The nodes on either side of a position, which is `offset` past the first of them. For a position
// that's on a node, both are that node.
data Bracket { before: Size, after: Size, offset: Size }

fn Axis.bracket(self, position: Int) -> Bracket {
  require @span().contains(position)

  claim result.offset < @step and position == @start + @step * result.before + result.offset
  claim result.after == if result.offset == 0 { result.before } else { result.before + 1 }
  claim result.after < @count

  before = (position - @start) / @step
  offset = (position - @start) % @step
  Bracket { before, after: if offset == 0 { before } else { before + 1 }, offset }
}

// One word, which is safe to print.
pub type Name = Text where is_name(it)

fn is_name(text: Str) -> Bool {
  not text.is_empty()
    and text.chars.all(char => not char.is_space() and not char.is_unsafe_to_print())
}

// The rows of nodes go from south to north, and each from west to east.
pub data Grid { name: Name, x: Axis, y: Axis, rows: List<List<Shift>> }
  where rows.size == y.count, every row in rows { row.size == x.count }

pub fn Grid.extent(self) -> Rect { Rect { x: @x.span(), y: @y.span() } }

pub fn Grid.cell_area(self) -> i128 { i128(@x.step) * @y.step }

// Interpolates bilinearly between the corners of the point's cell.
pub fn Grid.shift_at(self, point: Point) -> Shift {
  require @extent().contains(point)

  column = @x.bracket(point.x)
  row = @y.bracket(point.y)
  south_west = @rows[row.before][column.before]
  south_east = @rows[row.before][column.after]
  north_west = @rows[row.after][column.before]
  north_east = @rows[row.after][column.after]
  place = PlaceInCell { width: @x.step, height: @y.step, x: column.offset, y: row.offset }
  Shift {
    x: place.blend(south_west.x, south_east.x, north_west.x, north_east.x),
    y: place.blend(south_west.y, south_east.y, north_west.y, north_east.y),
  }
}

// x and y are measured from the cell's south-west corner.
data PlaceInCell { width: Step, height: Step, x: Size, y: Size } where x < width, y < height

// The sum is exact, and is rounded once: to the nearest micrometer, with halves going up.
fn PlaceInCell.blend(
  self,
  south_west: i32,
  south_east: i32,
  north_west: i32,
  north_east: i32,
) -> i32 {
  // An interpolated shift never overshoots the nodes around it.
  claim result >= min(min(south_west, south_east), min(north_west, north_east))
  claim result <= max(max(south_west, south_east), max(north_west, north_east))

  // A point on a node gets that node's value.
  claim if @x == 0 and @y == 0 { result == south_west }

  south = weighted_sum(south_west, south_east, @x, @width)
  north = weighted_sum(north_west, north_east, @x, @width)
  sum = weighted_sum(south, north, @y, @height)
  area = i128(@width) * @height

  spec low = min(min(south_west, south_east), min(north_west, north_east))
  spec high = max(max(south_west, south_east), max(north_west, north_east))
  prove low * @width <= min(south, north) and max(south, north) <= high * @width
  prove low * area <= sum <= high * area
  i32((sum + area / 2).floor_div(area))
}

// The value at `offset` on the straight line from one value to another, times the line's length.
fn weighted_sum(first: i128, second: i128, offset: Size, length: Step) -> i128 {
  require offset < length

  claim min(first, second) * length <= result <= max(first, second) * length

  first * (length - offset) + second * offset
}
