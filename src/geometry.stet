// Points and rectangles on the map. Every length is a whole number of micrometers, so whether a
// point is on an edge never depends on rounding. x grows to the east, and y to the north.
import ./meters

// 100,000 km. It keeps the weighted sums of an interpolation within 128 bits.
pub const max_coordinate = 100_000_000_000_000

pub type Coordinate = Int where -max_coordinate <= it <= max_coordinate
pub type Distance = Int where it >= 0

// A point needn't be a Coordinate, since a shift can carry it past that limit.
pub data Point { x: Int, y: Int }

pub Point is Shown {
  fn text(self) -> Text { "{meters.fixed(@x)} {meters.fixed(@y)}" }
}

// The east distance plus the north distance.
pub fn Point.summed_distance_to(self, other: Point) -> Distance {
  (@x - other.x).abs() + (@y - other.y).abs()
}

// The larger of the east distance and the north distance.
pub fn Point.larger_distance_to(self, other: Point) -> Distance {
  max((@x - other.x).abs(), (@y - other.y).abs())
}

// As reports and refusals give a place, with no trailing zeros.
pub fn Point.short(self) -> Text { "{meters.short(@x)} {meters.short(@y)}" }

// Includes both ends, and is empty if low is above high.
pub data Span { low: Coordinate, high: Coordinate }

pub fn Span.contains(self, position: Int) -> Bool { @low <= position <= @high }

pub fn Span.encloses(self, other: Span) -> Bool { @low <= other.low and other.high <= @high }

pub fn Span.intersection(self, other: Span) -> Span {
  Span { low: max(@low, other.low), high: min(@high, other.high) }
}

pub fn Span.length(self) -> Int { @high - @low }

pub fn Span.middle(self) -> Coordinate { (@low + @high) / 2 }

// Cuts it into parts of this length, and one for what's left. Those that meet share a position.
fn Span.parts(self, length: Int) -> List<Span> {
  require @low <= @high, length > 0

  claim every part in result { part.low <= part.high and @encloses(part) }
  claim every position: Int {
    if @contains(position) {
      any part in result { part.contains(position) }
    }
  }

  var parts = List<Span>(), rest = self
  while rest.length() > length {
    parts.push(Span { ..rest, high: rest.low + length })
    rest.low += length
  }

  parts.push(rest)
  parts
}

// Includes all four edges.
pub data Rect { x: Span, y: Span }

const whole_axis = Span { low: -max_coordinate, high: max_coordinate }
pub const everywhere = Rect { x: whole_axis, y: whole_axis }

// Returns none unless the edges are in range, and have an area between them.
pub fn Rect.checked(west: Int, south: Int, east: Int, north: Int) -> Rect? {
  rect = Rect {
    x: Span { low: try Coordinate.of(west), high: try Coordinate.of(east) },
    y: Span { low: try Coordinate.of(south), high: try Coordinate.of(north) },
  }

  if rect.has_area() { rect } else { none }
}

pub Rect is Shown {
  fn text(self) -> Text {
    "east {meters.short(@x.low)} to {meters.short(@x.high)}, "
      + "north {meters.short(@y.low)} to {meters.short(@y.high)}"
  }
}

pub fn Rect.contains(self, point: Point) -> Bool { @x.contains(point.x) and @y.contains(point.y) }

pub fn Rect.intersection(self, other: Rect) -> Rect {
  claim every point: Point {
    result.contains(point) == (@contains(point) and other.contains(point))
  }

  Rect { x: @x.intersection(other.x), y: @y.intersection(other.y) }
}

pub fn Rect.is_empty(self) -> Bool { @x.low > @x.high or @y.low > @y.high }

// False for a line or a single point, such as two rectangles share when they only touch.
pub fn Rect.has_area(self) -> Bool { @x.low < @x.high and @y.low < @y.high }

pub fn Rect.longer_side(self) -> Int { max(@x.length(), @y.length()) }

pub fn Rect.encloses(self, other: Rect) -> Bool {
  claim every point: Point {
    if result and other.contains(point) { @contains(point) }
  }

  claim if @contains(Point { x: other.x.low, y: other.y.low })
      and @contains(Point { x: other.x.high, y: other.y.high }) {
    result
  }

  @x.encloses(other.x) and @y.encloses(other.y)
}

// Whether the point is within `margin` of the rectangle along both axes.
pub fn Rect.is_near(self, point: Point, margin: Size) -> Bool {
  @x.low - margin <= point.x <= @x.high + margin and @y.low - margin <= point.y <= @y.high + margin
}

pub fn Rect.nearest_to(self, point: Point) -> Point {
  require not @is_empty()

  Point { x: point.x.clamp(@x.low, @x.high), y: point.y.clamp(@y.low, @y.high) }
}

pub fn Rect.corners(self) -> [Point; 4] {
  [
    Point { x: @x.low, y: @y.low },
    Point { x: @x.high, y: @y.low },
    Point { x: @x.low, y: @y.high },
    Point { x: @x.high, y: @y.high },
  ]
}

// Both parts have the line that's cut along.
pub fn Rect.cut_at_x(self, x: Coordinate) -> [Rect; 2] {
  [Rect { ..self, x: Span { ..@x, high: x } }, Rect { ..self, x: Span { ..@x, low: x } }]
}

pub fn Rect.cut_at_y(self, y: Coordinate) -> [Rect; 2] {
  [Rect { ..self, y: Span { ..@y, high: y } }, Rect { ..self, y: Span { ..@y, low: y } }]
}

// Cuts it into rectangles of up to this size, in rows. Those that meet share a line.
pub fn Rect.tiles(self, width: Int, height: Int) -> List<Rect> {
  require not @is_empty(), width > 0, height > 0

  claim every tile in result { not tile.is_empty() and @encloses(tile) }
  claim every point: Point {
    if @contains(point) {
      any tile in result { tile.contains(point) }
    }
  }

  columns = @x.parts(width)
  rows = @y.parts(height)
  var tiles = List<Rect>()
  for done, y in rows {
    invariant every earlier in rows[..done] {
      every x in columns { tiles.has(Rect { x, y: earlier }) }
    }

    tiles += columns.map(x => Rect { x, y })
  }

  tiles
}

// Up to four rectangles that have all of this one's points but the hole's. Those that meet share a
// line, so that no square micrometer falls between them.
pub fn Rect.around(self, hole: Rect) -> List<Rect> {
  require not @intersection(hole).is_empty()

  claim every part in result {
    not part.is_empty() and @encloses(part) and part.intersection(hole).is_empty()
  }

  claim every point: Point {
    if @contains(point) and not hole.contains(point) {
      any part in result { part.contains(point) }
    }
  }

  var parts = List<Rect>(), middle = self
  if @x.low < hole.x.low {
    [west, rest] = middle.cut_at_x(hole.x.low - 1)
    parts.push(west)
    middle = rest
  }

  if hole.x.high < @x.high {
    [rest, east] = middle.cut_at_x(hole.x.high + 1)
    parts.push(east)
    middle = rest
  }

  if @y.low < hole.y.low { parts.push(middle.cut_at_y(hole.y.low - 1)[0]) }
  if hole.y.high < @y.high { parts.push(middle.cut_at_y(hole.y.high + 1)[1]) }
  parts
}
