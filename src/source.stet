// The text form of grids, which people write and files are built from. README.md describes it.
import ./geometry { Rect, everywhere }
import ./grid { Axis, Grid, Name, Shift }
import ./grid_set { GridSet }
import ./line_ends { split_at_returns }
import ./meters

pub table Problem | message: Str {
  not_utf8        | "the line isn't UTF-8"
  no_grid         | "there's no grid"
  bad_district    | "expected: district WEST SOUTH EAST NORTH, with an area, and within 100,000 km of 0"
  bad_header      | "expected: grid NAME origin EAST NORTH spacing EAST NORTH nodes COLUMNS ROWS"
  bad_name        | "a name can't have spaces or control characters"
  bad_length      | "expected meters, with at most six decimal places"
  bad_count       | "a grid needs a whole number of columns and rows, and at least 2 of each"
  bad_axis        | "the spacing has to be above 0, and the grid within 100,000 km of 0"
  bad_shift       | "expected a shift in meters, written as EAST,NORTH"
  shift_too_large | "a shift has to be from -2147.483648 to 2147.483647 meters"
  wrong_row_size  | "the row needs exactly one shift for each column"
  missing_rows    | "a grid has fewer rows than its first line says"
}

pub data Mistake { line_number: Int, problem: Problem }

pub Mistake is Shown {
  fn text(self) -> Text { "line {@line_number}: {@problem.message}" }
}

// The first grid is the base.
pub fn read_set(text: [u8]) -> GridSet {
  var reader = Reader.new(text)
  district = reader.district()
  var set = GridSet.new(reader.grid(), district)
  while reader.has_line() { set.insert(reader.grid()) }
  set
}

// Reads grids that are to be inserted in a set, and so need no base of their own.
pub fn read_grids(text: [u8]) -> List<Grid> {
  var reader = Reader.new(text)
  var grids: List<Grid> = [reader.grid()]
  while reader.has_line() { grids.push(reader.grid()) }
  grids
}

// `line_number` counts the lines that have been read, so it names the one with a mistake.
type Reader { lines: List<[u8]>, line_number: Size = 0 }

fn Reader.new(text: [u8]) -> Reader {
  body = text.strip_prefix("\u{feff}") else text
  Reader { lines: body.lines().flat_map(line => split_at_returns(line)) }
}

fn Reader.mistake(self, problem: Problem) -> Mistake {
  Mistake { line_number: max(@line_number, 1), problem }
}

// Moves past blank lines and comments.
fn Reader.has_line(edit self) -> Bool {
  while @lines.get(@line_number) is some(line) {
    if line.trim_start().first() is some(first) and first != '#' { return true }
    @line_number += 1
  }

  false
}

fn Reader.words(edit self, at_end: Problem) -> List<Str> {
  if not @has_line() { fail @mistake(at_end) }
  line = @lines[@line_number]
  @line_number += 1
  text = line.utf8() else fail @mistake(:not_utf8)
  text.words().list()
}

// Only the text of a trimmed file begins with a district.
fn Reader.district(edit self) -> Rect {
  if not @has_line() or not @lines[@line_number].trim_start().starts_with("district") {
    return everywhere
  }

  ["district", west, south, east, north] =
    @words(at_end: :no_grid) else fail @mistake(:bad_district)
  Rect.checked(@length(west), @length(south), @length(east), @length(north))
    else fail @mistake(:bad_district)
}

fn Reader.grid(edit self) -> Grid {
  ["grid", word, "origin", west, south, "spacing", width, height, "nodes", columns, row_count] =
    @words(at_end: :no_grid) else fail @mistake(:bad_header)
  name = Name.of(word) else fail @mistake(:bad_name)
  x = @axis(west, width, columns)
  y = @axis(south, height, row_count)

  var rows = List<List<Shift>>()
  for _ in 0..y.count {
    words = @words(at_end: :missing_rows)
    if words.first() == "grid" { fail @mistake(:missing_rows) }
    if words.size != x.count { fail @mistake(:wrong_row_size) }
    rows.push(words.map(pair => @shift(pair)))
  }

  Grid { name, x, y, rows }
}

fn Reader.axis(self, start: Str, step: Str, count: Str) -> Axis {
  nodes = count.parse_digits(10) else fail @mistake(:bad_count)
  if nodes < 2 { fail @mistake(:bad_count) }
  Axis.checked(@length(start), @length(step), nodes) else fail @mistake(:bad_axis)
}

// This doesn't round, since that would move a grid's edges.
fn Reader.length(self, word: Str) -> Int { meters.read_exact(word) else fail @mistake(:bad_length) }

fn Reader.shift(self, pair: Str) -> Shift {
  (east, some(north)) = pair.cut(',') else fail @mistake(:bad_shift)
  Shift { x: @component(east), y: @component(north) }
}

fn Reader.component(self, word: Str) -> i32 {
  micrometers = meters.read_rounded(word) else fail @mistake(:bad_shift)
  i32.of(micrometers) else fail @mistake(:shift_too_large)
}

pub fn write_set(set: GridSet) -> Text {
  var text = ""
  if set.is_trimmed() {
    edges = [set.district.x.low, set.district.y.low, set.district.x.high, set.district.y.high]
    text.add("district {edges.map(edge => meters.short(edge)).join(" ")}\n")
  }

  for grid in set.grids {
    text.add("grid {grid.name} origin {meters.short(grid.x.start)} {meters.short(grid.y.start)}")
    text.add(" spacing {meters.short(grid.x.step)} {meters.short(grid.y.step)}")
    text.add(" nodes {grid.x.count} {grid.y.count}\n")
    for row in grid.rows {
      text.add(row.map(node => "{meters.short(node.x)},{meters.short(node.y)}").join(" "))
      text.push('\n')
    }
  }

  text
}
