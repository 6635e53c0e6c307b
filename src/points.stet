// Lists of points. Each line has an easting, a northing and then anything else, such as a label.
import ./geometry { Point }
import ./grid_set { GridSet }
import ./meters
import ./reversal { NoSource, Reverser }

// Which way to convert, with what that takes.
pub type Direction = old_to_new(read GridSet) | new_to_old(Reverser)

pub type Refusal = not_a_point | outside | outside_district | no_source(NoSource)

pub Refusal is Shown {
  fn text(self) -> Text {
    match self {
      :not_a_point => "expected an easting and a northing in meters"
      :outside => "outside all grids"
      :outside_district => "outside the district that the file was trimmed to"
      :no_source(reason) => "{reason}"
    }
  }
}

// Returns the line with its point converted. Blank lines and comments come back as they are.
pub fn convert_line(direction: Direction, line: [u8], show_grid: Bool) -> List<u8> {
  if line.trim().is_empty() or line.trim().starts_with("#") { return copy line }

  words = line.words_n(3)
  point = read_point(words) else fail Refusal.not_a_point
  answer = match direction {
    :old_to_new(set) => set.convert(point) else fail why_outside(set, point)
    :new_to_old(reverser) => reverser.find_source(point) catch reason {
      fail Refusal.no_source(reason)
    }
  }

  var output = "{answer}".into_bytes()
  if show_grid {
    name = match direction {
      :old_to_new(set) => grid_name_at(set, point)
      :new_to_old(reverser) => grid_name_at(reverser.set, answer)
    }

    output.extend(" {name}")
  }

  if words.get(2) is some(rest) {
    output.push(' ')
    output.extend(rest)
  }

  output
}

fn grid_name_at(set: GridSet, old_point: Point) -> Str {
  at = set.locate(old_point) else panic("a point that converts is in a grid")
  set.grids[at].name
}

fn why_outside(set: GridSet, point: Point) -> Refusal {
  if set.is_trimmed() and not set.district.contains(point) { :outside_district } else { :outside }
}

// Stands in for a refused line, so that the output still lines up with the input. It's a comment,
// so nothing that reads the output can take it for a converted point.
pub fn refused_line(line: [u8]) -> List<u8> { concat(["# refused: ", line]) }

fn read_point(words: [[u8]]) -> Point? {
  [east, north, ..] = words else return none
  Point {
    x: try meters.read_rounded(try east.utf8()),
    y: try meters.read_rounded(try north.utf8()),
  }
}
