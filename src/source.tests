import ./samples { District, Sketch, small_world }

const header = "grid base origin -10 20.5 spacing 100 50 nodes 2 2\n"

test "rows go from south to north, and comments and blank lines are skipped" {
  set = read_set("\u{feff}# A survey\r\n{header}  1,2\t3,4\r\n\n # North\n5,6 -0.7,0.0000008")
  [grid] = set.grids else panic("there's one grid")
  expect grid.x == Axis { start: -10_000_000, step: 100_000_000, count: 2 }
  expect grid.y == Axis { start: 20_500_000, step: 50_000_000, count: 2 }
  expect grid.rows[0][1] == Shift { x: 3_000_000, y: 4_000_000 }
  expect grid.rows[1][1] == Shift { x: -700_000, y: 1 }
}

fn mistake_in(text: [u8]) -> (Int, Problem)? {
  _ = read_set(text) catch Mistake(mistake) { return (mistake.line_number, mistake.problem) }
  none
}

test mistake_in {
  ""                                         => (1, :no_grid)
  [0xff]                                     => (1, :not_utf8)
  "district 0 0 1"                           => (1, :bad_district)
  "district 0 0 0 1"                         => (1, :bad_district)
  "grid base 0 0 1 1 2 2"                    => (1, :bad_header)
  "grid a\u{1b} origin 0 0 spacing 1 1 nodes 2 2" => (1, :bad_name)
  "grid a origin 0 0 spacing 0.3333333 1 nodes 2 2" => (1, :bad_length)
  "grid a origin 0 0 spacing 1 1 nodes 1 2"  => (1, :bad_count)
  "grid a origin 0 0 spacing 1 -1 nodes 2 2" => (1, :bad_axis)
  "grid a origin 99999999.5 0 spacing 1 1 nodes 2 2" => (1, :bad_axis)
  "grid a origin 0 0 spacing 1 1 nodes 9999 99999999" => (1, :missing_rows)
  "grid a origin 0 0 spacing 1 1 nodes 2 2.0" => (1, :bad_count)
  "{header}0,0 0,x\n"                        => (2, :bad_shift)
  "{header}0,0 ,0\n"                         => (2, :bad_shift)
  "{header}0,0 0\n"                          => (2, :bad_shift)
  "{header}0,0 0,2147.483648\n"              => (2, :shift_too_large)
  "{header}0,0 0,0\n0,0 0,0 0,0\n"           => (3, :wrong_row_size)
  "{header}0,0 0,0\n{header}"                => (3, :missing_rows)
  "{header}0,0 0,0\n0,0 0,0\n0,0 0,0\n"      => (4, :bad_header)
}

test "what's written reads back the same" (sketches: List<Sketch>, seed: u32, district: District?) {
  var set = small_world(sketches, seed)
  if district is some(wanted) { set = set.trimmed(wanted.rect()) }
  expect read_set(write_set(set)) == set
}

test "a district is read and written" {
  text = "district -5 21 30.5 40\n{header}0,0 0,0\n0,0 0,0\n"
  expect read_set(text).district.x.high == 30_500_000
  expect write_set(read_set(text)) == text
}

test "a grid's origin and shifts keep their signs" {
  text = "grid a origin -1.5 -2.5 spacing 3 4 nodes 2 2\n-1,2 3,-4\n-2147.483648,2147.483647 0,0\n"
  expect write_set(read_set(text)) == text
}
