import ./samples { flat, meter, rect, set_of }

// It shifts points by 1 m to the east, from 0 to 100 m on each axis.
fn square() -> GridSet { set_of([flat("base", 0, 0, 100 * meter, 1, shift: meter)]) }

fn converted(line: Str) -> Text {
  convert_line(:old_to_new(square()), line, show_grid: false).utf8_lossy()
}

test converted {
  "1.0000004 2.0000006"    => "2.000000 2.000001"
  "1.0000006 2.0000004"    => "2.000001 2.000000"
  "100.0000004 -0.0000004" => "101.000000 0.000000"
  " \t"                    => " \t"
  "  # 1 2"                => "  # 1 2"
}

test "a line that isn't a point in the grid is refused" {
  expect converted(each("1", "1 x", "x 1", "nan 1", "1 inf", "1m 2m")) fails :not_a_point
  expect converted(each("100.0000006 1", "1 -0.0000006", "1e12 1")) fails :outside
}

test "the district is only blamed for a point that's outside it" {
  set = square().trimmed(rect(50 * meter, 0, 200 * meter, 100 * meter))
  expect convert_line(:old_to_new(set), "49 1", show_grid: false) fails :outside_district
  expect convert_line(:old_to_new(set), "101 1", show_grid: false) fails :outside
}
