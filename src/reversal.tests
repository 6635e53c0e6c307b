import ./grid { Axis, Shift }
import ./samples { Sketch, flat, set_of, small_world }

const meter = 1_000_000

fn at(x: Int) -> Point { Point { x, y: 50 * meter } }

// The base shifts by 1 m, and a grid from 40 m to 60 m by `jump` more.
fn with_jump(jump: i32) -> GridSet {
  set_of([
    flat("base", 0, 0, 100 * meter, 1, shift: meter),
    flat("local", 40 * meter, 40 * meter, 10 * meter, 2, shift: meter + jump),
  ])
}

test "it's the old point that has to be in a grid" {
  set = with_jump(0)
  expect find_source(set, at(101 * meter)) == at(100 * meter)
  expect find_source(set, at(meter)) == at(0)
  expect find_source(set, at(each(0, meter - 2, 101 * meter + 2))) fails :outside
  expect find_source(set, at(each(Int.min_value(), Int.max_value()))) fails :outside
}

test "a jump leaves a gap on one side and an overlap on the other" {
  set = with_jump(meter)
  expect find_source(set, at(41 * meter - 1)) == at(40 * meter - 1)
  expect find_source(set, at(41 * meter + 500_000)) fails :in_gap
  expect find_source(set, at(42 * meter)) == at(40 * meter)
  expect find_source(set, at(62 * meter)) fails :ambiguous(
    Point { x: 60_000_000, .. },
    Point { x: 61_000_000, .. },
  )
}

test "an overlap of up to a millimeter has one answer" {
  expect find_source(with_jump(1000), at(61 * meter + 1000)) == at(60 * meter)
  expect find_source(with_jump(1001), at(61 * meter + 1001)) fails :ambiguous(_, _)
}

test "a grid that's too steep is reported" {
  axis = Axis { start: 0, step: 100 * meter, count: 2 }
  row: List<Shift> = [Shift { x: 0, y: 0 }, Shift { x: 200 * meter, y: 0 }]
  set = set_of([Grid { name: "steep", x: axis, y: axis, rows: [row, row] }])
  expect find_source(set, at(90 * meter)) fails :unsettled
}

// The small world's shifts are up to 1 m, so at this scale they're steep, and jump at every edge.
test "a converted point comes back, or is named as one of two" (sketches: List<Sketch>, seed: u32) {
  set = small_world(sketches, seed, scale: 10 * meter)

  // Points on every possible edge, a micrometer to each side, and further in.
  for i in 0..25 * 25 {
    for nudge in [0, 1, -1, 345_678] {
      point = Point { x: i % 25 * 10 * meter + nudge, y: i / 25 * 10 * meter - nudge }
      target = set.convert(point) else continue
      found = find_source(set, target) catch :ambiguous(a, b) {
        expect distance(a, b) > 1000
        for each in [a, b] {
          expect set.convert(each) is some(back) and distance(back, target) <= 1
        }

        continue
      }

      expect distance(found, point) <= 1002
      expect if set.locate(found) == set.locate(point) { distance(found, point) <= 2 }
    }
  }
}
