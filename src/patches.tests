import random
import ./grid { Axis }
import ./samples { flat, set_of }

// How far across its line each grid starts.
type Course = straight | slanting | zigzag | wandering

type Sway = Int where 1 <= it <= 300

// Each point is tried against the patches, so their number is what reversing costs.
test "a line of grids cuts the base into only a few patches for each, whichever way it runs" (
  course: Course,
  sway: Sway,
  runs_east: Bool,
  is_backward: Bool,
  seed: u32,
) {
  var rng = random.new(seed), base = flat("base", 0, 0, 1_000_000, 1)
  base.rows[0][0].x = 900_000

  count = 300
  var grids = List.filled_by(count, k => {
    offset = match course {
      :straight => 0
      :slanting => k * sway
      :zigzag => if k % 2 == 0 { k * sway } else { -k * sway }
      :wandering => rng.below(count * sway)
    }

    across = Axis { start: 100_000 + offset, step: 50_000, count: 2 }
    along = Axis { start: 1000 + 2000 * k, step: 1000, count: 2 }
    (x, y) = if runs_east { (along, across) } else { (across, along) }
    Grid { ..flat("site{k}", 0, 0, 1, 1), x, y }
  })

  if is_backward { grids.reverse() }

  // This is 4 n log₂ n.
  expect Patches.of(set_of([base] + grids)).used.size <= 33 * count
}
