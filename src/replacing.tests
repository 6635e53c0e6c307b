import random
import ./grid { Axis }
import ./samples { District, Sketch, flat, random_grid, rect, set_of, small_world }

fn national() -> Grid { flat("base", 0, 0, 50, 2) }

fn town() -> Grid { flat("town", 20, 20, 10, 2, shift: 1) }

fn farm() -> Grid { flat("farm", 40, 20, 10, 2, shift: 2) }

test "a name that's given twice is refused, whether or not it's in the set" {
  set = set_of([national(), town()])
  expect replace_grids(set, [town(), farm(), town()]) fails :named_twice("town")
  expect replace_grids(set, [farm(), town(), farm()]) fails :named_twice("farm")
}

test "a grid has to fit beside an old one that's only replaced after it" {
  set = set_of([national(), town(), farm()])
  wider_town = flat("town", 20, 20, 10, 3)
  wider_farm = flat("farm", 0, 0, 20, 3)
  expect replace_grids(set, [wider_town, wider_farm]) fails :overlaps("town", "farm")
  expect replace_grids(set, [wider_farm, wider_town]).grids == [national(), wider_town, wider_farm]
}

test "in a trimmed set, a replacement is stored whole, and only has to fit in the district" {
  set = set_of([national(), town()]).trimmed(rect(0, 0, 30, 30))
  resurvey = flat("town", 20, 20, 5, 20)
  replaced = replace_grids(set, [resurvey])
  expect replaced.grids == [set.grids[0], resurvey] and replaced.district == set.district
  expect replace_grids(set, [flat("town", 31, 20, 5, 2)]) fails :outside_district("town")
}

test "a resurvey can't leave out a point that uses the old grid" {
  (resurvey, x, y) = each(
    (flat("town", 21, 20, 19, 1), 20, 20),
    (flat("town", 19, 20, 10, 2), 40, 20),
    (flat("town", 20, 19, 10, 2), 20, 40),
    (flat("town", 60, 60, 10, 2), 20, 20),
  )
  set = set_of([national(), town()])
  expect replace_grids(set, [resurvey]) fails :leaves_out("town", Point { x, y })
}

// Going around the short hole first would give 0 11.
test "the point that's named comes from going around the longest hole first" {
  var holes = [rect(0, 0, 45, 10), rect(40, 50, 50, 60)]
  holes.swap(0, each(0, 1))
  expect clear_point(rect(0, 0, 100, 100), holes) == Point { x: 51, y: 0 }
}

test "a resurvey may leave out what no point uses, or what another given grid has" {
  corner = flat("town", 20, 20, 10, 1)
  rest = [flat("a", 30, 20, 5, 2), flat("b", 20, 30, 5, 2), flat("c", 30, 30, 5, 2)]
  set = set_of([national(), town()])
  expect replace_grids(set, [corner] + rest) succeeds
  expect replace_grids(set, [corner] + rest[1..]) fails :leaves_out("town", _)

  expect replace_grids(set_of(set.grids + rest), [corner]) succeeds
  expect replace_grids(set_of(set.grids + rest[1..]), [corner]) fails :leaves_out("town", _)

  expect replace_grids(set.trimmed(rect(0, 0, 30, 30)), [corner]) succeeds
  expect replace_grids(set.trimmed(rect(0, 0, 31, 30)), [corner]) fails :leaves_out("town", _)
}

test "a new grid has to have a point of its own, once all the grids are in" {
  set = set_of([national(), town()])
  typo = flat("Town", 20, 20, 20, 1)
  expect replace_grids(set, [farm(), typo]) fails :unused("Town")

  // These are finer than the town, and a micrometer larger.
  expect replace_grids(set, [flat("Town", 20, 20, 5, 4)]) succeeds
  expect replace_grids(set, [flat("Town", 20, 20, 21, 1)]) succeeds

  // The first in the text is named, even if it's later grids that cover it.
  wide = flat("wide", 60, 60, 20, 1)
  tiles = [(60, 60), (70, 60), (60, 70), (70, 70)].map(((x, y)) => flat("t{x}-{y}", x, y, 5, 2))
  expect replace_grids(set, [wide, typo] + tiles) fails :unused("wide")
  expect replace_grids(set, [typo, wide] + tiles) fails :unused("Town")
  expect replace_grids(set, [wide] + tiles[1..]) succeeds
}

test "only a point in the district counts as using a new grid" {
  set = set_of([national(), town()])
  wider = flat("Town", 20, 20, 21, 1)
  expect replace_grids(set.trimmed(rect(0, 0, 40, 40)), [wider]) fails :unused("Town")
  expect replace_grids(set.trimmed(rect(0, 0, 41, 40)), [wider]) succeeds
  expect replace_grids(set.trimmed(rect(0, 0, 60, 60)), [flat("mill", 60, 60, 5, 1)]) succeeds
}

test "a grid that no point uses may still be replaced, and other refusals come first" {
  typo = flat("Town", 20, 20, 20, 1)
  expect replace_grids(set_of([national(), town(), typo]), [typo]) succeeds

  set = set_of([national(), town(), farm()])
  expect replace_grids(set, [typo, flat("mill", 95, 0, 10, 1)]) fails :not_inside_base("mill", _)
  expect replace_grids(set, [typo, farm(), farm()]) fails :named_twice("farm")
  expect replace_grids(set, [typo, flat("farm", 40, 20, 10, 1)]) fails :leaves_out("farm", _)
}

// Edits the list of grids as one would edit a dump, and builds it again after each. Then it tries
// every point. Returns none for a refusal.
fn slow_replace(set: GridSet, given: [Grid]) -> GridSet? {
  if Set.of(given.map(grid => grid.name)).size < given.size { return none }

  var rebuilt = copy set
  for grid in given {
    if grid.name == set.grids[0].name { return none }
    var grids = rebuilt.grids.map(other => if other.name == grid.name { grid } else { other })
    grids.push_unique(grid)
    rebuilt = set_of(grids, set.district) catch _ { return none }
  }

  var unused = given.filter(grid => set.grids.all(other => other.name != grid.name))
  for x in 0..=24 {
    for y in 0..=24 {
      point = Point { x, y }
      unused.retain(grid => grid_used(rebuilt, point) != grid)
      if given.any(grid => grid.extent().contains(point)) { continue }
      if grid_used(rebuilt, point) != grid_used(set, point) { return none }
    }
  }

  if unused.is_empty() { rebuilt } else { none }
}

fn grid_used(set: GridSet, point: Point) -> Grid? { set.grids[try set.locate(point)] }

// Often the same axis, and otherwise one that's a little different.
fn nudged(axis: Axis, edit rng: random.Rng) -> Axis {
  if rng.below(2) == 0 { return axis }
  Axis {
    start: axis.start - rng.below(2),
    step: max(axis.step - rng.below(2), 1),
    count: max(axis.count + rng.below(4) - 1, 2),
  }
}

test "a replace gives what editing a dump would, unless it changes too much or adds in vain" (
  sketches: [Sketch; 30],
  seed: u32,
  district: District?,
) {
  full = small_world(sketches, seed)
  set = if district is some(wanted) { full.trimmed(wanted.rect()) } else { full }
  var rng = random.new(seed)
  for attempt in 0..30 {
    given = List.filled_by(1 + attempt % 3, _ => {
      near = full.grids[rng.below(full.grids.size)]
      name = if rng.below(5) == 0 { "new{rng.below(2)}" } else { "{near.name}" }
      random_grid(name, nudged(near.x, edit rng), nudged(near.y, edit rng), edit rng)
    })

    if slow_replace(set, given) is some(expected) {
      expect replace_grids(set, given) == expected
      expect replace_grids(expected, given) == expected
    } else {
      expect replace_grids(set, given) fails _
    }
  }
}
