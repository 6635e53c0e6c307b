import ./samples { flat, rect, set_of }

fn national() -> Grid { flat("base", 0, 0, 50, 2) }

fn town() -> Grid { flat("town", 20, 20, 10, 2, shift: 1) }

fn farm() -> Grid { flat("farm", 40, 20, 10, 2, shift: 2) }

test "a name that's given twice is refused, whether or not it's in the set" {
  set = set_of([national(), town()])
  expect replace_grids(set, [town(), farm(), town()]) fails :named_twice("town")
  expect replace_grids(set, [farm(), town(), farm()]) fails :named_twice("farm")
}

test "a grid has to fit beside an old one that's only replaced after it" {
  set = set_of([national(), town(), farm()])
  wider_town = flat("town", 20, 20, 10, 3)
  wider_farm = flat("farm", 0, 0, 20, 3)
  expect replace_grids(set, [wider_town, wider_farm]) fails :overlaps("town", "farm")
  expect replace_grids(set, [wider_farm, wider_town]).grids == [national(), wider_town, wider_farm]
}

test "in a trimmed set, a replacement is stored whole, and only has to fit in the district" {
  set = set_of([national(), town()]).trimmed(rect(0, 0, 30, 30))
  resurvey = flat("town", 20, 20, 5, 20)
  replaced = replace_grids(set, [resurvey])
  expect replaced.grids == [set.grids[0], resurvey] and replaced.district == set.district
  expect replace_grids(set, [flat("town", 31, 20, 5, 2)]) fails :outside_district("town")
}

test "a resurvey can't leave out a point that uses the old grid" {
  (resurvey, x, y) = each(
    (flat("town", 21, 20, 19, 1), 20, 20),
    (flat("town", 19, 20, 10, 2), 40, 20),
    (flat("town", 20, 19, 10, 2), 20, 40),
    (flat("town", 60, 60, 10, 2), 20, 20),
  )
  set = set_of([national(), town()])
  expect replace_grids(set, [resurvey]) fails :leaves_out("town", Point { x, y })
}

test "a resurvey may leave out what no point uses, or what another given grid has" {
  corner = flat("town", 20, 20, 10, 1)
  rest = [flat("a", 30, 20, 5, 2), flat("b", 20, 30, 5, 2), flat("c", 30, 30, 5, 2)]
  set = set_of([national(), town()])
  expect replace_grids(set, [corner] + rest) succeeds
  expect replace_grids(set, [corner] + rest[1..]) fails :leaves_out("town", _)

  expect replace_grids(set_of(set.grids + rest), [corner]) succeeds
  expect replace_grids(set_of(set.grids + rest[1..]), [corner]) fails :leaves_out("town", _)

  expect replace_grids(set.trimmed(rect(0, 0, 30, 30)), [corner]) succeeds
  expect replace_grids(set.trimmed(rect(0, 0, 31, 30)), [corner]) fails :leaves_out("town", _)
}
