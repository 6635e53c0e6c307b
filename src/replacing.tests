import ./samples { flat, rect, set_of }

fn national() -> Grid { flat("base", 0, 0, 50, 2) }

fn town() -> Grid { flat("town", 20, 20, 10, 2, shift: 1) }

fn farm() -> Grid { flat("farm", 40, 20, 10, 2, shift: 2) }

test "a name that's given twice is refused, whether or not it's in the set" {
  set = set_of([national(), town()])
  expect replace_grids(set, [town(), farm(), town()]) fails :named_twice("town")
  expect replace_grids(set, [farm(), town(), farm()]) fails :named_twice("farm")
}

test "a grid has to fit beside an old one that's only replaced after it" {
  set = set_of([national(), town(), farm()])
  wider_town = flat("town", 20, 20, 10, 3)
  wider_farm = flat("farm", 0, 0, 20, 3)
  expect replace_grids(set, [wider_town, wider_farm]) fails :overlaps("town", "farm")
  expect replace_grids(set, [wider_farm, wider_town]).grids == [national(), wider_town, wider_farm]
}

test "in a trimmed set, a replacement is stored whole, and only has to fit in the district" {
  set = set_of([national(), town()]).trimmed(rect(0, 0, 30, 30))
  resurvey = flat("town", 20, 20, 5, 20)
  replaced = replace_grids(set, [resurvey])
  expect replaced.grids == [set.grids[0], resurvey] and replaced.district == set.district
  expect replace_grids(set, [flat("town", 31, 20, 5, 2)]) fails :outside_district("town")
}
