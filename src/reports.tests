import ./grid_set { GridSet }
import ./samples { District, Sketch, flat, rect, set_of, small_world }

// What follows the count of nodes on each grid's line, by its name.
fn endings(set: GridSet) -> Map<Text, Text> {
  var found = Map<Text, Text>()
  for line in describe(GridFile { order: :little, set }).lines() {
    if line.cut_text(" nodes").1 is some(ending) { found[line.cut(':').0] = ending }
  }

  found
}

test "after a trim, a grid is inside the same one as before, or only touches the district" (
  sketches: [Sketch; 30],
  seed: u32,
  district: District,
) {
  full = small_world(sketches, seed)
  wanted = district.rect()
  (before, after) = (endings(full), endings(full.trimmed(wanted)))
  for grid in full.grids {
    shared = grid.extent().intersection(wanted)
    if shared.has_area() {
      expect after.get(grid.name) == before[grid.name]
    } else if not shared.is_empty() {
      expect after.get(grid.name) == ", touches the district"
    }
  }
}

test "the base's line has no ending, even if it only touches the district" {
  set = set_of([flat("base", 0, 0, 50, 2), flat("a", 80, 0, 10, 2)], rect(100, 0, 200, 100))
  expect endings(set).values() == ["", ", touches the district"]
}
