import ./patches { Patches }
import ./samples { flat, meter, set_of }

type Node = Int where 0 <= it <= 200
type Position = Int where 0 <= it <= 2000 * meter

// Reversing a point costs what it has to look at, which is a few cells if there's no slip.
test "a point that's far from a slip only has a few cells to try" (
  node: (Node, Node),
  shift: (i32, i32),
  x: Position,
  y: Position,
) {
  var base = flat("base", 0, 0, 10 * meter, 200)
  base.rows[node.1][node.0].x = shift.0
  base.rows[node.1][node.0].y = shift.1
  index = PatchIndex(Patches.of(set_of([base])).used)

  target = Point { x, y }
  tiles = index.patches_for(target).filter(patch => patch.is_tile)
  areas = tiles.filter_map(patch => patch.shifts.sources_in(patch.area, target))

  // Up to four tiles have the point, and four the slip. Only those have more than its neighbors.
  expect areas.size == tiles.size <= 8
  expect areas.count(area => area.longer_side() > 2) <= 4
  expect areas.all(area => area.longer_side() <= 160 * meter)
}
