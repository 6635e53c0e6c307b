// Finds sources in a bad cell, such as a slipped decimal point makes, where refinement can't.
//
// Such a cell can fold the map over, so that it has several sources for one target. This cuts it
// into smaller and smaller boxes, and drops each box that can't have one.
import ./geometry { Point, Rect, Span }
import ./grid { Axis, Component, Grid, is_rounded, node_is_kept, shift_is_bilinear }
import ./measures { apart }
import ./miss { max_miss }
import ./slopes { is_in_reach }
import ./straight_lines { are_in_line, bend, way }

part corner_bound

// A search takes a few hundred boxes. Where a cell is squeezed to a line, it could take billions.
const max_boxes = 40_000

// What's left for reversing one point. All of a grid's searches share one limit, which is kept
// here by the grid's name.
pub type Budget { boxes_left: Map<Text, Size> }

pub fn Budget.new() -> Budget { Budget { boxes_left: Map() } }

// Returns the places in `area` that the grid may shift to the target, or none if it gives up.
pub fn search(grid: Grid, area: Rect, target: Point, edit budget: Budget) -> List<Point>? {
  proved require is_in_one_cell(grid.x, area.x), is_in_one_cell(grid.y, area.y)

  claim if result is some(places) {
    every place in places { area.contains(place) }
  }

  claim every source: Point {
    if result is some(places) and area.contains(source) and grid.moved(source) == target {
      any place in places { apart(place, source) <= 1 }
    }
  }

  edit boxes_left = budget.boxes_left.get_or_insert(grid.name, max_boxes)
  var boxes: List<Rect> = [area], places = List<Point>()
  while boxes_left > 0 {
    invariant every box in boxes { not box.is_empty() and area.encloses(box) }
    invariant every place in places { area.contains(place) }
    invariant every source: Point {
      if area.contains(source) and grid.moved(source) == target {
        (any box in boxes { box.contains(source) })
          or any place in places { apart(place, source) <= 1 }
      }
    }

    box = boxes.pop() else return places
    boxes_left -= 1
    if may_have_source(grid, box, target) {
      if box.x.length() > max(box.y.length(), 1) {
        boxes.extend(box.cut_at_x(box.x.middle()))
      } else if box.y.length() > 1 {
        boxes.extend(box.cut_at_y(box.y.middle()))
      } else {
        places.push(Point { x: box.x.low, y: box.y.low })
      }
    }
  }

  none
}

// Within a cell, a box's points all end up between its corners, however it's folded.
fn may_have_source(grid: Grid, box: Rect, target: Point) -> Bool {
  proved require is_in_one_cell(grid.x, box.x), is_in_one_cell(grid.y, box.y)

  claim every source: Point {
    if box.contains(source) and grid.moved(source) == target { result }
  } by {
    corners_bound_box(grid, box, source, :east)
    corners_bound_box(grid, box, source, :north)
  }

  surround(box.corners().map(corner => grid.moved(corner)), target)
}

// The same for a whole cell, which takes no interpolating.
pub fn cell_may_have_source(grid: Grid, column: Int, row: Int, target: Point) -> Bool {
  require 0 <= column < grid.x.count - 1, 0 <= row < grid.y.count - 1

  claim if result { is_in_reach(grid, column, row, target) }
  claim every source: Point {
    if grid.cell(column, row).contains(source) and grid.moved(source) == target { result }
  } by {
    nodes_bound_cell(grid, column, row, source)
  }

  surround(moved_corners(grid, column, row), target)
}

fn moved_corners(grid: Grid, column: Int, row: Int) -> [Point; 4] {
  require 0 <= column < grid.x.count - 1, 0 <= row < grid.y.count - 1

  [
    grid.moved_node(column, row),
    grid.moved_node(column + 1, row),
    grid.moved_node(column, row + 1),
    grid.moved_node(column + 1, row + 1),
  ]
}

// Whether the target is within `max_miss` of the rectangle around some points.
fn surround(moved: [Point], target: Point) -> Bool {
  moved.any(each => each.x - max_miss <= target.x)
    and moved.any(each => each.x + max_miss >= target.x)
    and moved.any(each => each.y - max_miss <= target.y)
    and moved.any(each => each.y + max_miss >= target.y)
}
