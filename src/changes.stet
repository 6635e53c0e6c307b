// How far a blend moves the shifts of nodes.
import ./geometry { Point }
import ./grid { Shift }
import ./seams { Difference }

// A node's new shift, less its old one.
pub data Change { at: Point, x: Difference, y: Difference }

pub fn Change.new(at: Point, before: Shift, after: Shift) -> Change {
  Change { at, x: Int(after.x) - before.x, y: Int(after.y) - before.y }
}

pub fn Change.size(self) -> Int { max(@x.abs(), @y.abs()) }
