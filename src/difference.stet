// How two shifts differ: across a seam, between neighboring nodes, or before and after a blend.
import ./grid { Shift }
import ./meters

pub const max_part = 1 << 32

// The east or the north part of a difference, in micrometers.
pub type Part = Int where -max_part <= it <= max_part

pub data Difference { x: Part, y: Part }

pub fn Difference.between(from: Shift, to: Shift) -> Difference {
  Difference { x: Int(to.x) - from.x, y: Int(to.y) - from.y }
}

// Whatever its sign.
pub fn Difference.larger_part(self) -> Int { max(@x.abs(), @y.abs()) }

pub Difference is Shown {
  fn text(self) -> Text { "east {meters.short(@x)}, north {meters.short(@y)}" }
}
