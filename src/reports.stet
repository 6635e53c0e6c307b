// What `info` and `check` print.
import ./binary { GridFile }
import ./meters
import ./seams { Seam }
import ./steep_pairs { SteepGrid }

pub fn describe(file: GridFile) -> Text {
  var text = "{file.order.name}-endian, {file.set.grids.size.with_noun("grid")}\n"
  if file.set.is_trimmed() { text.add("trimmed to {file.set.district}\n") }
  for grid in file.set.grids {
    text.add("{grid.name}: {grid.extent()}")
    text.add(", spacing {meters.short(grid.x.step)} x {meters.short(grid.y.step)}")
    text.add(", {grid.x.count} x {grid.y.count} nodes")
    if file.set.parent_of(grid) is some(parent) { text.add(", inside {parent.name}") }
    text.push('\n')
  }

  text
}

// A line for each seam that's over the tolerance, and then a count.
pub fn describe_jumps(too_large: [Seam], seam_count: Int, tolerance: Int) -> Text {
  var text = ""
  for seam in too_large {
    jump = seam.largest
    text.add("{seam.grid}, {seam.side.name} edge, against {seam.neighbor}: ")
    text.add("{meters.short(jump.length())} m at {jump.at.short()} {differences(jump.x, jump.y)}\n")
  }

  text.add("{seam_count.with_noun("seam")} checked, ")
  text.add("{too_large.size} with a jump over {meters.short(tolerance)} m\n")
  text
}

pub fn describe_steep_grids(grids: [SteepGrid]) -> Text {
  var text = ""
  for grid in grids {
    // `with_noun` would put commas in the count, and the lines about jumps have none.
    pairs = if grid.pair_count == 1 { "1 pair" } else { "{grid.pair_count} pairs" }
    worst = grid.worst
    text.add("{grid.name} is steep at {pairs} of nodes, ")
    text.add(
      "worst from {worst.from.short()} to {worst.to.short()} {differences(worst.x, worst.y)}\n"
    )
  }

  text
}

fn differences(east: Int, north: Int) -> Text {
  "(east {meters.short(east)}, north {meters.short(north)})"
}
