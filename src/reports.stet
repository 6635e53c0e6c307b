// What `info`, `check` and `blend` print.
import ./binary { GridFile }
import ./changes { Summary }
import ./meters
import ./seams { Seam }
import ./steep_grids { SteepGrid }

pub fn describe(file: GridFile) -> Text {
  var text = "{file.order.name}-endian, {file.set.grids.size.with_noun("grid")}\n"
  if file.set.is_trimmed() { text.add("trimmed to {file.set.district}\n") }
  for at, grid in file.set.grids {
    text.add("{grid.name}: {grid.extent()}")
    text.add(", spacing {meters.short(grid.x.step)} x {meters.short(grid.y.step)}")
    text.add(", {grid.x.count} x {grid.y.count} nodes")
    if file.set.parent_of(grid) is some(parent) {
      text.add(", inside {parent.name}")
    } else if at > 0 {
      text.add(", touches the district")
    }

    text.push('\n')
  }

  text
}

// A line for each seam that's over the tolerance, and then a count.
pub fn describe_jumps(too_large: [Seam], seam_count: Int, tolerance: Int) -> Text {
  var text = ""
  for seam in too_large {
    jump = seam.largest
    text.add("{seam.grid}, {seam.side.name} edge, against {seam.neighbor}: ")
    text.add("{meters.short(jump.length())} m at {jump.at.short()} ({jump.difference})\n")
  }

  text.add("{seam_count.with_noun("seam")} checked, ")
  text.add("{too_large.size} with a jump over {meters.short(tolerance)} m\n")
  text
}

pub fn describe_steep_grids(grids: [SteepGrid]) -> Text {
  var text = ""
  for grid in grids {
    worst = grid.worst
    text.add("{grid.name} is steep at {counted(grid.pair_count, "pair")} of nodes, ")
    text.add("worst from {worst.from.short()} to {worst.to.short()} ({worst.difference})\n")
  }

  text
}

pub fn describe_changes(grids: [Summary]) -> Text {
  var text = ""
  for grid in grids {
    text.add("{grid.name}: {counted(grid.node_count, "node")} changed")
    if grid.largest is some(most) { text.add(", most at {most.at.short()} ({most.difference})") }

    text.push('\n')
  }

  text
}

// `with_noun` would put commas in the count, and the lines about jumps have none.
fn counted(count: Int, noun: Str) -> Text {
  if count == 1 { "1 {noun}" } else { "{count} {noun}s" }
}
