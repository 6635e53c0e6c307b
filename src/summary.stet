// What `info` prints about a file.
import ./binary { GridFile }
import ./meters

pub fn describe(file: GridFile) -> Text {
  var text = "{file.order.name}-endian, {file.set.grids.size.with_noun("grid")}\n"
  if file.set.is_trimmed() { text.add("trimmed to {file.set.district}\n") }
  for grid in file.set.grids {
    text.add("{grid.name}: {grid.extent()}")
    text.add(", spacing {meters.short(grid.x.step)} x {meters.short(grid.y.step)}")
    text.add(", {grid.x.count} x {grid.y.count} nodes")
    if file.set.parent_of(grid) is some(parent) { text.add(", inside {parent.name}") }
    text.push('\n')
  }

  text
}
