// Runs the real main on a simulated machine. Each command's own tests are in commands/. This file
// has what they share, and the tests of how every command treats a grid file.
import server/scenarios {
  CommandResult, check_concurrent, read_file_bytes, run_command, write_file,
}

pub const national: [u8] = embed "../examples/national.txt"
pub const harbor: [u8] = embed "../examples/harbor.txt"

// The town and the farm meet only at 400 400, and the dock is beside the farm.
pub const neighbors = """
  grid base origin 0 0 spacing 1000 1000 nodes 2 2
  1,1 1,1
  1,1 1,1
  grid town origin 200 200 spacing 100 100 nodes 3 3
  1.0008,1 1.0008,1 1.0008,1
  1.0008,1 1.0008,1 1.0008,1
  1.0008,1 1.0008,1 1.0008,1
  grid farm origin 400 400 spacing 300 300 nodes 2 2
  0.9992,1 0.9992,1
  0.9992,1 0.9992,1
  grid dock origin 300 500 spacing 100 100 nodes 2 2
  1,1 1,1
  1,1 1,1
  grid barn origin 500 500 spacing 50 50 nodes 2 2
  0.9992,1 0.9992,1
  0.9992,1 0.9992,1

  """

// The valley is coarser than the town that's in it, and the quarry has a slipped node.
pub const valley_and_quarry = """
  grid valley origin 100 100 spacing 300 300 nodes 2 2
  1,1 1,1
  1,1 1,1
  grid quarry origin 800 800 spacing 10 10 nodes 4 4
  1,1 1,1 1,1 1,1
  1,1 19,1 1,1 1,1
  1,1 1,1 1,1 1,1
  1,1 1,1 1,1 1,1
  """

// Runs a test's commands on a machine where the example has been built as n.grid.
pub fn with_tool(scene: fn()) {
  scenarios.run(main, autostart: false, files: [], () => {
    write_file("national.txt", national)
    write_file("harbor.txt", harbor)
    write_file(
      "farm.txt",
      "grid farm origin 400000 100000 spacing 10 10 nodes 2 2\n1,2 1,2\n1,2 1,2",
    )
    expect run_command("build national.txt -o n.grid") == CommandResult {}
    scene()
  })
}

// Writes the text as NAME.txt, and builds that as NAME.grid.
pub fn build_file(name: Str, text: [u8], order: Str = "little") {
  write_file("{name}.txt", text)
  expect run_command("build {name}.txt -o {name}.grid --byte-order {order}") == CommandResult {}
}

// Makes land.grid. Two local grids share an edge, and the pit's one cell is squeezed to a line.
pub fn build_land() {
  build_file(
    "land",
    """
      grid base origin 0 0 spacing 1000 1000 nodes 2 2
      1,-2 2,-2
      1,-3 2,-3
      grid west origin 200 200 spacing 100 100 nodes 2 2
      1.5,-2 1.5,-2
      1.5,-2 1.5,-2
      """,
  )
  write_file(
    "more.txt",
    """
      grid east origin 300 200 spacing 100 100 nodes 2 2
      1.25,-2.25 1.25,-2.25
      1.25,-2.25 1.25,-2.25
      grid pit origin 700 700 spacing 10 10 nodes 2 2
      10,0 0,0
      10,0 0,0
      """,
  )
  expect run_command("insert land.grid more.txt") == CommandResult {}
}

pub fn failed(message: Str) -> CommandResult {
  CommandResult { exit_code: 2, stderr: "shiftgrid: {message}\n" }
}

test "no command uses a damaged file" with scenarios {
  with_tool(() => {
    bytes = read_file_bytes("n.grid") else panic("it was built")
    write_file("n.grid", bytes[..bytes.size - 8])
    command = each(
      "convert n.grid",
      "reverse n.grid",
      "check n.grid",
      "insert n.grid harbor.txt",
      "insert n.grid harbor.txt --replace",
      "blend n.grid -o x.grid",
    )
    expect run_command(command)
      == failed("n.grid: it's damaged or incomplete: its checksum doesn't match")
  })
}

table Concurrent | arguments: Str {
  insert_harbor  | "insert n.grid harbor.txt"
  insert_farm    | "insert n.grid farm.txt"
  replace_farm   | "insert n.grid farm.txt --replace"
  rebuild        | "build national.txt -o n.grid --byte-order big"
  trim           | "trim n.grid --district 400000 100000 411000 101000 -o d.grid"
  blend          | "blend n.grid -o d.grid"
}

test "two commands at once act as if one ran after the other" (
  first: Concurrent,
  second: Concurrent,
) with scenarios {
  with_tool(() => check_concurrent(first.arguments, second.arguments))
}
