// These tests run the real main on a simulated machine.
import server/scenarios {
  CommandResult, check_all_or_nothing, check_concurrent, read_file, read_file_bytes, run_command,
  write_file,
}

const national: [u8] = embed "../examples/national.txt"
const harbor: [u8] = embed "../examples/harbor.txt"
const survey: [u8] = embed "../examples/survey.txt"

// Runs a test's commands on a machine where the example has been built as n.grid.
fn with_tool(scene: fn()) {
  scenarios.run(main, autostart: false, files: [], () => {
    write_file("national.txt", national)
    write_file("harbor.txt", harbor)
    write_file(
      "farm.txt",
      "grid farm origin 400000 100000 spacing 10 10 nodes 2 2\n1,2 1,2\n1,2 1,2",
    )
    expect run_command("build national.txt -o n.grid") == CommandResult {}
    scene()
  })
}

// Writes the text as NAME.txt, and builds that as NAME.grid.
fn build_file(name: Str, text: [u8], order: Str = "little") {
  write_file("{name}.txt", text)
  expect run_command("build {name}.txt -o {name}.grid --byte-order {order}") == CommandResult {}
}

fn failed(message: Str) -> CommandResult {
  CommandResult { exit_code: 2, stderr: "shiftgrid: {message}\n" }
}

test "info lists the grids" with scenarios {
  with_tool(() => {
    expect run_command("info n.grid") == CommandResult {
      stdout: """
        little-endian, 2 grids
        national: east 400000 to 430000, north 100000 to 120000, spacing 10000 x 10000, 4 x 3 nodes
        valley: east 410000 to 420000, north 100000 to 110000, spacing 5000 x 5000, 3 x 3 nodes, inside national

        """,
    }
  })
}

test "dump and build change the byte order, and nothing else" with scenarios {
  with_tool(() => {
    dumped = run_command("dump n.grid")
    build_file("big", dumped.stdout, order: "big")
    expect run_command("info big.grid").stdout.starts_with("big-endian")
    expect read_file_bytes("big.grid") != read_file_bytes("n.grid")
    expect run_command("dump big.grid") == dumped
  })
}

test "bad input is explained, and nothing is written" with scenarios {
  with_tool(() => {
    expect run_command("info x") == failed("x: no such file or folder")
    expect run_command("info national.txt") == failed("national.txt: it isn't a shift grid file")
    write_file("empty.txt", "")
    expect run_command("build empty.txt -o x") == failed("empty.txt: line 1: there's no grid")
    write_file("twice.txt", national + national)
    expect run_command("build twice.txt -o x")
      == failed("twice.txt: there's already a grid named national")
    expect read_file("x") is none

    expect run_command("build national.txt -o ./national.txt")
      == failed("./national.txt: the output would overwrite the input")
    expect run_command("frob").exit_code == 2
  })
}

test "whatever fails, a build leaves the old file or the new one" with scenarios {
  with_tool(() => check_all_or_nothing("build national.txt -o n.grid --byte-order big"))
}

test "convert keeps labels, comments and blank lines" with scenarios {
  with_tool(() => {
    write_file("points.txt", "# Marks\r\n405000 115000\r\n\r\n  415000\t105000  Mill  Hill\r\n")
    expect run_command("convert n.grid points.txt") == CommandResult {
      stdout: "# Marks\n405001.100000 114997.700000\n\n415001.350000 104997.880000 Mill  Hill\n",
    }

    expect run_command("convert n.grid --show-grid", input: "410000 105000 a\n409999.999999 1.05e5")
      == CommandResult {
        stdout: "410001.200000 104997.900000 valley a\n410001.199999 104997.900000 national\n",
      }

    expect run_command("convert n.grid -", input: "") == CommandResult {}
  })
}

test "a carriage return by itself ends a line of points" with scenarios {
  with_tool(() => {
    expect run_command("convert n.grid", input: "405000 115000 a\r415000 105000 b\r")
      == CommandResult { stdout: "405001.100000 114997.700000 a\n415001.350000 104997.880000 b\n" }

    expect run_command("reverse n.grid", input: "# Marks\r405001.1 114997.7\r")
      == CommandResult { stdout: "# Marks\n405000.000000 115000.000000\n" }
  })
}

test "a carriage return by itself ends a comment in grid text" with scenarios {
  with_tool(() => {
    build_file("both", national + harbor.replace("\n", "\r"))
    expect run_command("info both.grid").stdout.starts_with("little-endian, 3 grids")
  })
}

table Ending      | text: Str {
  unix            | "\n"
  windows         | "\r\n"
  macintosh       | "\r"
  converted_twice | "\r\r\n"
}

// Uses the endings in turn, and then starts again with the first.
fn ended_by(lines: [Str], endings: [Ending]) -> Text {
  var text = ""
  for i, line in lines { text.add("{line}{endings[i % endings.size].text}") }
  text
}

table PointLine | text: Str {
  point         | "405000 115000"
  labeled       | "415000 105000 Mill Hill"
  outside       | "0 0"
  malformed     | "405000"
  comment       | "# Marks"
  blank         | " "
}

test "each line of points gets its own answer, however it ends" (
  lines: [PointLine; 5],
  endings: [Ending; 5],
  is_reversed: Bool,
) with scenarios {
  with_tool(() => {
    command = if is_reversed { "reverse n.grid" } else { "convert n.grid" }
    texts = lines.map(line => line.text)
    outcome = run_command(command, input: ended_by(texts, endings))
    expect outcome.stdout.lines().size == lines.size
    expect outcome == run_command(command, input: ended_by(texts, [Ending.unix]))
  })
}

test "grid text gives the same file, or the same mistake, however its lines end" (
  endings: [Ending; 5],
  has_mistake: Bool,
) with scenarios {
  with_tool(() => {
    text = (national + harbor).utf8_lossy() + if has_mistake { "0,0" } else { "" }
    lines = text.lines().filter(line => not line.is_empty())
    write_file("x.txt", ended_by(lines, [Ending.unix]))
    expected = run_command("build x.txt -o expected.grid")
    expect expected.exit_code == if has_mistake { 2 } else { 0 }

    write_file("x.txt", ended_by(lines, endings))
    expect run_command("build x.txt -o x.grid") == expected
    expect read_file_bytes("x.grid") == read_file_bytes("expected.grid")
  })
}

test "convert refuses a point and goes on" with scenarios {
  with_tool(() => {
    expect run_command(
      "convert n.grid",
      input: "430000.000001 120000 a\n400000,100000\n430000 120000\n",
    )
      == CommandResult {
        exit_code: 1,
        stdout: """
          # refused: 430000.000001 120000 a
          # refused: 400000,100000
          430001.600000 119997.600000

          """,
        stderr: """
          shiftgrid: line 1: outside all grids
          shiftgrid: line 2: expected an easting and a northing in meters

          """,
      }
  })
}

test "one refused point sets the exit code, wherever it is in the list" with scenarios {
  with_tool(() => {
    command = each("convert", "reverse")
    at = each(0..5)
    var lines = List.filled(4, "405000 115000")
    lines.insert(at, "0 0")
    outcome = run_command("{command} n.grid", input: lines.join("\n"))
    expect outcome.exit_code == 1
    expect outcome.stdout.lines().size == 5 and outcome.stdout.lines()[at] == "# refused: 0 0"
  })
}

test "reverse undoes convert" with scenarios {
  with_tool(() => {
    old_points = "412345.678901 103456.789012 a\n430000.000000 100000.000000 corner\n"
    converted = run_command("convert n.grid", input: old_points).stdout
    expect run_command("reverse n.grid", input: converted) == CommandResult { stdout: old_points }

    // The new point is in the valley, but the old one isn't.
    expect run_command("reverse n.grid --show-grid", input: "410001 104997.9")
      == CommandResult { stdout: "409999.800004 105000.000000 national\n" }

    expect run_command("reverse n.grid", input: "400000 110000") == CommandResult {
      exit_code: 1,
      stdout: "# refused: 400000 110000\n",
      stderr: "shiftgrid: line 1: its old position is outside the area that the file covers\n",
    }
  })
}

test "a trimmed file converts inside its district, and refuses outside it" with scenarios {
  with_tool(() => {
    expect run_command("trim n.grid --district 416000 101000 424000 104000 -o d.grid")
      == CommandResult {}
    expect run_command("dump d.grid").stdout == """
      district 416000 101000 424000 104000
      grid national origin 410000 100000 spacing 10000 10000 nodes 3 2
      1.2,-2 1.4,-2 1.6,-2
      1.2,-2.2 1.4,-2.2 1.6,-2.2
      grid valley origin 415000 100000 spacing 5000 5000 nodes 2 2
      1.3,-2 1.4,-2
      1.35,-2.12 1.4,-2.1

      """
    expect run_command("info d.grid").stdout
      .contains("trimmed to east 416000 to 424000, north 101000 to 104000\n")

    inside = "416000.000000 104000.000000\n423000.000000 102000.000000\n"
    converted = run_command("convert n.grid", input: inside)
    expect run_command("convert d.grid", input: inside) == converted
    expect run_command("reverse d.grid", input: converted.stdout).stdout == inside

    // What's left of the national grid has this point, but the full file uses the valley's.
    expect run_command("convert d.grid", input: "412000 103000") == CommandResult {
      exit_code: 1,
      stdout: "# refused: 412000 103000\n",
      stderr: "shiftgrid: line 1: outside the district that the file was trimmed to\n",
    }
  })
}

test "a trim keeps the byte order, and replaces an output that has the other" with scenarios {
  with_tool(() => {
    (order, other) = each(("big", "little"), ("little", "big"))
    build_file("n", national, order)
    build_file("d", national, order: other)
    full = read_file_bytes("n.grid")

    expect run_command("trim n.grid --district 416000 101000 424000 104000 -o d.grid")
      == CommandResult {}
    expect run_command("info d.grid").stdout.starts_with("{order}-endian, 2 grids\ntrimmed to")
    expect read_file_bytes("n.grid") == full
  })
}

test "whatever fails, a trim leaves the old output or the new one" with scenarios {
  with_tool(() => {
    build_file("d", national)
    check_all_or_nothing("trim n.grid --district 416000 101000 424000 104000 -o d.grid")
  })
}

test "a trim needs a district that the file covers" with scenarios {
  with_tool(() => {
    expect run_command("trim n.grid --district -5 -5 5 5 -o d.grid")
      == failed("n.grid: it covers no area of that district")
    expect run_command("trim n.grid --district 5 0 0 5 -o d.grid")
      == failed("a district needs WEST below EAST and SOUTH below NORTH, within 100,000 km of 0")
    expect run_command("trim n.grid --district 0 0 410000 110000 -o n.grid")
      == failed("n.grid: the output would overwrite the input")
    expect read_file_bytes("d.grid") is none
  })
}

test "check reports each jump that's over the tolerance" with scenarios {
  with_tool(() => {
    expect run_command("check n.grid --tolerance 0")
      == CommandResult { stdout: "3 seams checked, 0 with a jump over 0 m\n" }

    build_file("both", national + harbor)
    expect run_command("check both.grid") == CommandResult {
      exit_code: 1,
      stdout: """
        harbor, north edge, against valley: 0.05 m at 412500 102500 (east 0.03, north 0.04)
        6 seams checked, 1 with a jump over 0.001 m

        """,
    }

    expect run_command("check both.grid --tolerance 0.05").exit_code == 0
    expect run_command("check both.grid --tolerance 0.049999").exit_code == 1
    expect run_command("check both.grid --tolerance=-1").exit_code == 2
  })
}

test "check prints a line for every seam that's over, with the jump's direction" with scenarios {
  with_tool(() => {
    build_file(
      "step",
      """
        grid base origin -100 -100 spacing 200 200 nodes 2 2
        1,1 1,1
        1,1 1,1
        grid local origin -20 -10 spacing 10 30 nodes 2 2
        -2,-3 1,1.5
        1,0 7,-7
        """,
    )
    expect run_command("check step.grid") == CommandResult {
      exit_code: 1,
      stdout: """
        local, west edge, against base: 5 m at -20 -10 (east -3, north -4)
        local, east edge, against base: 10 m at -10 20 (east 6, north -8)
        local, south edge, against base: 5 m at -20 -10 (east -3, north -4)
        local, north edge, against base: 10 m at -10 20 (east 6, north -8)
        4 seams checked, 4 with a jump over 0.001 m
        local is steep at 3 pairs of nodes, worst from -20 20 to -10 20 (east 6, north -7)

        """,
    }
  })
}

test "a jump that's barely over the tolerance prints as over it" with scenarios {
  with_tool(() => {
    meters = each(1, 100)
    row = "{meters},0.000001 {meters},0.000001\n"
    build_file(
      "step",
      "grid base origin 0 0 spacing 100 100 nodes 2 2\n0,0 0,0\n0,0 0,0\n"
        + "grid local origin 0 0 spacing 10 100 nodes 2 2\n{row}{row}",
    )
    expect run_command("check step.grid --tolerance {meters}") == CommandResult {
      exit_code: 1,
      stdout: """
        local, east edge, against base: {meters}.000001 m at 10 0 (east {meters}, north 0.000001)
        1 seam checked, 1 with a jump over {meters} m

        """,
    }
  })
}

test "insert gives the file that a build of both would" with scenarios {
  with_tool(() => {
    order = each("big", "little")
    build_file("both", national + harbor, order)
    build_file("n", national, order)
    expect run_command("insert n.grid harbor.txt") == CommandResult {}
    expect read_file_bytes("n.grid") == read_file_bytes("both.grid")
    expect run_command("info n.grid").stdout.ends_with("3 x 2 nodes, inside valley\n")
  })
}

test "an insert adds every grid in its text, in order" with scenarios {
  with_tool(() => {
    three = concat([
      harbor,
      "grid a origin 400000 100000 spacing 10 20 nodes 2 2\n1,2 1,2\n1,2 1,2\n",
      "grid b origin 400000 100000 spacing 2 1 nodes 2 2\n3,4 3,4\n3,4 3,4\n",
    ])
    write_file("three.txt", three)
    build_file("all", national + three)
    expect run_command("insert n.grid three.txt") == CommandResult {}
    expect read_file_bytes("n.grid") == read_file_bytes("all.grid")
    expect run_command("info n.grid").stdout.ends_with(
      "\nb: east 400000 to 400002, north 100000 to 100001, spacing 2 x 1, 2 x 2 nodes, inside a\n"
    )
  })
}

test "a refused insert says why, and leaves the file as it was" with scenarios {
  with_tool(() => {
    before = read_file_bytes("n.grid")
    (header, reason) = each(
      ("x origin 0 0 spacing 2 2 nodes 2 2", "grid x isn't inside the base grid, national"),
      (
        "x origin 400000 100000 spacing 20000 5000 nodes 2 2",
        "grid x isn't finer than the base grid, national",
      ),
      ("valley origin 400000 100000 spacing 2 2 nodes 2 2", "there's already a grid named valley"),
      (
        "x origin 400000 100000 spacing 2 2 nodes 2 3",
        "line 7: a grid has fewer rows than its first line says",
      ),
    )
    write_file("x.txt", concat([harbor, "grid {header}\n0,0 0,0\n0,0 0,0\n"]))
    expect run_command("insert n.grid x.txt") == failed("x.txt: {reason}")
    expect read_file_bytes("n.grid") == before
  })
}

test "if one grid doesn't fit, none is inserted" with scenarios {
  with_tool(() => {
    before = read_file_bytes("n.grid")
    write_file("two.txt", concat([
      harbor,
      "grid x origin 409999 100000 spacing 2 2 nodes 2 2\n0,0 0,0\n0,0 0,0",
    ]))
    expect run_command("insert n.grid two.txt") == failed(
      "two.txt: grid x overlaps grid valley, but neither is a finer grid inside the other"
    )
    expect read_file_bytes("n.grid") == before

    expect run_command("insert x.grid harbor.txt") == failed("x.grid: no such file or folder")
    expect read_file_bytes("x.grid") is none
  })
}

test "whatever fails, an insert leaves the old file or the new one" with scenarios {
  with_tool(() => check_all_or_nothing("insert n.grid harbor.txt"))
}

table Concurrent | arguments: Str {
  insert_harbor  | "insert n.grid harbor.txt"
  insert_farm    | "insert n.grid farm.txt"
  replace_farm   | "insert n.grid farm.txt --replace"
  rebuild        | "build national.txt -o n.grid --byte-order big"
  trim           | "trim n.grid --district 400000 100000 411000 101000 -o d.grid"
  blend          | "blend n.grid -o d.grid"
}

test "two commands at once act as if one ran after the other" (
  first: Concurrent,
  second: Concurrent,
) with scenarios {
  with_tool(() => check_concurrent(first.arguments, second.arguments))
}

test "reverse says why a point at a jump has no answer" with scenarios {
  with_tool(() => {
    build_file(
      "step",
      """
        grid base origin 0 0 spacing 100 100 nodes 2 2
        0,0 0,0
        0,0 0,0
        grid local origin 40 40 spacing 20 20 nodes 2 2
        1,0 1,0
        1,0 1,0
        """,
    )
    expect run_command("reverse step.grid", input: "40.5 50\n60.5 50\n") == CommandResult {
      exit_code: 1,
      stdout: "# refused: 40.5 50\n# refused: 60.5 50\n",
      stderr: """
        shiftgrid: line 1: no old point converts to it, because of a jump between grids
        shiftgrid: line 2: both 59.500000 50.000000 and 60.500000 50.000000 convert to it

        """,
    }
  })
}

test "no command uses a damaged file" with scenarios {
  with_tool(() => {
    bytes = read_file_bytes("n.grid") else panic("it was built")
    write_file("n.grid", bytes[..bytes.size - 8])
    command = each(
      "convert n.grid",
      "reverse n.grid",
      "check n.grid",
      "insert n.grid harbor.txt",
      "insert n.grid harbor.txt --replace",
      "blend n.grid -o x.grid",
    )
    expect run_command(command)
      == failed("n.grid: it's damaged or incomplete: its checksum doesn't match")
  })
}

test "check reports a slipped decimal point, even beyond the district" with scenarios {
  with_tool(() => {
    build_file(
      "slip",
      """
        grid national origin 0 0 spacing 1000 1000 nodes 4 4
        90,-70 90,-70 90,-70 90,-70
        90,-70 90,-70 90,-70 90,-70
        90,-70 90,-70 90,-70 90,-70
        90,-70 90,-70 90,-70 90,-70
        grid town origin 1000 1000 spacing 100 100 nodes 5 5
        90,-70 90,-70 90,-70 90,-70 90,-70
        90,-70 90,-70 90,-70 90,-70 90,-70
        90,-70 90,-70 900,-70 90,-70 90,-70
        90,-70 90,-70 90,-70 90,-70 90,-70
        90,-70 90,-70 90,-70 90,-70 90,-70
        """,
    )
    expect run_command("check slip.grid") == CommandResult {
      exit_code: 1,
      stdout: """
        4 seams checked, 0 with a jump over 0.001 m
        town is steep at 4 pairs of nodes, worst from 1200 1100 to 1200 1200 (east 810, north 0)

        """,
    }

    expect run_command("trim slip.grid --district 0 0 1150 3000 -o part.grid") == CommandResult {}
    expect run_command("check part.grid") == CommandResult {
      exit_code: 1,
      stdout: """
        3 seams checked, 0 with a jump over 0.001 m
        town is steep at 3 pairs of nodes, worst from 1200 1100 to 1200 1200 (east 810, north 0)

        """,
    }
  })
}

test "check reports each grid that's over a quarter, whatever the tolerance" with scenarios {
  with_tool(() => {
    build_file(
      "edges",
      """
        grid base origin 0 0 spacing 100 100 nodes 3 2
        0,0 25,0 0,0
        0,0 25,0 0,0
        grid west origin 10 10 spacing 10 20 nodes 2 2
        0,0 0,0
        0,5.5 0,2.5
        grid east origin 110 10 spacing 10 10 nodes 2 2
        0,0 2.500001,0
        0,0 1,0
        """,
    )
    expect run_command("check edges.grid --tolerance 100") == CommandResult {
      exit_code: 1,
      stdout: """
        8 seams checked, 0 with a jump over 100 m
        west is steep at 2 pairs of nodes, worst from 10 30 to 20 30 (east 0, north -3)
        east is steep at 1 pair of nodes, worst from 110 10 to 120 10 (east 2.500001, north 0)

        """,
    }
  })
}

test "a count of steep pairs has no commas" with scenarios {
  with_tool(() => {
    build_file("x", "grid x origin 0 0 spacing 1 1 nodes 2 1000\n" + "0,0 1,0\n".repeat(1000))
    expect run_command("check x.grid").stdout
      .ends_with("\nx is steep at 1000 pairs of nodes, worst from 0 0 to 1 0 (east 1, north 0)\n")
  })
}

test "reverse answers a point beside a bad cell that a good grid covers" with scenarios {
  with_tool(() => {
    build_file(
      "covered",
      """
        grid base origin 0 0 spacing 10 10 nodes 4 2
        10,0 0,0 0,0 0,0
        10,0 0,0 0,0 0,0
        grid fine origin 0 0 spacing 5 5 nodes 3 3
        0,0 0,0 0,0
        0,0 0,0 0,0
        0,0 0,0 0,0
        """,
    )
    expect run_command("reverse covered.grid", input: "10 5\n")
      == CommandResult { stdout: "10.000000 5.000000\n" }
  })
}

test "blend mends every jump, and a second blend changes nothing" with scenarios {
  with_tool(() => {
    build_file("survey", survey, order: "big")
    expect run_command("blend survey.grid -o smooth.grid --width 200 --limit 0.08")
      == CommandResult {
        stdout: """
          dock: 9 nodes changed, most at 900 0 (east -0.03, north 0)
          town: 18 nodes changed, most at 400 300 (east -0.08, north 0.02)
          6 seams checked, 0 with a jump over 0.001 m

          """,
      }

    smooth = CommandResult {
      stdout: """
        grid national origin 0 0 spacing 400 400 nodes 4 3
        1,-2 1.4,-2 1.8,-2 2.2,-2
        1,-2.4 1.4,-2.4 1.8,-2.4 2.2,-2.4
        1,-2.8 1.4,-2.8 1.8,-2.8 2.2,-2.8
        grid dock origin 800 0 spacing 50 100 nodes 3 3
        1.84,-2 1.8725,-2 1.9,-2
        1.82,-2.1 1.865,-2.1 1.9,-2.1
        1.8,-2.2 1.85,-2.2 1.9,-2.2
        grid town origin 400 0 spacing 100 100 nodes 5 5
        1.4,-2 1.52,-2 1.64,-2 1.74,-2 1.84,-2
        1.4,-2.1 1.519999,-2.1 1.65,-2.13 1.74,-2.1 1.82,-2.1
        1.4,-2.2 1.52,-2.2 1.64,-2.2 1.72,-2.2 1.8,-2.2
        1.4,-2.3 1.52,-2.295 1.62,-2.3 1.72,-2.3 1.8,-2.3
        1.4,-2.4 1.5,-2.4 1.6,-2.4 1.7,-2.4 1.8,-2.4

        """,
    }

    expect run_command("dump smooth.grid") == smooth
    expect run_command("blend survey.grid -o smooth.grid --limit 0.079999").exit_code == 2
    expect run_command("dump smooth.grid") == smooth

    expect run_command("blend smooth.grid town dock town -o again.grid --width 1000")
      == CommandResult {
        stdout: """
          dock: 0 nodes changed
          town: 0 nodes changed
          6 seams checked, 0 with a jump over 0.001 m

          """,
      }

    expect read_file_bytes("again.grid") == read_file_bytes("smooth.grid")
  })
}

test "blend writes its output even if jumps remain, and reports them as check does" with scenarios {
  with_tool(() => {
    build_file("survey", survey, order: "big")
    jumps = """
      dock, west edge, against town: 0.03 m at 800 200 (east 0.03, north 0)
      dock, east edge, against national: 0.03 m at 900 0 (east 0.03, north 0)
      dock, north edge, against national: 0.03 m at 800 200 (east 0.03, north 0)
      6 seams checked, 3 with a jump over 0.02 m

      """
    expect run_command("blend survey.grid town -o half.grid --tolerance 0.02") == CommandResult {
      exit_code: 1,
      stdout: "town: 10 nodes changed, most at 400 300 (east -0.08, north 0.02)\n" + jumps,
    }

    expect run_command("check half.grid --tolerance 0.02")
      == CommandResult { exit_code: 1, stdout: jumps }
  })
}

test "a blend keeps the byte order, and replaces an output that has the other" with scenarios {
  with_tool(() => {
    (order, other) = each(("big", "little"), ("little", "big"))
    build_file("survey", survey, order)
    build_file("x", national, order: other)
    surveyed = read_file_bytes("survey.grid")

    expect run_command("blend survey.grid -o x.grid").exit_code == 0
    expect run_command("info x.grid") == run_command("info survey.grid")
    expect read_file_bytes("survey.grid") == surveyed
  })
}

test "a refused blend says why, and leaves its output as it was" with scenarios {
  with_tool(() => {
    build_file("survey", survey, order: "big")
    expect run_command("trim survey.grid --district 0 0 600 800 -o west.grid") == CommandResult {}
    (arguments, reason) = each(
      (
        "survey.grid --limit 0.079999",
        "survey.grid: grid town needs a correction of 0.08 m at 400 300, which is over the limit",
      ),
      ("survey.grid town farm", "survey.grid: there's no grid named farm"),
      ("survey.grid national", "survey.grid: grid national is the base, which can't be blended"),
      ("west.grid", "west.grid: it's trimmed, so the real edges of its grids may be gone"),
      ("./n.grid", "n.grid: the output would overwrite the input"),
    )
    before = read_file_bytes("n.grid")
    expect run_command("blend {arguments} -o n.grid") == failed(reason)
    expect read_file_bytes("n.grid") == before
  })
}

test "blend refuses a length that's negative or too exact" with scenarios {
  with_tool(() => {
    build_file("survey", survey, order: "big")
    option = each("--width", "--limit", "--tolerance")
    outcome = run_command("blend survey.grid -o x.grid {option} {each("-0.000001", "1.0000001")}")
    expect outcome.exit_code == 2 and outcome.stdout == "" and outcome.stderr.contains(option)
    expect read_file_bytes("x.grid") is none
  })
}

// The text of a file whose local grid has two columns, and these rows.
fn strip(rows: Str) -> Text {
  "grid base origin -1 -1 spacing 9000 9000 nodes 2 2\n0,0 0,0\n0,0 0,0\n"
    + "grid local origin 0 0 spacing 1 1 nodes 2 {rows.count("\n")}\n{rows}"
}

test "blend counts the changed nodes, and names the largest change" with scenarios {
  with_tool(() => {
    (rows, line) = each(
      ("0,0 0,0\n0,0 0,-1\n", "1 node changed, most at 1 1 (east 0, north 1)"),
      ("0.4,0.4 0,0.5\n-0.5,0 0,0\n", "3 nodes changed, most at 1 0 (east 0, north -0.5)"),
      ("1,0 1,1\n".repeat(600), "1200 nodes changed, most at 0 0 (east -1, north 0)"),
    )
    build_file("x", strip(rows))
    expect run_command("blend x.grid -o y.grid")
      == CommandResult { stdout: "local: {line}\n4 seams checked, 0 with a jump over 0.001 m\n" }
  })
}

test "the limit is a meter unless it's given" with scenarios {
  with_tool(() => {
    build_file("x", strip("0,0 0,0\n0,0 0,-1.000001\n"))
    expect run_command("blend x.grid -o y.grid").exit_code == 2
    expect run_command("blend x.grid -o y.grid --limit 1.000001").exit_code == 0
  })
}

test "blend refuses a shift that would be too large to store" with scenarios {
  with_tool(() => {
    build_file(
      "x",
      """
        grid base origin 0 0 spacing 100 100 nodes 2 2
        0,-2147.4 0,-2147.4
        0,-2147.4 0,-2147.4
        grid local origin 0 0 spacing 10 100 nodes 2 2
        0,-2147.4 0,-2147
        0,-2147.4 0,-2147
        """,
    )
    expect run_command("blend x.grid -o y.grid --width 20")
      == failed("x.grid: grid local would have a shift at 0 0 that's too large to store")
    expect read_file_bytes("y.grid") is none
  })
}

test "a file with only a base is copied, and checked" with scenarios {
  with_tool(() => {
    build_file("x", "grid base origin 0 0 spacing 1 1 nodes 2 2\n0,0 0,0\n0,0 0,1\n")
    outcome = run_command("blend x.grid -o y.grid")
    expect outcome.exit_code == 1 and outcome == run_command("check x.grid")
    expect read_file_bytes("y.grid") == read_file_bytes("x.grid")
  })
}

test "whatever fails, a blend leaves the old output or the new one" with scenarios {
  with_tool(() => {
    build_file("survey", survey, order: "big")
    check_all_or_nothing("blend survey.grid -o n.grid")
  })
}

const first_survey = """
  grid national origin 0 0 spacing 400 400 nodes 4 3
  1,-2 1,-2 1,-2 1,-2
  1,-2 1,-2 1,-2 1,-2
  1,-2 1,-2 1,-2 1,-2
  grid town origin 400 200 spacing 200 200 nodes 3 2
  1.1,-2 1.1,-2 1.1,-2
  1.1,-2 1.1,-2 1.1,-2
  grid dock origin 500 200 spacing 50 50 nodes 2 2
  1.2,-2.1 1.2,-2.1
  1.2,-2.1 1.2,-2.1
  grid farm origin 900 200 spacing 100 100 nodes 2 2
  0.9,-2 0.9,-2
  0.9,-2 0.9,-2

  """

const resurvey = """
  grid mill origin 0 600 spacing 100 100 nodes 2 2
  1,-1.9 1,-1.9
  1,-1.9 1,-1.9
  grid town origin 300 200 spacing 100 100 nodes 6 3
  1,-2 1.02,-2 1.04,-2 1.04,-2 1.02,-2 1,-2
  1,-2 1.03,-2.01 1.06,-2.02 1.08,-2.04 1.03,-2.01 1,-2
  1,-2 1.02,-2 1.04,-2 1.04,-2 1.02,-2 1,-2

  """

const new_dock = """
  grid dock origin 500 200 spacing 50 50 nodes 2 2
  1.3,-2.2 1.3,-2.2
  1.3,-2.2 1.3,-2.2

  """

test "a resurvey takes its grid's place, and a second replace changes nothing" with scenarios {
  with_tool(() => {
    build_file("map", first_survey, order: "big")
    write_file("resurvey.txt", resurvey)
    expect run_command("insert map.grid resurvey.txt")
      == failed("resurvey.txt: there's already a grid named town")
    expect run_command("insert map.grid resurvey.txt --replace") == CommandResult {}
    expect run_command(
      "convert map.grid --show-grid",
      input: "350 300\n650 250\n525 225\n950 250\n50 650\n1100 700\n",
    )
      == CommandResult {
        stdout: """
          351.015000 297.995000 town
          651.042500 247.987500 town
          526.200000 222.900000 dock
          950.900000 248.000000 farm
          51.000000 648.100000 mill
          1101.000000 698.000000 national

          """,
      }

    expect run_command("dump map.grid").stdout == """
      grid national origin 0 0 spacing 400 400 nodes 4 3
      1,-2 1,-2 1,-2 1,-2
      1,-2 1,-2 1,-2 1,-2
      1,-2 1,-2 1,-2 1,-2
      grid town origin 300 200 spacing 100 100 nodes 6 3
      1,-2 1.02,-2 1.04,-2 1.04,-2 1.02,-2 1,-2
      1,-2 1.03,-2.01 1.06,-2.02 1.08,-2.04 1.03,-2.01 1,-2
      1,-2 1.02,-2 1.04,-2 1.04,-2 1.02,-2 1,-2
      grid dock origin 500 200 spacing 50 50 nodes 2 2
      1.2,-2.1 1.2,-2.1
      1.2,-2.1 1.2,-2.1
      grid farm origin 900 200 spacing 100 100 nodes 2 2
      0.9,-2 0.9,-2
      0.9,-2 0.9,-2
      grid mill origin 0 600 spacing 100 100 nodes 2 2
      1,-1.9 1,-1.9
      1,-1.9 1,-1.9

      """

    replaced = read_file_bytes("map.grid")
    expect run_command("insert map.grid resurvey.txt --replace") == CommandResult {}
    expect read_file_bytes("map.grid") == replaced
  })
}

// The text of a grid with three rows, whose nodes all have one shift.
fn flat_text(name: Str, layout: Str, columns: Int, shift: Str) -> Text {
  row = List.filled(columns, "{shift}").join(" ")
  "grid {name} {layout} nodes {columns} 3\n" + "{row}\n".repeat(3)
}

test "a refused replace says why, and leaves the file as it was" with scenarios {
  with_tool(() => {
    build_file("map", first_survey, order: "big")
    write_file("resurvey.txt", resurvey)
    if each(false, true) {
      expect run_command("insert map.grid resurvey.txt --replace") == CommandResult {}
    }

    (text, reason) = each(
      (
        new_dock + flat_text("town", "origin 300 200 spacing 130 100", 6, "1,-2"),
        "grid town overlaps grid farm, but neither is a finer grid inside the other",
      ),
      (
        flat_text("national", "origin 0 0 spacing 200 400", 7, "2,-2"),
        "grid national is the base, which can't be replaced",
      ),
      (new_dock + new_dock, "there's more than one grid named dock"),
      (
        flat_text("farm", "origin 900 200 spacing 25 50", 3, "1,-2"),
        "the new grid farm leaves out 950.000001 200, which uses the old one. "
          + "An insert can't change a point outside its grids",
      ),
    )
    write_file("x.txt", text)
    before = read_file_bytes("map.grid")
    expect run_command("insert map.grid x.txt --replace") == failed("x.txt: {reason}")
    expect read_file_bytes("map.grid") == before
  })
}

test "a replace keeps the byte order, and a trimmed file's district" with scenarios {
  with_tool(() => {
    order = each("big", "little")
    build_file("map", first_survey, order)
    write_file("resurvey.txt", resurvey)
    expect run_command("trim map.grid --district 0 0 450 700 -o west.grid") == CommandResult {}
    expect run_command("insert west.grid resurvey.txt --replace") == CommandResult {}
    expect run_command("info west.grid").stdout == """
      {order}-endian, 3 grids
      trimmed to east 0 to 450, north 0 to 700
      national: east 0 to 800, north 0 to 800, spacing 400 x 400, 3 x 3 nodes
      town: east 300 to 800, north 200 to 400, spacing 100 x 100, 6 x 3 nodes, inside national
      mill: east 0 to 100, north 600 to 700, spacing 100 x 100, 2 x 2 nodes, inside national

      """
  })
}

test "whatever fails, a replace leaves the old file or the new one" with scenarios {
  with_tool(() => {
    build_file("map", first_survey, order: "big")
    write_file("resurvey.txt", resurvey)
    check_all_or_nothing("insert map.grid resurvey.txt --replace")
  })
}

test "a replace loses nothing to another that runs at the same time" with scenarios {
  with_tool(() => {
    build_file("map", first_survey, order: "big")
    write_file("resurvey.txt", resurvey)
    write_file("dock.txt", new_dock)
    check_concurrent("insert map.grid resurvey.txt --replace", "insert map.grid dock.txt --replace")
  })
}

// The town and the farm meet only at 400 400, and the dock is beside the farm.
const neighbors = """
  grid base origin 0 0 spacing 1000 1000 nodes 2 2
  1,1 1,1
  1,1 1,1
  grid town origin 200 200 spacing 100 100 nodes 3 3
  1.0008,1 1.0008,1 1.0008,1
  1.0008,1 1.0008,1 1.0008,1
  1.0008,1 1.0008,1 1.0008,1
  grid farm origin 400 400 spacing 300 300 nodes 2 2
  0.9992,1 0.9992,1
  0.9992,1 0.9992,1
  grid dock origin 300 500 spacing 100 100 nodes 2 2
  1,1 1,1
  1,1 1,1
  grid barn origin 500 500 spacing 50 50 nodes 2 2
  0.9992,1 0.9992,1
  0.9992,1 0.9992,1

  """

test "a replace refuses a mistyped name that no point would use" with scenarios {
  with_tool(() => {
    build_file("map", neighbors)
    write_file(
      "typo.txt",
      """
        grid mill origin 0 800 spacing 100 100 nodes 2 2
        1.5,1 1.5,1
        1.5,1 1.5,1
        grid Town origin 200 200 spacing 200 200 nodes 2 2
        1.5,1 1.5,1
        1.5,1 1.5,1
        """,
    )
    before = read_file_bytes("map.grid")
    expect run_command("insert map.grid typo.txt --replace")
      == failed("typo.txt: there's no grid Town to replace, and no point would use it as a new one")
    expect read_file_bytes("map.grid") == before

    // Only a replace asks that.
    expect run_command("insert map.grid typo.txt") == CommandResult {}
    build_file("both", run_command("dump map.grid").stdout)
  })
}

test "a district whose edge runs through a corner passes check, as its file does" with scenarios {
  with_tool(() => {
    build_file("map", neighbors)
    expect run_command("check map.grid")
      == CommandResult { stdout: "16 seams checked, 0 with a jump over 0.001 m\n" }
    expect run_command("trim map.grid --district 400 0 1000 1000 -o part.grid") == CommandResult {}
    expect run_command("check part.grid")
      == CommandResult { stdout: "9 seams checked, 0 with a jump over 0.001 m\n" }
  })
}

test "info says which grids only touch the district" with scenarios {
  with_tool(() => {
    build_file("map", neighbors)
    expect run_command("trim map.grid --district 400 0 1000 1000 -o part.grid") == CommandResult {}
    expect run_command("info part.grid") == CommandResult {
      stdout: """
        little-endian, 5 grids
        trimmed to east 400 to 1000, north 0 to 1000
        base: east 0 to 1000, north 0 to 1000, spacing 1000 x 1000, 2 x 2 nodes
        town: east 300 to 400, north 200 to 400, spacing 100 x 100, 2 x 3 nodes, touches the district
        farm: east 400 to 700, north 400 to 700, spacing 300 x 300, 2 x 2 nodes, inside base
        dock: east 300 to 400, north 500 to 600, spacing 100 x 100, 2 x 2 nodes, touches the district
        barn: east 500 to 550, north 500 to 550, spacing 50 x 50, 2 x 2 nodes, inside farm

        """,
    }
  })
}

// The valley is coarser than the town that's in it, and the quarry has a slipped node.
const valley_and_quarry = """
  grid valley origin 100 100 spacing 300 300 nodes 2 2
  1,1 1,1
  1,1 1,1
  grid quarry origin 800 800 spacing 10 10 nodes 4 4
  1,1 1,1 1,1 1,1
  1,1 19,1 1,1 1,1
  1,1 1,1 1,1 1,1
  1,1 1,1 1,1 1,1
  """

test "a replace adds new grids that points use, as a build of them all would" with scenarios {
  with_tool(() => {
    build_file("map", neighbors)
    build_file("all", neighbors + valley_and_quarry)
    write_file("more.txt", valley_and_quarry)
    expect run_command("insert map.grid more.txt --replace") == CommandResult {}
    expect read_file_bytes("map.grid") == read_file_bytes("all.grid")
  })
}

test "reverse works around a slip" with scenarios {
  with_tool(() => {
    build_file("map", neighbors + valley_and_quarry)
    outcome = run_command(
      "reverse map.grid --show-grid",
      input: "51 851\n151 151\n301.0008 301\n826 826\n825 811\n",
    )
    expect outcome.exit_code == 1 and outcome.stderr.starts_with("shiftgrid: line 5: both ")
    expect outcome.stdout == """
      50.000000 850.000000 base
      150.000000 150.000000 valley
      300.000000 300.000000 town
      825.000000 825.000000 quarry
      # refused: 825 811

      """
  })
}
