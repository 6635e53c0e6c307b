import server/scenarios { CommandResult, run_command, write_file }
import ../main { build_land, with_tool }

test "convert keeps labels, comments and blank lines" with scenarios {
  with_tool(() => {
    write_file("points.txt", "# Marks\r\n405000 115000\r\n\r\n  415000\t105000  Mill  Hill\r\n")
    expect run_command("convert n.grid points.txt") == CommandResult {
      stdout: "# Marks\n405001.100000 114997.700000\n\n415001.350000 104997.880000 Mill  Hill\n",
    }

    expect run_command("convert n.grid --show-grid", input: "410000 105000 a\n409999.999999 1.05e5")
      == CommandResult {
        stdout: "410001.200000 104997.900000 valley a\n410001.199999 104997.900000 national\n",
      }

    expect run_command("convert n.grid -", input: "") == CommandResult {}
  })
}

test "convert settles a shared edge by name, and rounds a point before it's placed" with scenarios {
  with_tool(() => {
    build_land()
    points = "# Marks\r\n500 500 Mill  Hill\r\n\n300\t250\r299.999999 250\n"
      + "1000.0000004 0\n1000.000001 0\n500,500\n"
    expect run_command("convert land.grid --show-grid", input: points) == CommandResult {
      exit_code: 1,
      stdout: """
        # Marks
        501.500000 497.500000 base Mill  Hill

        301.250000 247.750000 east
        301.499999 248.000000 west
        1002.000000 -2.000000 base
        # refused: 1000.000001 0
        # refused: 500,500

        """,
      stderr: """
        shiftgrid: line 7: outside all grids
        shiftgrid: line 8: expected an easting and a northing in meters

        """,
    }
  })
}

test "convert refuses a point and goes on" with scenarios {
  with_tool(() => {
    expect run_command(
      "convert n.grid",
      input: "430000.000001 120000 a\n400000,100000\n430000 120000\n",
    )
      == CommandResult {
        exit_code: 1,
        stdout: """
          # refused: 430000.000001 120000 a
          # refused: 400000,100000
          430001.600000 119997.600000

          """,
        stderr: """
          shiftgrid: line 1: outside all grids
          shiftgrid: line 2: expected an easting and a northing in meters

          """,
      }
  })
}

test "one refused point sets the exit code, wherever it is in the list" with scenarios {
  with_tool(() => {
    command = each("convert", "reverse")
    at = each(0..5)
    var lines = List.filled(4, "405000 115000")
    lines.insert(at, "0 0")
    outcome = run_command("{command} n.grid", input: lines.join("\n"))
    expect outcome.exit_code == 1
    expect outcome.stdout.lines().size == 5 and outcome.stdout.lines()[at] == "# refused: 0 0"
  })
}
