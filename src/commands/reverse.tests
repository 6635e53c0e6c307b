import server/scenarios { CommandResult, run_command }
import ../main { build_file, build_land, neighbors, valley_and_quarry, with_tool }

test "reverse undoes convert" with scenarios {
  with_tool(() => {
    old_points = "412345.678901 103456.789012 a\n430000.000000 100000.000000 corner\n"
    converted = run_command("convert n.grid", input: old_points).stdout
    expect run_command("reverse n.grid", input: converted) == CommandResult { stdout: old_points }

    // The new point is in the valley, but the old one isn't.
    expect run_command("reverse n.grid --show-grid", input: "410001 104997.9")
      == CommandResult { stdout: "409999.800004 105000.000000 national\n" }

    expect run_command("reverse n.grid", input: "400000 110000") == CommandResult {
      exit_code: 1,
      stdout: "# refused: 400000 110000\n",
      stderr: "shiftgrid: line 1: its old position is outside the area that the file covers\n",
    }
  })
}

test "reverse says why a point at a jump has no answer" with scenarios {
  with_tool(() => {
    build_file(
      "step",
      """
        grid base origin 0 0 spacing 100 100 nodes 2 2
        0,0 0,0
        0,0 0,0
        grid local origin 40 40 spacing 20 20 nodes 2 2
        1,0 1,0
        1,0 1,0
        """,
    )
    expect run_command("reverse step.grid", input: "40.5 50\n60.5 50\n") == CommandResult {
      exit_code: 1,
      stdout: "# refused: 40.5 50\n# refused: 60.5 50\n",
      stderr: """
        shiftgrid: line 1: no old point converts to it, because of a jump between grids
        shiftgrid: line 2: both 59.500000 50.000000 and 60.500000 50.000000 convert to it

        """,
    }
  })
}

test "reverse refuses a point in a gap, and goes on" with scenarios {
  with_tool(() => {
    build_land()
    outcome =
      run_command("reverse land.grid", input: "501.5 497.5 Mill Hill\n201.3 248 gap\n1002 -2\n")
    expect outcome == CommandResult {
      exit_code: 1,
      stdout: "500.000000 500.000000 Mill Hill\n# refused: 201.3 248 gap\n1000.000000 0.000000\n",
      stderr: "shiftgrid: line 2: no old point converts to it, because of a jump between grids\n",
    }
  })
}

test "reverse gives up in a cell that's squeezed to a line, and goes on" with scenarios {
  with_tool(() => {
    build_land()
    expect run_command("reverse land.grid", input: "710 705\n151.15 147.85\n") == CommandResult {
      exit_code: 1,
      stdout: "# refused: 710 705\n150.000000 150.000000\n",
      stderr: "shiftgrid: line 1: the refinement didn't settle, "
        + "because the shifts change too steeply\n",
    }
  })
}

test "reverse answers a point beside a bad cell that a good grid covers" with scenarios {
  with_tool(() => {
    build_file(
      "covered",
      """
        grid base origin 0 0 spacing 10 10 nodes 4 2
        10,0 0,0 0,0 0,0
        10,0 0,0 0,0 0,0
        grid fine origin 0 0 spacing 5 5 nodes 3 3
        0,0 0,0 0,0
        0,0 0,0 0,0
        0,0 0,0 0,0
        """,
    )
    expect run_command("reverse covered.grid", input: "10 5\n")
      == CommandResult { stdout: "10.000000 5.000000\n" }
  })
}

test "reverse works around a slip" with scenarios {
  with_tool(() => {
    build_file("map", neighbors + valley_and_quarry)
    outcome = run_command(
      "reverse map.grid --show-grid",
      input: "51 851\n151 151\n301.0008 301\n826 826\n825 811\n",
    )
    expect outcome.exit_code == 1 and outcome.stderr.starts_with("shiftgrid: line 5: both ")
    expect outcome.stdout == """
      50.000000 850.000000 base
      150.000000 150.000000 valley
      300.000000 300.000000 town
      825.000000 825.000000 quarry
      # refused: 825 811

      """
  })
}
