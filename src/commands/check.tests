import server/scenarios { CommandResult, run_command }
import ../main { build_file, harbor, national, neighbors, with_tool }

test "check reports each jump that's over the tolerance" with scenarios {
  with_tool(() => {
    expect run_command("check n.grid --tolerance 0")
      == CommandResult { stdout: "3 seams checked, 0 with a jump over 0 m\n" }

    build_file("both", national + harbor)
    expect run_command("check both.grid") == CommandResult {
      exit_code: 1,
      stdout: """
        harbor, north edge, against valley: 0.05 m at 412500 102500 (east 0.03, north 0.04)
        6 seams checked, 1 with a jump over 0.001 m

        """,
    }

    expect run_command("check both.grid --tolerance 0.05").exit_code == 0
    expect run_command("check both.grid --tolerance 0.049999").exit_code == 1
    expect run_command("check both.grid --tolerance=-1").exit_code == 2
  })
}

test "check prints a line for every seam that's over, with the jump's direction" with scenarios {
  with_tool(() => {
    build_file(
      "step",
      """
        grid base origin -100 -100 spacing 200 200 nodes 2 2
        1,1 1,1
        1,1 1,1
        grid local origin -20 -10 spacing 10 30 nodes 2 2
        -2,-3 1,1.5
        1,0 7,-7
        """,
    )
    expect run_command("check step.grid") == CommandResult {
      exit_code: 1,
      stdout: """
        local, west edge, against base: 5 m at -20 -10 (east -3, north -4)
        local, east edge, against base: 10 m at -10 20 (east 6, north -8)
        local, south edge, against base: 5 m at -20 -10 (east -3, north -4)
        local, north edge, against base: 10 m at -10 20 (east 6, north -8)
        4 seams checked, 4 with a jump over 0.001 m
        local is steep at 3 pairs of nodes, worst from -20 20 to -10 20 (east 6, north -7)

        """,
    }
  })
}

test "a jump that's barely over the tolerance prints as over it" with scenarios {
  with_tool(() => {
    meters = each(1, 100)
    row = "{meters},0.000001 {meters},0.000001\n"
    build_file(
      "step",
      "grid base origin 0 0 spacing 100 100 nodes 2 2\n0,0 0,0\n0,0 0,0\n"
        + "grid local origin 0 0 spacing 10 100 nodes 2 2\n{row}{row}",
    )
    expect run_command("check step.grid --tolerance {meters}") == CommandResult {
      exit_code: 1,
      stdout: """
        local, east edge, against base: {meters}.000001 m at 10 0 (east {meters}, north 0.000001)
        1 seam checked, 1 with a jump over {meters} m

        """,
    }
  })
}

test "a district whose edge runs through a corner passes check, as its file does" with scenarios {
  with_tool(() => {
    build_file("map", neighbors)
    expect run_command("check map.grid")
      == CommandResult { stdout: "16 seams checked, 0 with a jump over 0.001 m\n" }
    expect run_command("trim map.grid --district 400 0 1000 1000 -o part.grid") == CommandResult {}
    expect run_command("check part.grid")
      == CommandResult { stdout: "9 seams checked, 0 with a jump over 0.001 m\n" }
  })
}

test "check reports a slipped decimal point, even beyond the district" with scenarios {
  with_tool(() => {
    build_file(
      "slip",
      """
        grid national origin 0 0 spacing 1000 1000 nodes 4 4
        90,-70 90,-70 90,-70 90,-70
        90,-70 90,-70 90,-70 90,-70
        90,-70 90,-70 90,-70 90,-70
        90,-70 90,-70 90,-70 90,-70
        grid town origin 1000 1000 spacing 100 100 nodes 5 5
        90,-70 90,-70 90,-70 90,-70 90,-70
        90,-70 90,-70 90,-70 90,-70 90,-70
        90,-70 90,-70 900,-70 90,-70 90,-70
        90,-70 90,-70 90,-70 90,-70 90,-70
        90,-70 90,-70 90,-70 90,-70 90,-70
        """,
    )
    expect run_command("check slip.grid") == CommandResult {
      exit_code: 1,
      stdout: """
        4 seams checked, 0 with a jump over 0.001 m
        town is steep at 4 pairs of nodes, worst from 1200 1100 to 1200 1200 (east 810, north 0)

        """,
    }

    expect run_command("trim slip.grid --district 0 0 1150 3000 -o part.grid") == CommandResult {}
    expect run_command("check part.grid") == CommandResult {
      exit_code: 1,
      stdout: """
        3 seams checked, 0 with a jump over 0.001 m
        town is steep at 3 pairs of nodes, worst from 1200 1100 to 1200 1200 (east 810, north 0)

        """,
    }
  })
}

test "check reports each grid that's over a quarter, whatever the tolerance" with scenarios {
  with_tool(() => {
    build_file(
      "edges",
      """
        grid base origin 0 0 spacing 100 100 nodes 3 2
        0,0 25,0 0,0
        0,0 25,0 0,0
        grid west origin 10 10 spacing 10 20 nodes 2 2
        0,0 0,0
        0,5.5 0,2.5
        grid east origin 110 10 spacing 10 10 nodes 2 2
        0,0 2.500001,0
        0,0 1,0
        """,
    )
    expect run_command("check edges.grid --tolerance 100") == CommandResult {
      exit_code: 1,
      stdout: """
        8 seams checked, 0 with a jump over 100 m
        west is steep at 2 pairs of nodes, worst from 10 30 to 20 30 (east 0, north -3)
        east is steep at 1 pair of nodes, worst from 110 10 to 120 10 (east 2.500001, north 0)

        """,
    }
  })
}

test "a count of steep pairs has no commas" with scenarios {
  with_tool(() => {
    build_file("x", "grid x origin 0 0 spacing 1 1 nodes 2 1000\n" + "0,0 1,0\n".repeat(1000))
    expect run_command("check x.grid").stdout
      .ends_with("\nx is steep at 1000 pairs of nodes, worst from 0 0 to 1 0 (east 1, north 0)\n")
  })
}
