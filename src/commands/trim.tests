import server/scenarios { CommandResult, check_all_or_nothing, read_file_bytes, run_command }
import ../main { build_file, build_land, failed, national, with_tool }

test "a trimmed file converts inside its district, and refuses outside it" with scenarios {
  with_tool(() => {
    expect run_command("trim n.grid --district 416000 101000 424000 104000 -o d.grid")
      == CommandResult {}
    expect run_command("dump d.grid").stdout == """
      district 416000 101000 424000 104000
      grid national origin 410000 100000 spacing 10000 10000 nodes 3 2
      1.2,-2 1.4,-2 1.6,-2
      1.2,-2.2 1.4,-2.2 1.6,-2.2
      grid valley origin 415000 100000 spacing 5000 5000 nodes 2 2
      1.3,-2 1.4,-2
      1.35,-2.12 1.4,-2.1

      """
    expect run_command("info d.grid").stdout
      .contains("trimmed to east 416000 to 424000, north 101000 to 104000\n")

    inside = "416000.000000 104000.000000\n423000.000000 102000.000000\n"
    converted = run_command("convert n.grid", input: inside)
    expect run_command("convert d.grid", input: inside) == converted
    expect run_command("reverse d.grid", input: converted.stdout).stdout == inside

    // What's left of the national grid has this point, but the full file uses the valley's.
    expect run_command("convert d.grid", input: "412000 103000") == CommandResult {
      exit_code: 1,
      stdout: "# refused: 412000 103000\n",
      stderr: "shiftgrid: line 1: outside the district that the file was trimmed to\n",
    }
  })
}

test "a district's edges are inside it, and a micrometer further isn't" with scenarios {
  with_tool(() => {
    build_land()
    expect run_command("trim land.grid --district 250 0 600 600 -o part.grid") == CommandResult {}
    outcome = run_command("convert part.grid", input: "250 250\n249.999999 250\n600 600\n")
    expect outcome == CommandResult {
      exit_code: 1,
      stdout: "251.500000 248.000000\n# refused: 249.999999 250\n601.600000 597.400000\n",
      stderr: "shiftgrid: line 2: outside the district that the file was trimmed to\n",
    }
  })
}

test "a trim keeps the byte order, and replaces an output that has the other" with scenarios {
  with_tool(() => {
    (order, other) = each(("big", "little"), ("little", "big"))
    build_file("n", national, order)
    build_file("d", national, order: other)
    full = read_file_bytes("n.grid")

    expect run_command("trim n.grid --district 416000 101000 424000 104000 -o d.grid")
      == CommandResult {}
    expect run_command("info d.grid").stdout.starts_with("{order}-endian, 2 grids\ntrimmed to")
    expect read_file_bytes("n.grid") == full
  })
}

test "a trim needs a district that the file covers" with scenarios {
  with_tool(() => {
    expect run_command("trim n.grid --district -5 -5 5 5 -o d.grid")
      == failed("n.grid: it covers no area of that district")
    expect run_command("trim n.grid --district 5 0 0 5 -o d.grid")
      == failed("a district needs WEST below EAST and SOUTH below NORTH, within 100,000 km of 0")
    expect run_command("trim n.grid --district 0 0 410000 110000 -o n.grid")
      == failed("n.grid: the output would overwrite the input")
    expect read_file_bytes("d.grid") is none
  })
}

test "whatever fails, a trim leaves the old output or the new one" with scenarios {
  with_tool(() => {
    build_file("d", national)
    check_all_or_nothing("trim n.grid --district 416000 101000 424000 104000 -o d.grid")
  })
}
