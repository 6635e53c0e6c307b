// Tests of `insert --replace`.
import server/scenarios {
  CommandResult, check_all_or_nothing, check_concurrent, read_file_bytes, run_command, write_file,
}
import ../main { build_file, build_land, failed, neighbors, valley_and_quarry, with_tool }

const first_survey = """
  grid national origin 0 0 spacing 400 400 nodes 4 3
  1,-2 1,-2 1,-2 1,-2
  1,-2 1,-2 1,-2 1,-2
  1,-2 1,-2 1,-2 1,-2
  grid town origin 400 200 spacing 200 200 nodes 3 2
  1.1,-2 1.1,-2 1.1,-2
  1.1,-2 1.1,-2 1.1,-2
  grid dock origin 500 200 spacing 50 50 nodes 2 2
  1.2,-2.1 1.2,-2.1
  1.2,-2.1 1.2,-2.1
  grid farm origin 900 200 spacing 100 100 nodes 2 2
  0.9,-2 0.9,-2
  0.9,-2 0.9,-2

  """

const resurvey = """
  grid mill origin 0 600 spacing 100 100 nodes 2 2
  1,-1.9 1,-1.9
  1,-1.9 1,-1.9
  grid town origin 300 200 spacing 100 100 nodes 6 3
  1,-2 1.02,-2 1.04,-2 1.04,-2 1.02,-2 1,-2
  1,-2 1.03,-2.01 1.06,-2.02 1.08,-2.04 1.03,-2.01 1,-2
  1,-2 1.02,-2 1.04,-2 1.04,-2 1.02,-2 1,-2

  """

const new_dock = """
  grid dock origin 500 200 spacing 50 50 nodes 2 2
  1.3,-2.2 1.3,-2.2
  1.3,-2.2 1.3,-2.2

  """

test "a resurvey takes its grid's place, and a second replace changes nothing" with scenarios {
  with_tool(() => {
    build_file("map", first_survey, order: "big")
    write_file("resurvey.txt", resurvey)
    expect run_command("insert map.grid resurvey.txt")
      == failed("resurvey.txt: there's already a grid named town")
    expect run_command("insert map.grid resurvey.txt --replace") == CommandResult {}
    expect run_command(
      "convert map.grid --show-grid",
      input: "350 300\n650 250\n525 225\n950 250\n50 650\n1100 700\n",
    )
      == CommandResult {
        stdout: """
          351.015000 297.995000 town
          651.042500 247.987500 town
          526.200000 222.900000 dock
          950.900000 248.000000 farm
          51.000000 648.100000 mill
          1101.000000 698.000000 national

          """,
      }

    expect run_command("dump map.grid").stdout == """
      grid national origin 0 0 spacing 400 400 nodes 4 3
      1,-2 1,-2 1,-2 1,-2
      1,-2 1,-2 1,-2 1,-2
      1,-2 1,-2 1,-2 1,-2
      grid town origin 300 200 spacing 100 100 nodes 6 3
      1,-2 1.02,-2 1.04,-2 1.04,-2 1.02,-2 1,-2
      1,-2 1.03,-2.01 1.06,-2.02 1.08,-2.04 1.03,-2.01 1,-2
      1,-2 1.02,-2 1.04,-2 1.04,-2 1.02,-2 1,-2
      grid dock origin 500 200 spacing 50 50 nodes 2 2
      1.2,-2.1 1.2,-2.1
      1.2,-2.1 1.2,-2.1
      grid farm origin 900 200 spacing 100 100 nodes 2 2
      0.9,-2 0.9,-2
      0.9,-2 0.9,-2
      grid mill origin 0 600 spacing 100 100 nodes 2 2
      1,-1.9 1,-1.9
      1,-1.9 1,-1.9

      """

    replaced = read_file_bytes("map.grid")
    expect run_command("insert map.grid resurvey.txt --replace") == CommandResult {}
    expect read_file_bytes("map.grid") == replaced
  })
}

test "a replace adds new grids that points use, as a build of them all would" with scenarios {
  with_tool(() => {
    build_file("map", neighbors)
    build_file("all", neighbors + valley_and_quarry)
    write_file("more.txt", valley_and_quarry)
    expect run_command("insert map.grid more.txt --replace") == CommandResult {}
    expect read_file_bytes("map.grid") == read_file_bytes("all.grid")
  })
}

test "a replace keeps the byte order, and a trimmed file's district" with scenarios {
  with_tool(() => {
    order = each("big", "little")
    build_file("map", first_survey, order)
    write_file("resurvey.txt", resurvey)
    expect run_command("trim map.grid --district 0 0 450 700 -o west.grid") == CommandResult {}
    expect run_command("insert west.grid resurvey.txt --replace") == CommandResult {}
    expect run_command("info west.grid").stdout == """
      {order}-endian, 3 grids
      trimmed to east 0 to 450, north 0 to 700
      national: east 0 to 800, north 0 to 800, spacing 400 x 400, 3 x 3 nodes
      town: east 300 to 800, north 200 to 400, spacing 100 x 100, 6 x 3 nodes, inside national
      mill: east 0 to 100, north 600 to 700, spacing 100 x 100, 2 x 2 nodes, inside national

      """
  })
}

// The text of a grid with three rows, whose nodes all have one shift.
fn flat_text(name: Str, layout: Str, columns: Int, shift: Str) -> Text {
  row = List.filled(columns, "{shift}").join(" ")
  "grid {name} {layout} nodes {columns} 3\n" + "{row}\n".repeat(3)
}

test "a refused replace says why, and leaves the file as it was" with scenarios {
  with_tool(() => {
    build_file("map", first_survey, order: "big")
    write_file("resurvey.txt", resurvey)
    if each(false, true) {
      expect run_command("insert map.grid resurvey.txt --replace") == CommandResult {}
    }

    (text, reason) = each(
      (
        new_dock + flat_text("town", "origin 300 200 spacing 130 100", 6, "1,-2"),
        "grid town overlaps grid farm, but neither is a finer grid inside the other",
      ),
      (
        flat_text("national", "origin 0 0 spacing 200 400", 7, "2,-2"),
        "grid national is the base, which can't be replaced",
      ),
      (new_dock + new_dock, "there's more than one grid named dock"),
      (
        flat_text("farm", "origin 900 200 spacing 25 50", 3, "1,-2"),
        "the new grid farm leaves out 950.000001 200, which uses the old one. "
          + "An insert can't change a point outside its grids",
      ),
    )
    write_file("x.txt", text)
    before = read_file_bytes("map.grid")
    expect run_command("insert map.grid x.txt --replace") == failed("x.txt: {reason}")
    expect read_file_bytes("map.grid") == before
  })
}

test "a replace refuses a smaller resurvey, and names a point that it leaves out" with scenarios {
  with_tool(() => {
    build_land()
    write_file(
      "small.txt",
      "grid west origin 200 200 spacing 50 50 nodes 2 2\n1.4,-2 1.4,-2\n1.4,-2 1.4,-2\n",
    )
    before = read_file_bytes("land.grid")
    expect run_command("insert land.grid small.txt --replace") == failed(
      "small.txt: the new grid west leaves out 250.000001 200, which uses the old one. "
        + "An insert can't change a point outside its grids"
    )
    expect read_file_bytes("land.grid") == before
  })
}

test "a replace refuses a mistyped name that no point would use" with scenarios {
  with_tool(() => {
    build_file("map", neighbors)
    write_file(
      "typo.txt",
      """
        grid mill origin 0 800 spacing 100 100 nodes 2 2
        1.5,1 1.5,1
        1.5,1 1.5,1
        grid Town origin 200 200 spacing 200 200 nodes 2 2
        1.5,1 1.5,1
        1.5,1 1.5,1
        """,
    )
    before = read_file_bytes("map.grid")
    expect run_command("insert map.grid typo.txt --replace")
      == failed("typo.txt: there's no grid Town to replace, and no point would use it as a new one")
    expect read_file_bytes("map.grid") == before

    // Only a replace asks that.
    expect run_command("insert map.grid typo.txt") == CommandResult {}
    build_file("both", run_command("dump map.grid").stdout)
  })
}

test "whatever fails, a replace leaves the old file or the new one" with scenarios {
  with_tool(() => {
    build_file("map", first_survey, order: "big")
    write_file("resurvey.txt", resurvey)
    check_all_or_nothing("insert map.grid resurvey.txt --replace")
  })
}

test "a replace loses nothing to another that runs at the same time" with scenarios {
  with_tool(() => {
    build_file("map", first_survey, order: "big")
    write_file("resurvey.txt", resurvey)
    write_file("dock.txt", new_dock)
    check_concurrent("insert map.grid resurvey.txt --replace", "insert map.grid dock.txt --replace")
  })
}
