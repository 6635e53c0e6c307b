import server/scenarios { CommandResult, run_command }
import ../main { build_file, neighbors, with_tool }

test "info lists the grids" with scenarios {
  with_tool(() => {
    expect run_command("info n.grid") == CommandResult {
      stdout: """
        little-endian, 2 grids
        national: east 400000 to 430000, north 100000 to 120000, spacing 10000 x 10000, 4 x 3 nodes
        valley: east 410000 to 420000, north 100000 to 110000, spacing 5000 x 5000, 3 x 3 nodes, inside national

        """,
    }
  })
}

test "info says which grids only touch the district" with scenarios {
  with_tool(() => {
    build_file("map", neighbors)
    expect run_command("trim map.grid --district 400 0 1000 1000 -o part.grid") == CommandResult {}
    expect run_command("info part.grid") == CommandResult {
      stdout: """
        little-endian, 5 grids
        trimmed to east 400 to 1000, north 0 to 1000
        base: east 0 to 1000, north 0 to 1000, spacing 1000 x 1000, 2 x 2 nodes
        town: east 300 to 400, north 200 to 400, spacing 100 x 100, 2 x 3 nodes, touches the district
        farm: east 400 to 700, north 400 to 700, spacing 300 x 300, 2 x 2 nodes, inside base
        dock: east 300 to 400, north 500 to 600, spacing 100 x 100, 2 x 2 nodes, touches the district
        barn: east 500 to 550, north 500 to 550, spacing 50 x 50, 2 x 2 nodes, inside farm

        """,
    }
  })
}
